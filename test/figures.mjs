#!/usr/bin/env node
// Measures the desk's figures in narrow windows and large text, which Stet's page tests can't set.
import assert from "node:assert/strict";
import { test } from "node:test";
import { launch } from "./support/chromium.mjs";
import { saveWith } from "./support/samples.mjs";
import { texts } from "./support/steps.mjs";

const browser = launch("figures");

// A phone has a touch screen, and a desk has a scroll bar that takes some of the width.
async function resize(tab, width, textSize, isPhone) {
  await tab.tell("Page.setFontSizes", { fontSizes: { standard: textSize } });
  await tab.tell("Emulation.setTouchEmulationEnabled", { enabled: isPhone });
  await tab.tell("Emulation.setDeviceMetricsOverride", {
    width,
    height: 800,
    deviceScaleFactor: 1,
    mobile: isPhone,
  });
  const rootSize = await tab.run(() => getComputedStyle(document.documentElement).fontSize);
  assert.equal(rootSize, `${textSize}px`);
}

// Runs in the page, and says what's wrong with any of the desk's figures.
function faults() {
  const found = [];
  const all = (selector) =>
    [...document.querySelectorAll(selector)].filter((element) => element.checkVisibility());
  const boxOf = (element) => element.getBoundingClientRect();
  const middle = (box) => (box.left + box.right) / 2;
  const isWithin = (inner, outer) => outer.left <= inner.left + 0.5 && inner.right <= outer.right + 0.5;

  function inkOf(element) {
    const range = document.createRange();
    range.selectNodeContents(element);
    return range.getBoundingClientRect();
  }

  // The ink's box is taller than its letters, so only its middle can be said to touch another.
  const touches = (a, b) =>
    a.left < b.right + 2 &&
    b.left < a.right + 2 &&
    Math.abs(a.top + a.bottom - b.top - b.bottom) / 2 < (a.height + b.height) * 0.4;

  // Each kind of thing, with the least size of its letters in pixels.
  const panels = [
    {
      heads: ".gauge .tone",
      kinds: {
        ".gauge .tone": 12,
        ".cents": 20.8,
        ".tuning, .moved:not(:empty)": 12.48,
        ".gauge .planned": 12.8,
        ".forecast small": 11.52,
        "th:not(:first-child)": 12,
        ".figure, .guesses select": 14,
        ".answer": 13.6,
      },
    },
    {
      heads: ".readout dt",
      kinds: { ".readout dt": 11.52, ".reading": 17.6, ".readout .planned": 15.2 },
    },
  ];

  const page = document.documentElement;
  if (page.scrollWidth > page.clientWidth) found.push("the page scrolls sideways");
  for (const count of all(".ring b, .depth, .spare, .pencilled")) {
    if (!isWithin(inkOf(count), boxOf(count.closest("td")))) found.push(`${count.textContent} isn't whole`);
  }
  for (const { heads, kinds } of panels) {
    const columns = all(heads).map((head) => middle(boxOf(head)));
    const placed = [];
    for (const [kind, leastSize] of Object.entries(kinds)) {
      for (const element of all(kind)) {
        const isList = element.matches("select");
        const name = `${element.className || element.localName} ${element.value || element.textContent}`;
        const isFramed = isList || element.matches(".figure, .planned");
        const box = isFramed ? boxOf(element) : inkOf(element);
        const style = getComputedStyle(element);
        const cell = element.closest("td, th, .gauge, .readout > div, .guesses > *");
        const siblings = [...cell.parentElement.children];
        const column = siblings.indexOf(cell) - (siblings.length - 5);

        if (parseFloat(style.fontSize) < leastSize - 0.01) found.push(`${name} is too small`);

        // The next cut's figure may stand beside its gauge, and the rest are centered.
        const leeway = element.matches("small") ? (columns[1] - columns[0]) / 2 : 3;
        if (Math.abs(middle(box) - columns[column]) > leeway) found.push(`${name} isn't under its tone`);

        let isWhole = isWithin(box, { left: 0, right: page.clientWidth });
        for (let outer = element; outer !== document.body; outer = outer.parentElement) {
          if (getComputedStyle(outer).overflowX !== "visible") isWhole &&= isWithin(box, boxOf(outer));
        }
        if (element.matches(".figure")) isWhole &&= inkOf(element).width + 8 <= box.width;
        if (isList) {
          // The arrow is a background, placed as in "calc(100% - 15.5px)" and 5 pixels wide.
          const arrow = parseFloat(style.backgroundPositionX.split(" - ")[1]) + 5;
          const digitEnd = parseFloat(style.paddingLeft) + parseFloat(style.fontSize) * 0.6;
          isWhole &&= digitEnd + Math.max(arrow + 4, parseFloat(style.paddingRight)) <= element.clientWidth;
        }
        if (!isWhole) found.push(`${name} isn't whole`);

        for (const other of placed) {
          if (touches(box, other.box)) found.push(`${name} touches ${other.name}`);
        }
        for (const needle of element.matches("small") ? all(".needle") : []) {
          const { left, right } = boxOf(needle);
          if (!cell.contains(needle) && left < box.right && box.left < right) {
            found.push(`${name} is on another tone's gauge`);
          }
        }
        placed.push({ name, box });
      }
    }
  }
  return found;
}

const circled = {
  depths: [1, 1, 1, 1, 1, 1, 1, 1],
  guesses: [3, 0, 2, 7, 5],
  plan: [0, 0, 0, 1, 0, 0, 0, 0],
};

for (const [width, textSize] of [[390, 24], [360, 20], [320, 16], [260, 16]]) {
  test(`the circled figures are whole at ${width} wide, with ${textSize}-pixel text`, async (t) => {
    const tab = await browser.open(saveWith("wren", circled));
    t.after(tab.close);
    await resize(tab, width, textSize, true);
    assert.deepEqual(
      await tab.run(texts, ".figure[aria-pressed=true]", ".guesses :checked", ".gauge .planned"),
      ["−16 −14 −20 −22 −18", "4 1 3 8 6", "+6 +16 +30 +39 +24"],
    );
    assert.deepEqual(await tab.run(faults), []);
  });
}

// Every ring pulls as hard as it can, so each figure has two digits, and each reading has three.
const widest = {
  ...circled,
  casting: {
    spare: Array(8).fill(5),
    responses: circled.guesses.map((governor) => ({ governor, lead: 22, pulls: Array(8).fill(12) })),
  },
  depths: Array(8).fill(2),
  last_plan: Array(8).fill(1),
  plan: Array(8).fill(6),
};

const unplanned = { ...widest, plan: undefined };

// Each has its hum's reading, which shows that the page took the save.
const bells = [
  ["a circled bell", circled, "+26"],
  ["the widest bell", widest, "+318"],
  ["a bell whose next cut is off the gauge", { ...unplanned, depths: Array(8).fill(7) }, "−212"],
  ["a hung bell with wrong names", { ...unplanned, guesses: Array(5).fill(1), is_hung: true }, "+318"],
];

// These are for ordinary text, and grow with it. They begin at the narrowest that README.md allows,
// and lie on both sides of each width where the layout changes.
const widths = [260, 280, 300, 320, 340, 360, 368, 375, 384, 385, 390, 412, 512, 513, 600, 896, 897, 1088, 1089, 1217, 1280];

for (const [title, fields, hum] of bells) {
  test(`all of ${title} is whole, clear and under its tone, at every size`, async (t) => {
    const tab = await browser.open(saveWith("bittern", fields));
    t.after(tab.close);
    assert.deepEqual(await tab.run(texts, ".tone-hum .cents"), [hum]);
    for (const textSize of [16, 20, 24]) {
      for (const width of widths.map((width) => Math.round((width * textSize) / 16))) {
        for (const isPhone of [true, false]) {
          await resize(tab, width, textSize, isPhone);
          const size = { width, textSize, isPhone };
          assert.deepEqual({ ...size, faults: await tab.run(faults) }, { ...size, faults: [] });
        }
      }
    }
  });
}
