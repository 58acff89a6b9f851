#!/usr/bin/env node
// Measures the desk's figures in narrow windows and large text, which Stet's page tests can't set.
import assert from "node:assert/strict";
import { test } from "node:test";
import { launch } from "./support/chromium.mjs";
import { saveWith } from "./support/samples.mjs";
import { texts } from "./support/steps.mjs";

const browser = launch("figures");

// A phone has a touch screen, and a desk has a scroll bar that takes some of the width.
async function resize(tab, width, textSize, isPhone) {
  await tab.tell("Page.setFontSizes", { fontSizes: { standard: textSize } });
  await tab.tell("Emulation.setTouchEmulationEnabled", { enabled: isPhone });
  await tab.tell("Emulation.setDeviceMetricsOverride", {
    width,
    height: 800,
    deviceScaleFactor: 1,
    mobile: isPhone,
  });
  const rootSize = await tab.run(() => getComputedStyle(document.documentElement).fontSize);
  assert.equal(rootSize, `${textSize}px`);
}

// Runs in the page, and names each figure whose cell cuts it off.
const cutOff = () =>
  [...document.querySelectorAll(".figure")]
    .filter((figure) => figure.offsetWidth > figure.parentElement.offsetWidth)
    .map((figure) => figure.textContent);

const circled = {
  depths: [1, 1, 1, 1, 1, 1, 1, 1],
  guesses: [3, 0, 2, 7, 5],
  plan: [0, 0, 0, 1, 0, 0, 0, 0],
};

for (const [width, textSize] of [[390, 24], [360, 20], [320, 16], [260, 16]]) {
  test(`the circled figures are whole at ${width} wide, with ${textSize}-pixel text`, async () => {
    const tab = await browser.open(saveWith("wren", circled));
    await resize(tab, width, textSize, true);
    assert.deepEqual(
      await tab.run(texts, ".figure[aria-pressed=true]", ".guesses :checked", ".gauge .planned"),
      ["−16 −14 −20 −22 −18", "4 1 3 8 6", "+6 +16 +30 +39 +24"],
    );
    assert.deepEqual(await tab.run(cutOff).finally(tab.close), []);
  });
}
