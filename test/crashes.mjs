#!/usr/bin/env node
// Kills a real browser three seconds after a move, and reads what the next visit shows.
import assert from "node:assert/strict";
import { test } from "node:test";
import { launch } from "./support/chromium.mjs";
import { saveWith, tried, underOlderKey } from "./support/samples.mjs";
import { press, texts } from "./support/steps.mjs";

// Runs in the page, and returns what it shows of each bell, from Wren to Bittern.
async function tower() {
  const all = (selector) => [...document.querySelectorAll(selector)];
  const bells = [];
  for (const tab of all("[role=tab]")) {
    tab.click();
    await until(`[role=tab]:nth-child(${bells.length + 1})[aria-selected=true]`);
    bells.push({
      readings: all(".cents").map((cents) => cents.textContent).join(" "),
      names: all(".guesses select").map((name) => name.selectedOptions[0].text).join(" "),
      stars: tab.querySelector(".stars")?.textContent ?? "",
    });
  }
  return bells;
}

// Returns the bells at the next visit, and checks that the visit after that has the same ones.
async function afterKilling(browser, setUp) {
  const restarted = await browser.crash();
  const tab = await restarted.open(null, setUp);
  const bells = await tab.run(tower);
  await tab.close();
  assert.deepEqual(await (await restarted.open()).run(tower), bells);
  await restarted.kill();
  return bells;
}

test("the first five bells outlast a killed browser, though none was cut", async () => {
  const browser = launch("first");
  const shown = await (await browser.open()).run(tower);
  assert.equal(shown.length, 5);
  assert.deepEqual(await afterKilling(browser), shown);
});

test("an older build's save opens, and a cut from it outlasts a killed browser", async () => {
  const browser = launch("cut");
  const guesses = [3, null, null, null, null];
  const saved = saveWith("wren", { depths: [0, 0, 0, 1, 0, 0, 0, 0], guesses });
  const tab = await browser.open(underOlderKey(saved));
  const wren = { readings: "+32 +39 +47 +62 +51", names: "4 ? ? ? ?", stars: "" };
  assert.deepEqual((await tab.run(tower))[0], wren);

  await tab.run(press, "Wren", "Choose ring 4", "Cut ring 4");
  const [kept] = await afterKilling(browser);
  assert.deepEqual(kept, { ...wren, readings: "+12 +35 +47 +62 +51" });
});

test("a bell's last cuts, its names and its stars outlast a killed browser", async () => {
  const browser = launch("stars");
  const tab = await browser.open(saveWith("wren", { depths: [2, 0, 3, 2, 0, 2, 0, 3] }));
  await tab.run(
    press,
    ...[2, 5, 7].flatMap((number) => [`Choose ring ${number}`, `Cut ring ${number}`]),
    "Ring 4 lowers the hum by 20",
    "Ring 1 lowers the prime by 16",
    "Ring 3 lowers the tierce by 14",
    "Ring 8 lowers the quint by 18",
    "Ring 6 lowers the nominal by 22",
    "Hang the bell",
  );
  const [{ readings, stars }] = await afterKilling(browser);
  assert.deepEqual([readings, stars], ["0 0 0 0 0", "★★★"]);
});

test("a plan outlasts a killed browser, and so do its cuts once they're taken", async () => {
  // This is the tried bell, as the last build before the pencil saved it.
  const { bells } = saveWith("wren", { depths: [1, 1, 1, 1, 1, 1, 1, 1], last_cut: 7 });
  const browser = launch("plan");
  const tab = await browser.open({ bells: { ...bells, changes: 8 } });
  await tab.run(press, ...[1, 3, 3, 4, 6, 8, 8].map((number) => `Pencil a cut from ring ${number}`));

  const second = await browser.crash();
  const again = await second.open();
  assert.deepEqual(await again.run(texts, ".cents", ".pencilled"), [
    "+26 +20 +30 +39 +24",
    "1 0 2 1 0 1 0 2",
  ]);
  await again.run(press, "Cut the plan", "Take the metal");

  const last = await (await second.crash()).open();
  assert.deepEqual(await last.run(texts, ".cents", ".pencilled", ".moved"), [
    "0 0 0 0 0",
    "0 0 0 0 0 0 0 0",
    "fell 26 fell 20 fell 30 fell 39 fell 24",
  ]);
});

test("what an Undo leaves outlasts a killed browser, and there's then nothing to undo", async () => {
  const browser = launch("undo");
  const tab = await browser.open(tried);
  await tab.run(press, "Pencil a cut from ring 1", "Pencil a cut from ring 3", "Undo");

  const again = await (await browser.crash()).open();
  assert.deepEqual(await again.run(texts, ".pencilled", ".desk footer :disabled"), [
    "1 0 0 0 0 0 0 0",
    "Undo",
  ]);
});

test("a recast outlasts a killed browser", async () => {
  const browser = launch("recast");
  const tab = await browser.open(saveWith("wren", { depths: [2, 0, 3, 2, 0, 2, 0, 3] }));
  await tab.run(press, "Recast", "Melt it down");
  const shown = await tab.run(tower);
  assert.notEqual(shown[0].readings, "+3 +3 +1 +2 +4");
  assert.deepEqual(await afterKilling(browser), shown);
});

test("a browser that fails to open the backup at first isn't taken to have none", async () => {
  const browser = launch("refusal");
  await (await browser.open(saveWith("wren"))).run(press, "Cut ring 1");
  const [{ readings }] = await afterKilling(browser, () => {
    indexedDB.open = () => {
      delete indexedDB.open;
      throw new DOMException("The disk is busy.", "UnknownError");
    };
  });
  assert.equal(readings, "+52 +27 +47 +59 +51");
});
