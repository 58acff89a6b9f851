#!/usr/bin/env node
// A real window sleeps through another's moves, and wakes to find the save lost.
import assert from "node:assert/strict";
import { test } from "node:test";
import { setTimeout as sleep } from "node:timers/promises";
import { launch } from "./support/chromium.mjs";
import { tried } from "./support/samples.mjs";
import { press, texts, winningPresses } from "./support/steps.mjs";

const losses = {
  cleared: "localStorage.clear()",
  "made nonsense": "localStorage.bells = 'nonsense'",
};

const clearBoth = `localStorage.clear();
  indexedDB.databases().then((all) => Promise.all(all.map(({ name }) => new Promise((resolve) => {
    indexedDB.open(name).onsuccess = ({ target: { result: database } }) => {
      const clearing = database.transaction(database.objectStoreNames, "readwrite");
      for (const store of database.objectStoreNames) clearing.objectStore(store).clear();
      clearing.oncomplete = resolve;
    };
  }))))`;

// Returns what `look` finds in the window that slept, and checks that the next visit has the same.
async function afterWaking({ how, loss, own = [], missed }, look) {
  const browser = launch(crypto.randomUUID());
  const sleeper = await browser.open(tried);
  await sleeper.run(press, ...own);
  await sleep(500);
  const wake = await sleeper.putToSleep(how);

  const other = await browser.open();
  await other.run(press, ...missed);
  await sleep(3000);
  await other.close();
  await browser.tamper(loss);

  await wake();
  await sleep(1000);
  const seen = await look(sleeper);
  const [disabled] = await sleeper.run(texts, ".desk footer :disabled");
  await sleeper.close();
  assert.deepEqual(await look(await browser.open()), seen);
  await browser.kill();
  return { seen, canUndo: disabled !== "Undo" };
}

for (const how of ["frozen", "kept for Back"]) {
  for (const [fate, loss] of Object.entries(losses)) {
    test(`a window that was ${how} wakes to the backup's stars, if the save was ${fate}`, async () => {
      const look = (tab) => tab.run(texts, ".cents", ".stars");
      const { seen } = await afterWaking({ how, loss, missed: winningPresses }, look);
      assert.deepEqual(seen, ["0 0 0 0 0", "★★★"]);
    });
  }
}

const bothMove = {
  how: "frozen",
  own: ["Ring 4 lowers the hum by 20"],
  missed: ["Choose ring 3", "Cut ring 3", "Pencil a cut from ring 1"],
};
const bench = (tab) => tab.run(texts, ".cents", ".gauge .planned", ".guesses :checked");

test("a window that wakes to the backup's cut and plan has nothing to undo", async () => {
  assert.deepEqual(await afterWaking({ ...bothMove, loss: losses.cleared }, bench), {
    seen: ["+26 +20 +16 +39 +23", "+26 +4 +16 +36 +23", "4 ? ? ? ?"],
    canUndo: false,
  });
});

test("a window that wakes to neither a save nor a backup saves its own bells again", async () => {
  assert.deepEqual(await afterWaking({ ...bothMove, loss: clearBoth }, bench), {
    seen: ["+26 +20 +30 +39 +24", "", "4 ? ? ? ?"],
    canUndo: true,
  });
});
