#!/usr/bin/env node
// Stet's page tests can't open a tone's list, so this does, with a real mouse and real keys.
import assert from "node:assert/strict";
import { test } from "node:test";
import { setTimeout as sleep } from "node:timers/promises";
import { launch } from "./support/chromium.mjs";
import { tried } from "./support/samples.mjs";
import { texts } from "./support/steps.mjs";

const browser = launch("lists");
const [alt, ctrl, meta, shift] = [1, 2, 4, 8];

async function openHumList() {
  const tab = await browser.open(tried);
  const point = await tab.run(() => {
    const list = document.querySelector("select");
    list.scrollIntoView({ block: "center" });
    const { x, y } = list.getBoundingClientRect();
    return { x: x + 10, y: y + 10 };
  });
  for (const type of ["mousePressed", "mouseReleased"]) {
    await tab.tell("Input.dispatchMouseEvent", { type, ...point, button: "left", clickCount: 1 });
  }
  await tab.run(() => until("select:open"));
  await sleep(500);
  return tab;
}

async function type(tab, keys, options = {}) {
  for (const key of keys) {
    const text = key === "Enter" ? "\r" : key;
    const event = { key, text, windowsVirtualKeyCode: text.toUpperCase().charCodeAt(0), ...options };
    for (const type of ["keyDown", "keyUp"]) await tab.tell("Input.dispatchKeyEvent", { type, ...event });
    await sleep(100);
  }
}

const look = (tab) => tab.run(texts, ".guesses :checked", ".controls .main", ".cents");

test("an open list takes a digit as its pick, and once it's closed, the keys are the bench's", async () => {
  const tab = await openHumList();
  await type(tab, ["4", "c", "Enter"]);
  await tab.run(() => until("main:not(:has(select:open))"));
  assert.deepEqual(await look(tab), ["4 ? ? ? ?", "Cut ring 1", "+26 +20 +30 +39 +24"]);

  // A list takes keys that come within a second as one word.
  await sleep(1100);
  await type(tab, ["3", "c"]);
  assert.deepEqual(await look(tab), ["4 ? ? ? ?", "Cut ring 3", "+26 +20 +16 +39 +23"]);

  // Some keyboards need Shift for a digit.
  for (const modifiers of [shift, alt, meta, ctrl | alt]) {
    await type(tab, ["5"], { modifiers });
    assert.equal((await look(tab))[0], "4 ? ? ? ?");
  }
});
