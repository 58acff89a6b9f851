#!/usr/bin/env node
// Undo has no limit, so this makes far more changes in the built page than a player would.
import assert from "node:assert/strict";
import { test } from "node:test";
import { inPage } from "./support/chromium.mjs";
import { tried } from "./support/samples.mjs";

// Runs in the page, and returns ring 1's pencilled cuts after each Undo that it allows.
async function undoAll(count) {
  for (let made = 1; made <= count; made++) {
    click(made % 2 ? "Pencil a cut from ring 1" : "Rub out a cut from ring 1");
    await until(made % 2 ? ".planned" : ".plan.blank");
  }

  const seen = [];
  while (!document.querySelector(".desk footer :disabled")) {
    click("Undo");
    await until(seen.length % 2 ? ".plan.blank" : ".planned");
    seen.push(document.querySelector(".pencilled").textContent);
  }
  return seen.join("");
}

test("a thousand changes are all undone, one at a time", async () => {
  assert.equal(await inPage(tried, undoAll, 1000), "10".repeat(500));
});
