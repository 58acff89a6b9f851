#!/usr/bin/env node
// Stet's page tests compare the words on the screen. This compares all of the markup, since a
// class, a color, a tooltip or a shape could give a secret away too.
import assert from "node:assert/strict";
import { test } from "node:test";
import { inPage } from "./support/chromium.mjs";
import { impostor, sample, saveWith } from "./support/samples.mjs";

// Runs in the page, and returns its markup with each ring chosen in turn, and then with the question
// that's asked before hanging.
async function pry() {
  const pages = [];
  for (let number = 1; number <= 8; number++) {
    click(`Choose ring ${number}`);
    await until(`[aria-label="Choose ring ${number}"][aria-pressed=true]`);
    pages.push(document.body.outerHTML);
  }

  click("Hang the bell");
  await until("dialog");
  return [...pages, document.body.outerHTML];
}

// These names are all right for the sample bell, and four are wrong for the impostor.
const guesses = [3, 0, 2, 7, 5];

// The notebook's table draws one of these for its elements' ids at each visit.
const randomId = /[0-9a-f]{8}(-[0-9a-f]{4}){3}-[0-9a-f]{12}/g;

async function tags(casting, cuts) {
  const pages = await inPage(saveWith("wren", { casting, guesses, ...cuts }), pry);
  return pages.flatMap((page) => page.replace(randomId, "").split("<"));
}

for (const count of [0, 1, 2, 3]) {
  test(`the impostor has the sample bell's markup, with ring 4 cut ${count} deep`, async () => {
    const cuts = { depths: [0, 0, 0, count, 0, 0, 0, 0], last_cut: count > 0 ? 3 : null };
    assert.deepEqual(await tags(impostor, cuts), await tags(sample, cuts));
  });
}

test("the impostor has the sample bell's markup, with a plan and after cutting one", async () => {
  const onRing4 = (count) => [0, 0, 0, count, 0, 0, 0, 0];
  const cuts = { depths: onRing4(3), last_plan: onRing4(2), plan: onRing4(4) };
  assert.deepEqual(await tags(impostor, cuts), await tags(sample, cuts));
});

test("a cut from another ring tells them apart", async () => {
  const cuts = { depths: [1, 0, 0, 0, 0, 0, 0, 0] };
  assert.notDeepEqual(await tags(impostor, cuts), await tags(sample, cuts));
});
