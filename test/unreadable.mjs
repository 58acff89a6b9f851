#!/usr/bin/env node
// After a crash, only the backup has the latest moves, and the browser won't give it or read its file.
import assert from "node:assert/strict";
import { readdir, rename } from "node:fs/promises";
import { join } from "node:path";
import { describe, test } from "node:test";
import { setTimeout as sleep } from "node:timers/promises";
import { launch } from "./support/chromium.mjs";
import { tried } from "./support/samples.mjs";
import { press, texts, winningPresses } from "./support/steps.mjs";

const notice =
  "Your saved bells couldn't be checked. These may not be your latest, and moves made now may replace them.";
const older = ["+26 +20 +30 +39 +24", "", notice];
const won = ["0 0 0 0 0", "★★★", ""];

const look = (tab) => tab.run(texts, ".cents", ".stars", ".unchecked p");
const noticeGoes = (tab) => tab.run(() => until("main:not(:has(.unchecked))"));

// Returns the next browser. Chromium may have had time to write the save, so that's put back.
async function winAndCrash(profile) {
  const browser = launch(profile);
  await (await browser.open(tried)).run(press, ...winningPresses);
  const next = await browser.crash();
  await next.tamper(`localStorage.bells = ${JSON.stringify(JSON.stringify(tried.bells))}`);
  return next;
}

// Moves the backup's file out of Chromium's reach. Returns a function that puts it back.
async function hideFile({ folder }) {
  const entries = await readdir(folder, { recursive: true, withFileTypes: true });
  const files = entries
    .filter((entry) => entry.isFile() && entry.parentPath.includes(".indexeddb.blob"))
    .map((entry) => join(entry.parentPath, entry.name));
  assert.notEqual(files.length, 0);
  for (const file of files) await rename(file, `${file}.hidden`);
  return () => Promise.all(files.map((file) => rename(`${file}.hidden`, file)));
}

// Runs in the page, before its own script.
function failFirstRead() {
  const read = Blob.prototype.arrayBuffer;
  Blob.prototype.arrayBuffer = async () => {
    Blob.prototype.arrayBuffer = read;
    throw new DOMException("The file is locked.", "NotReadableError");
  };
}

describe("a backup that can't be read", { concurrency: true }, () => {
  test("one failed read costs nothing", async () => {
    const tab = await (await winAndCrash("once")).open(null, failFirstRead);
    assert.deepEqual(await look(tab), won);
    await tab.reload();
    assert.deepEqual(await look(tab), won);
  });

  test("the stars come back once a read works, after fifteen seconds", async () => {
    const browser = await winAndCrash("locked");
    const putBack = await hideFile(browser);
    const tab = await browser.open();
    assert.deepEqual(await look(tab), older);
    await sleep(14_000);
    assert.deepEqual(await look(tab), older);
    await putBack();
    await tab.run(() => until(".stars"));
    assert.deepEqual(await look(tab), won);
  });

  test("the stars are there at the next visit, if the page is closed meanwhile", async () => {
    const browser = await winAndCrash("closed");
    const putBack = await hideFile(browser);
    const tab = await browser.open();
    assert.deepEqual(await look(tab), older);
    await sleep(10_000);
    await tab.close();
    await putBack();
    assert.deepEqual(await look(await browser.open()), won);
  });

  test("a file that stays unreadable for thirty seconds makes way for a new one", async () => {
    const browser = await winAndCrash("damaged");
    await hideFile(browser);
    const tab = await browser.open();
    await sleep(20_000);
    assert.deepEqual(await look(tab), older);
    await noticeGoes(tab);
    await tab.run(press, "Cut ring 1");

    // Without the save, the cut can only come from the backup.
    const next = await browser.crash();
    await next.tamper("localStorage.clear()");
    assert.deepEqual(await look(await next.open()), ["+26 +4 +30 +36 +24", "", ""]);
  });

  test("fresh bells come with a notice, until a refused backup is given", async () => {
    const browser = launch("refused");
    const first = await browser.open();
    await first.run(press, "Cut ring 1");
    await sleep(500);
    const cut = await look(first);
    assert.equal(cut[2], "");

    const next = await browser.crash();
    await next.tamper("localStorage.clear()");
    const tab = await next.open(null, () => {
      indexedDB.open = () => {
        throw new DOMException("The disk is busy.", "UnknownError");
      };
    });
    assert.equal((await look(tab))[2], notice);
    await tab.run(() => delete indexedDB.open);
    await noticeGoes(tab);
    assert.deepEqual(await look(tab), cut);
  });
});
