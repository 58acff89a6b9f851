#!/usr/bin/env node
// Listens to the built page: these tests measure the samples that Chromium's Web Audio renders.
import assert from "node:assert/strict";
import { test } from "node:test";
import { inPage } from "./support/chromium.mjs";
import { record, recordLouder } from "./support/recording.mjs";
import { sample, saveWith } from "./support/samples.mjs";

const primes = { wren: 493.88, robin: 440, curlew: 392, heron: 293.66, bittern: 196 };
const ratios = [0.5, 1, 1.2, 1.5, 2];
const freshCents = [52, 43, 47, 62, 51];
const robin = saveWith("robin");
const trueBells = saveWith("robin", { depths: sample.spare });

const raised = (hertz, cents) => hertz * 2 ** (cents / 1200);

function within(low, value, high, what) {
  assert(low <= value && value <= high, `${what} is ${value}, and not from ${low} to ${high}`);
}

// How many cents from this frequency the strongest sound near it is.
function centsOff(heard, hertz) {
  const offsets = [-8, -4, -2, 0, 2, 4, 8];
  const levels = offsets.map((cents) => heard.level(raised(hertz, cents)));
  return offsets[levels.indexOf(Math.max(...levels))];
}

for (const [mold, prime] of Object.entries(primes)) {
  test(`${mold} sounds each tone at its pitch, beside a quieter twin that's true`, async () => {
    const heard = await record(saveWith(mold), 2, [0, "Strike"]);
    for (const [tone, ratio] of ratios.entries()) {
      const twin = prime * ratio;
      const sharp = raised(twin, freshCents[tone]);
      assert.deepEqual([centsOff(heard, sharp), centsOff(heard, twin)], [0, 0]);
      within(0.01, heard.level(sharp), 0.1, "the tone's level");
      within(0.58, heard.level(twin) / heard.level(sharp), 0.62, "the twin's share");
      within(0, heard.level(raised(twin, -100)), 0.001, "the level a semitone below");
    }
  });
}

test("a stroke swells within 10 ms, but not at once, which would click", async () => {
  const heard = await record(robin, 1, [0, "Strike"]);
  const loudest = heard.peak();
  let start = 0;
  while (heard.peak(start, start + 0.0001) === 0) start += 0.0001;
  within(0.01, start, 0.05, "the wait for the sound");
  within(0, heard.peak(start, start + 0.0005) / loudest, 0.2, "its first half millisecond");
  within(0.6, heard.peak(start, start + 0.01) / loudest, 1, "its first 10 ms");
});

test("the first stroke of a visit starts as loudly as a later one", async () => {
  const heard = await record(robin, 11, [0, "Strike"], [10, "Strike"]);
  within(0.95, heard.peak(0, 0.06) / heard.peak(10, 10.06), 1.05, "its share of the later one");
});

for (const label of ["Hear it in tune", "Hear the quint alone", "Ring the chime", "Cut ring 1"]) {
  test(`"${label}" has the same shape when it's the first sound of a visit`, async () => {
    const first = await record(robin, 1, [0, label]);
    const later = await record(robin, 7, [0, "Hear the nominal alone"], [6, label]);
    for (const at of [0.04, 0.08, 0.12, 0.2, 0.4]) {
      const share = first.peak(at, at + 0.03) / later.peak(6 + at, 6.03 + at);
      within(0.95, share, 1.05, `its share of a later one at ${at} s`);
    }
  });
}

test("a tone dies away evenly, and is all but silent before it stops", async () => {
  // Robin's hum falls to a 500th in nine seconds, and its nominal in half that time.
  const heard = await record(robin, 10, [0, "Hear it in tune"]);
  const left = (hertz, at) => heard.level(hertz, at + 1, at + 2) / heard.level(hertz, at, at + 1);
  for (const at of [1, 4, 7]) within(0.49, left(220, at), 0.51, "what a second leaves of the hum");
  within(0.24, left(880, 1), 0.26, "what a second leaves of the nominal");
  within(0.0001, heard.peak(8.9, 9), 0.001, "the last of the hum");
  assert.equal(heard.peak(9.1), 0);
});

test("each sound is loud enough to hear, and leaves room to spare", async () => {
  for (const label of ["Strike", "Hear it in tune", "Hear the quint alone"]) {
    within(0.2, (await record(robin, 1, [0, label])).peak(), 0.8, `the peak of "${label}"`);
  }
});

test("the chime's bells ring on over each other, and don't clip", async () => {
  const heard = await record(trueBells, 24, [0, "Ring the chime"]);
  for (const mold of ["curlew", "wren", "robin", "heron"]) {
    within(0.01, heard.level(primes[mold] / 2, 2.2, 3.2), 0.2, `${mold}'s hum after one phrase`);
  }
  within(0.01, heard.level(primes.bittern / 2, 22, 24), 0.2, "the last stroke of the hour");
  within(0.2, heard.peak(), 0.9, "the peak");
});

test("Mute damps a ringing bell in a fifth of a second, without a click", async () => {
  const heard = await record(robin, 1, [0, "Hear it in tune"], [0.5, "Mute"]);
  const before = heard.peak(0.48, 0.5);
  within(0.3, heard.peak(0.51, 0.52) / before, 1, "what's left after 10 ms");
  within(0, heard.peak(0.7) / before, 0.001, "what's left after 200 ms");
});

test("a new sound damps the last one, and is itself heard in full", async () => {
  const alone = await record(robin, 3, [0.5, "Hear it in tune"]);
  const heard = await record(robin, 3, [0, "Strike"], [0.5, "Hear it in tune"]);
  within(0.03, heard.level(raised(440, 43), 0, 0.5), 0.1, "the sharp prime at first");
  within(0, heard.level(raised(440, 43), 1), 0.0001, "the sharp prime afterward");
  within(0.99, heard.level(440, 1) / alone.level(440, 1), 1.01, "the true prime's share");
});

test("hammering on Strike doesn't clip", async () => {
  const blows = Array.from({ length: 20 }, (_, i) => [i * 0.04, "Strike"]);
  const heard = await record(trueBells, 1, ...blows);
  within(0.2, heard.peak(), 0.9, "the peak");
});

test("the limiter keeps even a first stroke from clipping, at five times its level", async () => {
  within(0.7, (await recordLouder(5, trueBells, 1, [0, "Strike"])).peak(), 1, "the peak");
});

test("a cut rasps high and softly, and has faded when the bell is struck", async () => {
  const heard = await record(robin, 1, [0, "Cut ring 1"]);
  const band = (low) =>
    Math.hypot(...Array.from({ length: 40 }, (_, i) => heard.level(low + 10 * i, 0, 0.45)));
  const loudest = heard.peak(0, 0.45);
  within(0.05, loudest, 0.3, "the peak");
  within(0, heard.peak(0, 0.02) / loudest, 0.25, "the start");
  within(0, heard.peak(0.44, 0.48) / loudest, 0.25, "the end");
  within(0.03, heard.level(raised(440, 27), 0.5), 0.1, "the prime, 16 cents lower than it was");
  for (const low of [300, 9000]) within(0, band(low) / band(2600), 0.2, `the noise at ${low} Hz`);
});

test("Mute damps a cut's rasp too, and the stroke that follows is silent", async () => {
  const heard = await record(robin, 1, [0, "Cut ring 1"], [0.1, "Mute"]);
  within(0.02, heard.peak(0, 0.1), 0.3, "the rasp");
  within(0, heard.peak(0.3), 0.0001, "what's left after 200 ms");
});

test("each sound wakes the speaker, in case a phone has put it to sleep", async () => {
  assert.equal((await record(robin, 1, [0, "Strike"], [0.5, "Strike"])).wakes, 2);
});

test("a browser with no Web Audio can still cut and strike", async () => {
  const readings = await inPage(robin, async () => {
    delete window.AudioContext;
    click("Cut ring 1");
    await until(".mallet.struck");
    return [...document.querySelectorAll(".cents")].map((cents) => cents.textContent).join(" ");
  });
  assert.equal(readings, "+52 +27 +47 +59 +51");
});
