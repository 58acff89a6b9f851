// Records the page's real speaker, and measures what it played. Times are in seconds.
import { inPage } from "./chromium.mjs";

// Web Audio pauses only between blocks of 128 samples, which at this rate is every 4 ms.
const rate = 32000;

// Runs in the page. Its sound is rendered into a buffer, and its clock and timers keep to that
// buffer's time, so the recording doesn't depend on how fast the machine is.
async function render(rate, boost, seconds, steps) {
  const context = new OfflineAudioContext(1, rate * seconds, rate);
  const resume = context.resume.bind(context);
  let wakes = 0;
  context.resume = async () => void wakes++;
  window.AudioContext = function () {
    return context;
  };

  const ramp = AudioParam.prototype.linearRampToValueAtTime;
  AudioParam.prototype.linearRampToValueAtTime = function (level, time) {
    return ramp.call(this, level * boost, time);
  };

  const timers = new Set();
  const start = Math.ceil(performance.now());
  let now = start;
  performance.now = () => now;
  window.clearTimeout = (timer) => timers.delete(timer);
  window.setTimeout = (run, delay = 0) => {
    const timer = { run, due: now + delay };
    timers.add(timer);
    return timer;
  };
  for (const [time, label] of steps) setTimeout(() => click(label), Math.round(time * 1000));

  const ticks = Array.from({ length: seconds * 50 }, async (_, tick) => {
    await context.suspend(tick / 50);
    now = start + tick * 20;
    for (const timer of [...timers]) {
      if (timer.due <= now && timers.delete(timer)) timer.run();
    }
    await scheduler.postTask(resume);
  });
  const [buffer] = await Promise.all([context.startRendering(), ...ticks]);
  return { samples: buffer.getChannelData(0).join(), wakes };
}

// Each step is a time, and then the label of a button to click.
export const record = (saved, seconds, ...steps) => recordLouder(1, saved, seconds, ...steps);

// Each wave swells to `boost` times the level that the page asks for.
export async function recordLouder(boost, saved, seconds, ...steps) {
  const rendered = await inPage(saved, render, rate, boost, seconds, steps);
  const samples = rendered.samples.split(",").map(Number);
  const between = (from, to) => samples.slice(Math.round(from * rate), Math.round(to * rate));

  return {
    // How often the page asked the browser to start its sound again.
    wakes: rendered.wakes,

    // The largest sample, where anything over 1 clips.
    peak: (from = 0, to = seconds) =>
      between(from, to).map(Math.abs).reduce((a, b) => Math.max(a, b)),

    // The amplitude of the sine wave at this frequency, through a Hann window.
    level(hertz, from = 0, to = seconds) {
      const part = between(from, to);
      let [x, y] = [0, 0];
      part.forEach((sample, i) => {
        const weighted = sample * Math.sin((Math.PI * i) / part.length) ** 2;
        x += weighted * Math.cos((2 * Math.PI * hertz * i) / rate);
        y += weighted * Math.sin((2 * Math.PI * hertz * i) / rate);
      });
      return (4 * Math.hypot(x, y)) / part.length;
    },
  };
}
