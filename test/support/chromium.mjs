// Opens the built site in Chromium, for what Stet's page tests can't see or hear.
import assert from "node:assert/strict";
import { spawn } from "node:child_process";
import { once } from "node:events";
import { mkdtemp, readFile, rm } from "node:fs/promises";
import { createServer } from "node:http";
import { tmpdir } from "node:os";
import { extname, join } from "node:path";
import { after } from "node:test";
import { setTimeout as sleep } from "node:timers/promises";

const contentTypes = { ".html": "text/html", ".js": "text/javascript", ".svg": "image/svg+xml" };

const server = createServer(async (request, response) => {
  const { pathname } = new URL(request.url, address);
  const file = join(process.env.SITE, pathname === "/" ? "index.html" : pathname);
  const body = await readFile(file).catch(() => null);
  response.writeHead(body ? 200 : 404, { "content-type": contentTypes[extname(file)] ?? "" });
  response.end(body);
});
await once(server.listen(0, "127.0.0.1"), "listening");
const address = `http://127.0.0.1:${server.address().port}/`;
const otherPage = "bell.svg";

const profiles = await mkdtemp(join(tmpdir(), "bell-"));
const browsers = [];

after(async () => {
  await Promise.all(browsers.map((browser) => browser.kill()));
  server.close();
  await rm(profiles, { recursive: true, force: true, maxRetries: 10 });
});

// Runs in the page, before its own script.
function prepare(saved) {
  for (const [key, value] of Object.entries(saved)) localStorage[key] = JSON.stringify(value);

  window.click = (label) =>
    [...document.querySelectorAll("button, [role=button], [role=tab]")]
      .find((control) => (control.ariaLabel ?? control.textContent.trim()) === label)
      .dispatchEvent(new MouseEvent("click", { bubbles: true }));

  window.until = async (selector) => {
    const deadline = performance.now() + 30_000;
    while (!document.querySelector(selector)) {
      if (performance.now() > deadline) throw new Error(`the page never showed ${selector}`);
      await new Promise((resolve) => setTimeout(resolve, 5));
    }
  };
}

// Starts a browser, which has whatever an earlier one with this profile's name left on the disk.
export function launch(profile) {
  // It goes by the same variables as Stet's own page tests.
  const folder = join(profiles, profile);
  const flags = ["--headless", "--remote-debugging-pipe", `--user-data-dir=${folder}`];
  if (process.env.STET_NO_BROWSER_SANDBOX === "1") flags.push("--no-sandbox");
  const browser = spawn(process.env.CHROME_PATH ?? process.env.CHROME ?? "chromium", flags, {
    stdio: ["ignore", "ignore", "ignore", "pipe", "pipe"],
    timeout: 300_000,
    detached: true,
  });
  const exited = once(browser, "exit");

  // The DevTools protocol is JSON, with a zero byte after each message.
  const waiting = new Map();
  let lastId = 0;
  let unread = "";
  browser.stdio[4].setEncoding("utf8").on("data", (text) => {
    const messages = (unread + text).split("\0");
    unread = messages.pop();
    for (const reply of messages.map((message) => JSON.parse(message))) {
      waiting.get(reply.id ?? reply.method)?.(reply);
    }
  });

  function next(key) {
    const quit = exited.then(() => ({ error: "Chromium quit" }));
    return Promise.race([new Promise((resolve) => waiting.set(key, resolve)), quit]);
  }

  async function send(method, params, sessionId) {
    const id = ++lastId;
    browser.stdio[3].write(JSON.stringify({ id, method, params, sessionId }) + "\0");
    const { result, error } = await next(id);
    assert.ifError(error);
    return result;
  }

  // Opens the page in a new tab. If `saved` is given, its values replace all that the site has stored.
  // `setUp` runs in the page, before its own script.
  async function open(saved, setUp = () => {}, path = "") {
    const { targetId } = await send("Target.createTarget", { url: "about:blank" });
    const { sessionId } = await send("Target.attachToTarget", { targetId, flatten: true });
    const tell = (method, params) => send(method, params, sessionId);

    if (saved) await tell("Storage.clearDataForOrigin", { origin: address, storageTypes: "all" });
    await tell("Page.enable");
    await tell("Page.addScriptToEvaluateOnNewDocument", {
      source: `(${prepare})(${JSON.stringify(saved ?? {})}); (${setUp})()`,
    });
    const visit = (path) =>
      Promise.all([next("Page.loadEventFired"), tell("Page.navigate", { url: address + path })]);
    await visit(path);

    async function evaluate(expression) {
      const { result, exceptionDetails } = await tell("Runtime.evaluate", {
        expression,
        awaitPromise: true,
        returnByValue: true,
      });
      assert.ifError(exceptionDetails?.exception.description);
      return result.value;
    }

    // Waits for the bells, and returns what `steps(...args)` returns in the page.
    const run = (steps, ...args) =>
      evaluate(`until(".cents").then(() => (${steps})(...${JSON.stringify(args)}))`);

    // Freezes the page, or leaves it so that it's kept for Back. Returns a function that wakes it.
    async function putToSleep(how) {
      if (how === "frozen") {
        // Without a tab in front of it, it would be thawed as soon as the others had closed.
        await send("Target.createTarget", { url: "about:blank" });
        await tell("Page.setWebLifecycleState", { state: "frozen" });
        return () => tell("Page.setWebLifecycleState", { state: "active" });
      }

      await evaluate("window.hasSlept = true");
      await visit(otherPage);
      return async () => {
        await Promise.all([next("Page.frameNavigated"), evaluate("setTimeout(() => history.back())")]);
        assert.ok(await evaluate("window.hasSlept"), "Chromium didn't keep the page");
      };
    }

    // This waits until the page has gone, since one that's open saves its bells again if they're lost.
    const close = () =>
      Promise.all([next("Target.detachedFromTarget"), send("Target.closeTarget", { targetId })]);

    return { run, evaluate, tell, reload: () => visit(path), putToSleep, close };
  }

  // Runs a script beside the site's storage, without opening the game.
  async function tamper(script) {
    const tab = await open(null, undefined, otherPage);
    await tab.evaluate(script);
    await tab.close();
  }

  // Ends all of its processes at once, so that none of them can finish saving.
  async function kill() {
    if (browser.exitCode === null && browser.signalCode === null) {
      process.kill(-browser.pid, "SIGKILL");
    }
    await exited;
  }

  // Kills it a second later than README.md says that a move is safe, and returns the next browser.
  async function crash() {
    await sleep(3000);
    await kill();
    return launch(profile);
  }

  browsers.push({ kill });
  return { open, tamper, kill, crash, folder };
}

let shared;

// Opens the page with just these values saved, and returns what `steps(...args)` returns there.
export async function inPage(saved, steps, ...args) {
  shared ??= launch("shared");
  const tab = await shared.open(saved);
  return tab.run(steps, ...args).finally(tab.close);
}
