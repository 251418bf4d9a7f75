// Serves a built site on the loopback address, and drives a real Chromium on it.
import { spawn } from "node:child_process";
import { once } from "node:events";
import { mkdtempSync, readFileSync, rmSync } from "node:fs";
import { createServer } from "node:http";
import { tmpdir } from "node:os";
import { extname, join } from "node:path";
import { setTimeout as sleep } from "node:timers/promises";

const types = { ".html": "text/html", ".js": "text/javascript", ".css": "text/css", ".svg": "image/svg+xml" };
const keyCodes = { Enter: 13, ArrowLeft: 37, ArrowRight: 39 };

function serve(site) {
  return createServer((request, response) => {
    const { pathname } = new URL(request.url, "http://site");
    const file = join(site, pathname === "/" ? "index.html" : pathname);
    try {
      const body = readFileSync(file);
      response.writeHead(200, { "content-type": types[extname(file)] ?? "text/plain" }).end(body);
    } catch {
      response.writeHead(404).end();
    }
  }).listen(0, "127.0.0.1");
}

// Returns a function that makes a call of the DevTools protocol, whose messages end with a zero.
function connect(chromium) {
  const waiting = new Map();
  let calls = 0, unread = "";
  chromium.stdio[4].setEncoding("utf8").on("data", (text) => {
    const messages = (unread + text).split("\0");
    unread = messages.pop();
    for (const message of messages.map(JSON.parse)) waiting.get(message.id)?.(message);
  });

  return (method, params, sessionId) => new Promise((resolve, reject) => {
    waiting.set(++calls, ({ error, result }) => (error ? reject(new Error(error.message)) : resolve(result)));
    chromium.stdio[3].write(`${JSON.stringify({ id: calls, method, params, sessionId })}\0`);
  });
}

class Tab {
  constructor(send, origin) { Object.assign(this, { send, origin }); }

  async read(expression) {
    return (await this.send("Runtime.evaluate", { expression, returnByValue: true })).result.value;
  }

  // A page that's on its way out can't be read, which counts as not yet.
  async until(condition) {
    for (let tries = 0; tries < 400; tries++) {
      if (await this.read(`Boolean(${condition})`).catch(() => false)) return;
      await sleep(50);
    }

    throw new Error(`${condition} never held. The page shows: ${await this.read("document.body.innerText")}`);
  }

  texts(selector) {
    return this.read(`[...document.querySelectorAll("${selector}")].map((it) => it.textContent)`);
  }

  // Each page is marked as it's left, so a marked one is a page that the browser has brought back.
  async leave(method, params, arrival) {
    await this.read("window.wasLeft = window.isLeaving = true; addEventListener('pageshow', () => isLeaving = false)");
    await this.send(method, params);
    await this.until(`!window.isLeaving && ${arrival} && document.querySelector("main")`);
  }

  visit(address) { return this.leave("Page.navigate", { url: this.origin + address }, "!window.wasLeft"); }
  reload() { return this.leave("Page.reload", {}, "!window.wasLeft"); }

  // Back is -1, and Forward is 1.
  async go(step) {
    const { currentIndex, entries } = await this.send("Page.getNavigationHistory");
    await this.leave("Page.navigateToHistoryEntry", { entryId: entries[currentIndex + step].id }, "window.wasLeft");
  }

  async press(key) {
    const windowsVirtualKeyCode = keyCodes[key] ?? key.toUpperCase().charCodeAt(0);
    const text = key === "Enter" ? "\r" : undefined;
    await this.send("Input.dispatchKeyEvent", { type: "keyDown", key, windowsVirtualKeyCode, text });
    await this.send("Input.dispatchKeyEvent", { type: "keyUp", key, windowsVirtualKeyCode });
  }

  // The pause lets the page take this for a press of its own, and not the rest of a double one.
  async choose(label) {
    const button = `[...document.querySelectorAll("button")].find((it) => it.textContent === "${label}")`;
    await this.until(button);
    await sleep(600);
    await this.read(`${button}.focus()`);
    await this.press("Enter");
  }
}

// Runs `steps` in a fresh browser, and gives it a function that opens a tab in front.
export async function inChromium(site, steps) {
  const server = serve(site);
  await once(server, "listening");
  const profile = mkdtempSync(join(tmpdir(), "two-boats-"));
  const flags = ["--headless", "--no-sandbox", "--mute-audio", "--disable-background-networking", "--window-size=1280,900"];
  const chromium = spawn(
    process.env.CHROME ?? process.env.CHROME_PATH ?? "chromium",
    [...flags, "--remote-debugging-pipe", `--user-data-dir=${profile}`],
    { stdio: ["ignore", "ignore", "ignore", "pipe", "pipe"], timeout: 300_000 },
  );

  const call = connect(chromium), exited = once(chromium, "exit");
  try {
    await steps(async (address) => {
      const { targetId } = await call("Target.createTarget", { url: "about:blank" });
      const { sessionId } = await call("Target.attachToTarget", { targetId, flatten: true });
      const tab = new Tab((method, params) => call(method, params, sessionId), `http://127.0.0.1:${server.address().port}`);
      await tab.visit(address);
      return tab;
    });
  } finally {
    call("Browser.close").catch(() => {});
    await exited;
    server.close();
    rmSync(profile, { recursive: true, force: true, maxRetries: 10 });
  }
}
