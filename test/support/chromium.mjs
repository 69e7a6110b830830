// Drives a Chromium by its DevTools protocol, since a page test has no service worker or cache.
import { spawn, spawnSync } from "node:child_process";
import { EventEmitter, once } from "node:events";
import { setTimeout as sleep } from "node:timers/promises";

export function findChromium() {
  const { CHROME, CHROME_PATH } = process.env;
  const names = [CHROME, CHROME_PATH, "chromium", "chromium-browser", "google-chrome", "chrome-headless-shell"];
  const found = names.find((name) => name && spawnSync(name, ["--version"]).status === 0);
  if (!found) throw new Error("Chromium wasn't found. Set CHROME to its path.");
  return found;
}

// `profile` is the folder that holds all that the browser keeps.
export function startChromium(profile) {
  const flags = ["--headless", "--no-sandbox", "--remote-debugging-pipe", `--user-data-dir=${profile}`];
  const child = spawn(findChromium(), flags, { stdio: ["ignore", "ignore", "ignore", "pipe", "pipe"] });
  const exited = once(child, "exit");
  const messages = new EventEmitter();
  let unread = "";
  child.stdio[4].setEncoding("utf8").on("data", (text) => {
    const parts = (unread + text).split("\0");
    unread = parts.pop();
    for (const message of parts.map((part) => JSON.parse(part))) {
      messages.emit(`${message.id ?? `${message.sessionId} ${message.method}`}`, message);
    }
  });

  const next = async (name) => (await once(messages, name, { signal: AbortSignal.timeout(60_000) }))[0];

  let lastId = 0;
  async function send(method, params = {}, sessionId = undefined) {
    const id = ++lastId;
    child.stdio[3].write(`${JSON.stringify({ id, method, params, sessionId })}\0`);
    const { result, error } = await next(`${id}`);
    if (error) throw new Error(`${method}: ${error.message}`);
    return result;
  }

  async function openTab() {
    const { targetId } = await send("Target.createTarget", { url: "about:blank" });
    const { sessionId } = await send("Target.attachToTarget", { targetId, flatten: true });
    await send("Page.enable", {}, sessionId);
    return new Tab(
      (method, params) => send(method, params, sessionId),
      (event) => next(`${sessionId} ${event}`),
      (event, listener) => messages.on(`${sessionId} ${event}`, ({ params }) => listener(params)),
    );
  }

  async function close() {
    await send("Browser.close");
    await exited;
  }

  return { openTab, close };
}

class Tab {
  frames = [];

  constructor(send, next, listen) {
    Object.assign(this, { send, next });
    listen("Page.screencastFrame", ({ data, sessionId }) => {
      this.frames.push(Buffer.from(data, "base64"));

      // This only asks for the next frame, and is refused while the tab is between two pages.
      send("Page.screencastFrameAck", { sessionId }).catch(() => {});
    });
  }

  async evaluate(expression) {
    const reply = await this.send("Runtime.evaluate", { expression, awaitPromise: true, returnByValue: true });
    if (reply.exceptionDetails) throw new Error(`${expression}: ${reply.result.description}`);
    return reply.result.value;
  }

  // Returns false if it's still untrue after 15 seconds.
  async becomesTrue(expression) {
    for (const end = Date.now() + 15_000; Date.now() < end; await sleep(50)) {
      if (await this.evaluate(expression)) return true;
    }

    return false;
  }

  async visit(url) {
    await Promise.all([this.next("Page.loadEventFired"), this.send("Page.navigate", { url })]);
  }

  async reload() {
    await Promise.all([this.next("Page.loadEventFired"), this.send("Page.reload")]);
  }

  // Returns the frames that the tab showed during the steps.
  async film(steps) {
    await this.send("Page.startScreencast", { format: "png" });
    await steps();
    await this.send("Page.stopScreencast");
    return this.frames.splice(0);
  }

  async screenshot() {
    return Buffer.from((await this.send("Page.captureScreenshot")).data, "base64");
  }
}
