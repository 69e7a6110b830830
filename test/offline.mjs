#!/usr/bin/env node
// Checks in Chromium that the built page opens with no signal, as dim as it was left.
import assert from "node:assert/strict";
import { once } from "node:events";
import { mkdtempSync, readFileSync, rmSync } from "node:fs";
import { createServer } from "node:http";
import { tmpdir } from "node:os";
import { extname, join } from "node:path";
import { setTimeout as sleep } from "node:timers/promises";
import { startChromium } from "./support/chromium.mjs";
import { measure, problemsWith } from "./support/light_meter.mjs";
import { decodePng } from "./support/png.mjs";

const lowest = 30;
const types = { ".html": "text/html", ".js": "text/javascript", ".css": "text/css" };

let release = process.env.SITE;
let signal = "good";

const server = createServer((request, response) => {
  if (signal === "none") return request.socket.destroy();
  const { pathname } = new URL(request.url, "http://site");
  const path = join(release, pathname === "/" ? "index.html" : pathname);
  try {
    const body = readFileSync(path);
    response.writeHead(200, { "content-type": types[extname(path)] ?? "text/plain" }).end(body);
  } catch {
    response.writeHead(404).end();
  }
});

await once(server.listen(0, "127.0.0.1"), "listening");
const site = `http://127.0.0.1:${server.address().port}`;
const scratch = mkdtempSync(join(tmpdir(), "offline-"));
let browser = startChromium(join(scratch, "profile"));

// A phone in a light theme, where the browser's own pages are white.
async function openPhoneTab(path = "/") {
  const tab = await browser.openTab();
  await tab.send("Emulation.setDeviceMetricsOverride", { width: 390, height: 700, deviceScaleFactor: 1, mobile: true });
  await tab.send("Emulation.setEmulatedMedia", { features: [{ name: "prefers-color-scheme", value: "light" }] });
  await tab.visit(site + path);
  return tab;
}

async function expectText(tab, words) {
  const isShown = await tab.becomesTrue(`document.body.textContent.includes(${JSON.stringify(words)})`);
  assert(isShown, `"${words}" isn't in: ${await tab.evaluate("document.body.innerText")}`);
}

async function expectDim(tab) {
  assert.deepEqual(problemsWith(measure(decodePng(await tab.screenshot())), lowest), []);
}

async function press(tab, label) {
  await tab.evaluate(`[...document.querySelectorAll("button")].find((it) => it.textContent.includes("${label}")).click()`);
  await sleep(500);
}

async function dim(tab) {
  await tab.evaluate(`document.querySelector("[aria-label=Brightness]").focus()`);
  await tab.send("Input.dispatchKeyEvent", { type: "rawKeyDown", key: "Home", windowsVirtualKeyCode: 36 });
}

// The page saves its copy a moment after it has loaded.
async function letItSave(tab) {
  await tab.becomesTrue(`(async () => {
    const worker = (await navigator.serviceWorker.getRegistration())?.active;
    return Boolean(worker && (await caches.match(document.querySelector("script[type=module]").src)));
  })()`);
  await sleep(2000);
}

async function loseSignal(tab) {
  signal = "none";
  await tab.send("Network.clearBrowserCache");
}

try {
  const tab = await openPhoneTab();
  await expectText(tab, "Test 1 · Level hang");
  await dim(tab);
  await press(tab, "One foot drags");
  await letItSave(tab);

  await loseSignal(tab);
  await tab.reload();
  await expectText(tab, "Test 2 · Left step");
  await expectDim(tab);
  await press(tab, "Neither one");
  assert.equal(await tab.evaluate(`document.querySelector(".prompt h2").textContent`), "Left knee string snapped");
  console.log("ok: it reloads with no signal");
} finally {
  await browser.close();
  server.close();
  server.closeAllConnections();
  rmSync(scratch, { recursive: true, force: true, maxRetries: 5 });
}
