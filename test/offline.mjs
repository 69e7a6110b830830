#!/usr/bin/env node
// Checks in Chromium that the built page opens with no signal, as it was left, and that a newer
// release still arrives when there is one.
import assert from "node:assert/strict";
import { execFileSync } from "node:child_process";
import { once } from "node:events";
import { cpSync, mkdtempSync, readFileSync, rmSync, writeFileSync } from "node:fs";
import { createServer } from "node:http";
import { tmpdir } from "node:os";
import { extname, join } from "node:path";
import { setTimeout as sleep } from "node:timers/promises";
import { startChromium } from "./support/chromium.mjs";
import { measure, problemsWith } from "./support/light_meter.mjs";
import { decodePng } from "./support/png.mjs";

const lowest = 30;
const types = { ".html": "text/html", ".js": "text/javascript", ".css": "text/css" };

let release = process.env.SITE;

// It's good, none, stalled (no reply comes), failing (an error comes) or fading (only the document comes).
let signal = "good";

const server = createServer((request, response) => {
  const { pathname } = new URL(request.url, "http://site");
  if (signal === "none" || (signal === "fading" && pathname !== "/")) return request.socket.destroy();
  if (signal === "stalled") return;
  if (signal === "failing") return response.writeHead(503).end("Try again later.");
  const path = join(release, pathname === "/" ? "index.html" : pathname);
  try {
    const body = readFileSync(path);
    response.writeHead(200, { "content-type": types[extname(path)] ?? "text/plain" }).end(body);
  } catch {
    response.writeHead(404).end();
  }
});

await once(server.listen(0, "127.0.0.1"), "listening");
const site = `http://127.0.0.1:${server.address().port}`;
const scratch = mkdtempSync(join(tmpdir(), "offline-"));
let browser = startChromium(join(scratch, "profile"));

// A phone in a light theme, where the browser's own pages are white.
async function openPhoneTab(path = "/") {
  const tab = await browser.openTab();
  await tab.send("Emulation.setDeviceMetricsOverride", { width: 390, height: 700, deviceScaleFactor: 1, mobile: true });
  await tab.send("Emulation.setEmulatedMedia", { features: [{ name: "prefers-color-scheme", value: "light" }] });
  await tab.visit(site + path);
  return tab;
}

async function expectText(tab, words) {
  const isShown = await tab.becomesTrue(`document.body.textContent.includes(${JSON.stringify(words)})`);
  assert(isShown, `"${words}" isn't in: ${await tab.evaluate("document.body.innerText")}`);
}

async function expectDim(tab) {
  assert.deepEqual(problemsWith(measure(decodePng(await tab.screenshot())), lowest), []);
}

async function press(tab, label) {
  await tab.evaluate(`[...document.querySelectorAll("button")].find((it) => it.textContent.includes("${label}")).click()`);
  await sleep(500);
}

async function dim(tab) {
  await tab.evaluate(`document.querySelector("[aria-label=Brightness]").focus()`);
  await tab.send("Input.dispatchKeyEvent", { type: "rawKeyDown", key: "Home", windowsVirtualKeyCode: 36 });
}

// The page saves its copy a moment after it has loaded.
async function letItSave(tab) {
  await tab.becomesTrue(`(async () => {
    const worker = (await navigator.serviceWorker.getRegistration())?.active;
    return Boolean(worker && (await caches.match(document.querySelector("script[type=module]").src)));
  })()`);
  await sleep(2000);
}

async function setSignal(tab, kind) {
  signal = kind;
  await tab.send("Network.clearBrowserCache");
}

// Builds a copy of the project that has another heading, and returns its site.
function buildNewerRelease(heading) {
  const copy = join(scratch, "newer");
  for (const path of ["package.stet", "saved", "site/src", "site/index.html", "site/style.css"]) {
    cpSync(path, join(copy, path), { recursive: true });
  }

  const app = join(copy, "site/src/app.stet");
  writeFileSync(app, readFileSync(app, "utf8").replace("Marionette Fault Finder", heading));
  execFileSync("stet", ["build"], { cwd: copy, stdio: "pipe" });
  return join(copy, "site/tmp/site");
}

const wholeScreen = `document.body.innerText + document.querySelector("[aria-pressed]").ariaPressed`;

try {
  let tab = await openPhoneTab();
  await expectText(tab, "Test 1 · Level hang");
  await dim(tab);
  await press(tab, "One foot drags");
  await letItSave(tab);

  await setSignal(tab, "none");
  await tab.reload();
  await expectText(tab, "Test 2 · Left step");
  await expectDim(tab);
  await press(tab, "Neither one");
  assert.equal(await tab.evaluate(`document.querySelector(".prompt h2").textContent`), "Left knee string snapped");
  console.log("ok: it reloads with no signal");

  for (const label of ["I've mended this", "His left, all the way", "From behind"]) await press(tab, label);
  const before = await tab.evaluate(wholeScreen);
  for (const kind of ["none", "stalled", "failing"]) {
    await setSignal(tab, kind);
    const frames = await tab.film(async () => {
      await tab.reload();
      await expectText(tab, "Left knee string snapped: Passed");
      await expectDim(tab);
    });

    assert.equal(await tab.evaluate(wholeScreen), before);
    assert(frames.length > 0);
    for (const frame of frames) {
      assert.deepEqual(problemsWith(measure(decodePng(frame)), lowest, { mayBeBlank: true }), []);
    }

    console.log(`ok: with signal "${kind}", a reload keeps everything, and none of ${frames.length} frames is brighter`);
  }

  await setSignal(tab, "none");
  await browser.close();
  browser = startChromium(join(scratch, "profile"));
  for (const path of ["/", "/index.html", "/?from=bookmark", "/#announcement"]) {
    tab = await openPhoneTab(path);
    await expectText(tab, "Test 1 · Level hang");
    await expectDim(tab);
    console.log(`ok: on another night, ${path} opens afresh with no signal`);
  }

  await press(tab, "One foot drags");
  release = buildNewerRelease("A newer release");
  for (const kind of ["fading", "none"]) {
    await setSignal(tab, kind);
    await tab.reload();
    await expectText(tab, "Test 2 · Left step");
    await expectDim(tab);
  }

  console.log("ok: a release that only half arrives doesn't spoil the saved copy");

  for (const kind of ["good", "none"]) {
    await setSignal(tab, kind);
    await tab.reload();
    await expectText(tab, "A newer release");
    await expectText(tab, "Test 2 · Left step");
    await expectDim(tab);
    await letItSave(tab);
    console.log(`ok: with signal "${kind}", a reload gives the newer release`);
  }
} finally {
  await browser.close();
  server.close();
  server.closeAllConnections();
  rmSync(scratch, { recursive: true, force: true, maxRetries: 5 });
}
