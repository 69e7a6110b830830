#!/usr/bin/env node
// Checks in Chromium that the built page opens with no signal, as it was left, and that a newer
// release still arrives when there is one.
import assert from "node:assert/strict";
import { execFileSync } from "node:child_process";
import { cpSync, mkdtempSync, readFileSync, rmSync, writeFileSync } from "node:fs";
import { tmpdir } from "node:os";
import { join } from "node:path";
import { after, before, describe, it } from "node:test";
import { measure, problemsWith } from "./support/light_meter.mjs";
import { Phone } from "./support/phone.mjs";
import { decodePng } from "./support/png.mjs";
import { startHost } from "./support/site_host.mjs";

const lowest = 30;
const newerHeading = "A newer release";
const wholeScreen = `document.body.innerText + document.querySelector("[aria-pressed]").ariaPressed`;

// Each check gets a new phone. It has had one visit with a signal, which left the dimmer at its
// lowest and one answer given.
function check(name, steps) {
  it(name, async () => {
    const phone = new Phone(await startHost(process.env.SITE));
    try {
      await phone.openTab();
      await phone.expectText("Test 1 · Level hang");
      await phone.dimToLowest();
      await phone.press("One foot drags");
      await phone.letItSave();
      await steps(phone);
    } finally {
      await phone.close();
    }
  });
}

function expectDim(picture, options) {
  assert.deepEqual(problemsWith(measure(decodePng(picture)), lowest, options), []);
}

async function expectDimPage(phone, ...texts) {
  for (const words of texts) await phone.expectText(words);
  expectDim(await phone.tab.screenshot());
}

async function closeForTheNight(phone) {
  await phone.setSignal("none");
  await phone.restartBrowser();
}

// Builds a copy of the project that has another heading, and returns its site.
function buildNewerRelease(folder) {
  for (const path of ["package.stet", "saved", "site/src", "site/index.html", "site/style.css"]) {
    cpSync(path, join(folder, path), { recursive: true });
  }

  const app = join(folder, "site/src/app.stet");
  writeFileSync(app, readFileSync(app, "utf8").replace("Marionette Fault Finder", newerHeading));
  execFileSync("stet", ["build"], { cwd: folder, stdio: "pipe" });
  return join(folder, "site/tmp/site");
}

// The checks spend most of their time waiting, so a few run at once.
describe("the saved copy", { concurrency: 3 }, () => {
  const scratch = mkdtempSync(join(tmpdir(), "newer-"));
  let newerRelease;
  before(() => (newerRelease = buildNewerRelease(scratch)));
  after(() => rmSync(scratch, { recursive: true, force: true }));

  check("a release that only half arrives doesn't spoil it, and takes its place once there's a signal", async (phone) => {
    await closeForTheNight(phone);
    await phone.openTab();
    await phone.expectText("Test 1 · Level hang");
    await phone.press("One foot drags");
    phone.host.release = newerRelease;
    for (const signal of ["fading", "none"]) {
      await phone.reloadWith(signal);
      await expectDimPage(phone, "Test 2 · Left step");
    }

    await phone.reloadWith("good");
    await expectDimPage(phone, newerHeading, "Test 2 · Left step");
    await phone.letItSave();
    await phone.reloadWith("none");
    await expectDimPage(phone, newerHeading, "Test 2 · Left step");
  });

  for (const signal of ["stalled", "failing", "none"]) {
    check(`with signal "${signal}", a reload keeps everything, and no frame is brighter`, async (phone) => {
      await phone.reloadWith("none");
      await phone.expectText("Test 2 · Left step");
      await phone.press("Neither one", "I've mended this", "His left, all the way", "From behind");
      const screen = await phone.tab.evaluate(wholeScreen);
      await phone.setSignal(signal);
      const frames = await phone.tab.film(async () => {
        await phone.tab.reload();
        await expectDimPage(phone, "Left knee string snapped: Passed");
      });

      assert.equal(await phone.tab.evaluate(wholeScreen), screen);
      assert(frames.length > 0);
      for (const frame of frames) expectDim(frame, { mayBeBlank: true });

      // Whatever came over the bad signal mustn't have become the copy.
      await phone.reloadWith("none");
      await expectDimPage(phone, "Left knee string snapped: Passed");
    });
  }

  check("it reloads with no signal, and still finds a fault", async (phone) => {
    await phone.reloadWith("none");
    await expectDimPage(phone, "Test 2 · Left step");
    await phone.press("Neither one");
    assert.equal(await phone.tab.evaluate(`document.querySelector(".prompt h2").textContent`), "Left knee string snapped");
  });

  check("on another night, each of the page's addresses opens afresh with no signal", async (phone) => {
    await closeForTheNight(phone);
    for (const path of ["/", "/index.html", "/?from=bookmark", "/#announcement"]) {
      await phone.openTab(path);
      await expectDimPage(phone, "Test 1 · Level hang");
    }
  });
});
