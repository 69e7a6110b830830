// A phone that's visiting the built page. It has a browser and a host of its own.
import assert from "node:assert/strict";
import { mkdtempSync, rmSync } from "node:fs";
import { tmpdir } from "node:os";
import { join } from "node:path";
import { setTimeout as sleep } from "node:timers/promises";
import { startChromium } from "./chromium.mjs";

export class Phone {
  profile = mkdtempSync(join(tmpdir(), "phone-"));
  browser = startChromium(this.profile);

  constructor(host) {
    this.host = host;
  }

  // The tab has a light theme, where the browser's own pages are white.
  async openTab(path = "/") {
    const tab = await this.browser.openTab();
    await tab.send("Emulation.setDeviceMetricsOverride", { width: 390, height: 700, deviceScaleFactor: 1, mobile: true });
    await tab.send("Emulation.setEmulatedMedia", { features: [{ name: "prefers-color-scheme", value: "light" }] });
    await tab.visit(this.host.address + path);
    this.tab = tab;
  }

  // This also clears the ordinary cache, so that only the page's own copy can stand in for a signal.
  async setSignal(signal) {
    this.host.signal = signal;
    await this.tab.send("Network.clearBrowserCache");
  }

  async reloadWith(signal) {
    await this.setSignal(signal);
    await this.tab.reload();
  }

  async restartBrowser() {
    await this.browser.close();
    this.browser = startChromium(this.profile);
  }

  async press(...labels) {
    for (const label of labels) {
      await this.tab.evaluate(`[...document.querySelectorAll("button")].find((it) => it.textContent.includes("${label}")).click()`);
      await sleep(500);
    }
  }

  async dimToLowest() {
    await this.tab.evaluate(`document.querySelector("[aria-label=Brightness]").focus()`);
    await this.tab.send("Input.dispatchKeyEvent", { type: "rawKeyDown", key: "Home", windowsVirtualKeyCode: 36 });
  }

  // The page saves its copy a moment after it has loaded.
  async letItSave() {
    await this.tab.becomesTrue(`(async () => {
      const worker = (await navigator.serviceWorker.getRegistration())?.active;
      return Boolean(worker && (await caches.match(document.querySelector("script[type=module]").src)));
    })()`);
    await sleep(2000);
  }

  async expectText(words) {
    const isShown = await this.tab.becomesTrue(`document.body.textContent.includes(${JSON.stringify(words)})`);
    assert(isShown, `"${words}" isn't in: ${await this.tab.evaluate("document.body.innerText")}`);
  }

  async close() {
    this.host.close();
    await this.browser.close();
    rmSync(this.profile, { recursive: true, force: true, maxRetries: 5 });
  }
}
