// A page test can't turn on a high-contrast theme, so that takes a Chromium of its own.
import { mkdirSync, writeFileSync } from "node:fs";
import { resolve } from "node:path";
import { findChromium } from "./chromium.mjs";

const launcher = `#!/bin/sh
exec "$PLAIN_CHROME" "$@" --force-high-contrast
`;

// Returns an environment in which stet starts that Chromium.
export function highContrastEnvironment() {
  const path = resolve("tmp/high-contrast-chromium");
  mkdirSync("tmp", { recursive: true });
  writeFileSync(path, launcher, { mode: 0o755 });
  return { ...process.env, CHROME: path, PLAIN_CHROME: findChromium() };
}
