// A page test can't turn on a high-contrast theme, so that takes a Chromium of its own.
import { mkdirSync, writeFileSync } from "node:fs";
import { resolve } from "node:path";

const launcher = `#!/bin/sh
for name in "$PLAIN_CHROME" chromium chromium-browser google-chrome chrome-headless-shell; do
  if [ -n "$(command -v "$name")" ]; then exec "$name" "$@" --force-high-contrast; fi
done

echo "Chromium wasn't found. Set CHROME to its path." >&2
exit 1
`;

// Returns an environment in which stet starts that Chromium.
export function highContrastEnvironment() {
  const path = resolve("tmp/high-contrast-chromium");
  mkdirSync("tmp", { recursive: true });
  writeFileSync(path, launcher, { mode: 0o755 });
  const plain = process.env.CHROME ?? process.env.CHROME_PATH ?? "";
  return { ...process.env, CHROME: path, PLAIN_CHROME: plain };
}
