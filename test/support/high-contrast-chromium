#!/bin/sh
# Starts Chromium as it is on a device with a high-contrast theme, which replaces a page's colors.
for name in "$PLAIN_CHROME" chromium chromium-browser google-chrome chrome-headless-shell; do
  if [ -n "$(command -v "$name")" ]; then exec "$name" "$@" --force-high-contrast; fi
done

echo "Chromium wasn't found. Set CHROME to its path." >&2
exit 1
