#!/bin/sh
# Spoils the styles in a copy of the project, one way at a time. The gate's light script has to fail
# on each, in the pass and the scene that are there to catch it.
cd "$(dirname "$0")/.." || exit 1
copy=$(mktemp -d) || exit 1
trap 'rm -rf "$copy"' EXIT
git ls-files | tar -cf - -T - | tar -xf - -C "$copy"

expect_caught() {
  leak=$1 edit=$2 picture=$3
  sed "$edit" site/style.css > "$copy/site/style.css"
  if report=$(cd "$copy" && node test/light.mjs 2>&1) ||
    ! echo "$report" | grep -A1 "^$picture" | grep -q FAILED; then
    printf '%s\nMISSED: %s\n' "$report" "$leak"
    exit 1
  fi

  echo "caught: $leak"
}

expect_caught "a card isn't dimmed" 's/^.console, dialog,/.console,/' "dimmed, light-card-"
expect_caught "a toast isn't dimmed" 's/, .toasts { filter/ { filter/' "dimmed, light-toast-"
expect_caught "a theme colors the panel" '/forced-color-adjust/d' "high contrast, light-card-"
expect_caught "a theme colors the slider" '/:focus-visible/d' "high contrast, light-question-"
expect_caught "a theme colors a switch" '/aria-pressed/d' "high contrast, light-from_behind-"
