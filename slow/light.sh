#!/bin/sh
# Measures the light of every screen in all three passes. The gate dims only a few.
cd "$(dirname "$0")/.." && exec node test/light.mjs --full
