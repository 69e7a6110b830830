#!/usr/bin/env node
// Checks that the screen won't spill light onstage, from pictures of site/src/scenes.tests.
import assert from "node:assert/strict";
import { spawnSync } from "node:child_process";
import { mkdirSync, readdirSync, readFileSync, rmSync } from "node:fs";
import { highContrastEnvironment } from "./support/high_contrast.mjs";
import { decodePng } from "./support/png.mjs";

// These limits aren't read from the style sheet, so that making it brighter fails here.
const brightestAmber = [196, 138, 54]; // The most red, green and blue in any of the ambers.
const mostLight = 0.02; // This is a share of what an all-white screen gives off.
const rounding = 2;

const folder = "tmp/screenshots";

// Every scene in all three passes takes over a minute, so that's left to slow/light.sh.
const dimmedScenes = process.argv.includes("--full") ? "Scene.all" : "always_dimmed";

const passes = [
  { label: "ordinary", env: process.env, scenes: "Scene.all", setting: 100 },
  { label: "dimmed", env: process.env, scenes: dimmedScenes, setting: 30 },
  { label: "high contrast", env: highContrastEnvironment(), scenes: dimmedScenes, setting: 30 },
];

function evaluate(line, env) {
  const run = spawnSync("stet", ["eval", "site/src/scenes.tests", "--for", "5m", line], { env });
  return `${run.error ?? run.stdout + run.stderr}`;
}

function pictures() {
  return readdirSync(folder).filter((name) => name.startsWith("light-"));
}

function takePictures({ env, scenes, setting }) {
  mkdirSync(folder, { recursive: true });
  for (const name of pictures()) rmSync(`${folder}/${name}`);

  // A scene's picture is its last step, so there's none if anything before that failed.
  const report = evaluate(`photograph(each(${scenes}), ${setting})`, env);
  const wanted = Number(evaluate(`${scenes}.size`, env).match(/=> (\d+)/)?.[1]);
  assert.equal(pictures().length, wanted, `not every scene was photographed:\n${report}`);
}

// How much light each sRGB level gives off, and how much of white's each channel makes up.
const linear = Array.from({ length: 256 }, (_, level) =>
  level <= 10 ? level / 255 / 12.92 : ((level / 255 + 0.055) / 1.055) ** 2.4,
);
const channelShares = [0.2126, 0.7152, 0.0722];

function measure(bytes) {
  const peak = [0, 0, 0];
  let total = 0;
  for (let at = 0; at < bytes.length; at++) {
    peak[at % 3] = Math.max(peak[at % 3], bytes[at]);
    total += linear[bytes[at]] * channelShares[at % 3];
  }

  return { peak, light: total / (bytes.length / 3) };
}

function problemsWith({ peak, light }, setting) {
  const limit = brightestAmber.map((level) => Math.round((level * setting) / 100));
  const problems = [];
  if (peak.some((level, channel) => level > limit[channel] + rounding)) {
    problems.push(`something is brighter than ${limit}`);
  }

  // Without this, a blank screen would pass.
  if (peak[0] < limit[0] * 0.75) problems.push("nothing is bright enough to read");
  if (light > (mostLight * setting) / 100) problems.push("it gives off too much light");
  return problems;
}

for (const pass of passes) {
  takePictures(pass);
  for (const name of pictures()) {
    const measured = measure(decodePng(readFileSync(`${folder}/${name}`)));
    const problems = problemsWith(measured, pass.setting);
    const percent = (measured.light * 100).toFixed(2);
    console.log(`${pass.label}, ${name}: brightest ${measured.peak}, ${percent}% of white`);
    for (const problem of problems) console.log(`  FAILED: ${problem}`);
    if (problems.length > 0) process.exitCode = 1;
  }
}
