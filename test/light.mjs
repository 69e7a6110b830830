#!/usr/bin/env node
// Checks that the screen won't spill light onstage, from pictures of site/src/scenes.tests.
import assert from "node:assert/strict";
import { spawnSync } from "node:child_process";
import { mkdirSync, readdirSync, readFileSync, rmSync } from "node:fs";
import { highContrastEnvironment } from "./support/high_contrast.mjs";
import { measure, problemsWith } from "./support/light_meter.mjs";
import { decodePng } from "./support/png.mjs";

const folder = "tmp/screenshots";

// Every scene in all three passes takes over a minute, so that's left to slow/light.sh.
const dimmedScenes = process.argv.includes("--full") ? "Scene.all" : "always_dimmed";

const passes = [
  { label: "ordinary", env: process.env, scenes: "Scene.all", setting: 100 },
  { label: "dimmed", env: process.env, scenes: dimmedScenes, setting: 30 },
  { label: "high contrast", env: highContrastEnvironment(), scenes: dimmedScenes, setting: 30 },
];

function evaluate(line, env) {
  const run = spawnSync("stet", ["eval", "site/src/scenes.tests", "--for", "5m", line], { env });
  return `${run.error ?? run.stdout + run.stderr}`;
}

function pictures() {
  return readdirSync(folder).filter((name) => name.startsWith("light-"));
}

function takePictures({ env, scenes, setting }) {
  mkdirSync(folder, { recursive: true });
  for (const name of pictures()) rmSync(`${folder}/${name}`);

  // A scene's picture is its last step, so there's none if anything before that failed.
  const report = evaluate(`photograph(each(${scenes}), ${setting})`, env);
  const wanted = Number(evaluate(`${scenes}.size`, env).match(/=> (\d+)/)?.[1]);
  assert.equal(pictures().length, wanted, `not every scene was photographed:\n${report}`);
}

for (const pass of passes) {
  takePictures(pass);
  for (const name of pictures()) {
    const measured = measure(decodePng(readFileSync(`${folder}/${name}`)));
    const problems = problemsWith(measured, pass.setting);
    const percent = (measured.light * 100).toFixed(2);
    console.log(`${pass.label}, ${name}: brightest ${measured.peak}, ${percent}% of white`);
    for (const problem of problems) console.log(`  FAILED: ${problem}`);
    if (problems.length > 0) process.exitCode = 1;
  }
}
