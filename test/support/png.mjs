// Reads the one kind of PNG that Chromium's screenshots are: 8-bit RGB, not interlaced.
import assert from "node:assert/strict";
import { inflateSync } from "node:zlib";

// Returns the red, green and blue of each pixel in turn.
export function decodePng(file) {
  const [width, height] = [file.readUInt32BE(16), file.readUInt32BE(20)];
  assert.deepEqual([...file.subarray(24, 29)], [8, 2, 0, 0, 0], "this isn't plain 8-bit RGB");

  const rows = inflateSync(imageData(file));
  const stride = width * 3;
  const bytes = new Uint8Array(stride * height);
  for (let y = 0, from = 0, at = 0; y < height; y++) {
    const predict = predictors[rows[from++]];
    for (let x = 0; x < stride; x++, at++) {
      const left = x >= 3 ? bytes[at - 3] : 0;
      const above = y > 0 ? bytes[at - stride] : 0;
      const corner = x >= 3 && y > 0 ? bytes[at - stride - 3] : 0;
      bytes[at] = rows[from++] + predict(left, above, corner);
    }
  }

  return bytes;
}

function imageData(file) {
  const parts = [];
  for (let at = 8; at < file.length; ) {
    const end = at + 8 + file.readUInt32BE(at);
    if (file.toString("ascii", at + 4, at + 8) === "IDAT") parts.push(file.subarray(at + 8, end));
    at = end + 4;
  }

  return Buffer.concat(parts);
}

// A row's first byte says which of these it uses.
const predictors = [
  () => 0,
  (left) => left,
  (_, above) => above,
  (left, above) => (left + above) >> 1,
  (left, above, corner) => {
    const miss = (byte) => Math.abs(left + above - corner - byte);
    if (miss(left) <= miss(above) && miss(left) <= miss(corner)) return left;
    return miss(above) <= miss(corner) ? above : corner;
  },
];
