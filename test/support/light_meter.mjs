// Measures the light in a picture of the screen, and holds it to the owner's limits.

// These limits aren't read from the style sheet, so that making it brighter fails here.
const brightestAmber = [196, 138, 54]; // The most red, green and blue in any of the ambers.
const mostLight = 0.02; // This is a share of what an all-white screen gives off.
const rounding = 2;

// How much light each sRGB level gives off, and how much of white's each channel makes up.
const linear = Array.from({ length: 256 }, (_, level) =>
  level <= 10 ? level / 255 / 12.92 : ((level / 255 + 0.055) / 1.055) ** 2.4,
);
const channelShares = [0.2126, 0.7152, 0.0722];

export function measure(bytes) {
  const peak = [0, 0, 0];
  let total = 0;
  for (let at = 0; at < bytes.length; at++) {
    peak[at % 3] = Math.max(peak[at % 3], bytes[at]);
    total += linear[bytes[at]] * channelShares[at % 3];
  }

  return { peak, light: total / (bytes.length / 3) };
}

export function problemsWith({ peak, light }, setting, { mayBeBlank = false } = {}) {
  const limit = brightestAmber.map((level) => Math.round((level * setting) / 100));
  const problems = [];
  if (peak.some((level, channel) => level > limit[channel] + rounding)) {
    problems.push(`something is brighter than ${limit}`);
  }

  // Without this, a blank screen would pass.
  if (!mayBeBlank && peak[0] < limit[0] * 0.75) problems.push("nothing is bright enough to read");
  if (light > (mostLight * setting) / 100) problems.push("it gives off too much light");
  return problems;
}
