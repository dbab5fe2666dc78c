// The pieces that several scripts play, as site/src/links.stet writes them.

// Phrases of 3, 5 and 7 steps with room for every boat, at 173 beats a minute.
export const pileup = "a.12.AEH~b.12.CH-J_~c.12.MJHE-CA~1.173.2.1.2"

// A ends after 16 seconds, and C comes in 48 seconds later.
export const longSilence = "a.12.ACEF.x2~b.1.________________.alone.x1~c.12.ACEF.x4~1.120.4.1.1"

// Ten solos of 16 steps, at 120 beats a minute. At the most patience, a lap takes half an hour.
export function marathon(laps, patience = 8, settings = "") {
  const buoys = [..."abcdefghij"].map(flag => `${flag}.1.ACEFHJLMACEFHJLM${settings}`)
  return `${buoys.join("~")}~0.120.${patience}.${laps}.1`
}
