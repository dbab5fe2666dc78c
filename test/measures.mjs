// Ways to check what a recording has. Every time is in seconds.
import assert from "node:assert/strict"

export const pulseLength = tempo => 30 / tempo

export const hertzOf = key => 440 * 2 ** ((key - 69) / 12)

export function assertBetween(least, value, most, what) {
  assert.ok(least <= value && value <= most, `${what} is ${value}, and not ${least} to ${most}`)
}

// The number of pulses in this many seconds, which has to be whole to within a millisecond.
export function wholePulses(seconds, tempo) {
  const pulses = Math.round(seconds / pulseLength(tempo))
  assertBetween(-0.001, seconds - pulses * pulseLength(tempo), 0.001, "a distance from the pulse")
  return pulses
}

export const gaps = times => times.slice(1).map((time, i) => time - times[i])
