// Plays the built page at a modest phone's pace, by counting the steps that it runs.
import assert from "node:assert/strict"
import { gaps, pulseLength, wholePulses } from "./measures.mjs"

// A little slower than a desktop's Chromium is with its processor slowed four times.
const phoneStepsPerSecond = 50_000_000

export const tick = 0.02

// Lets time pass, but keeps the page busy for as long as its steps would take on a phone.
// `act` is called whenever it's free, with the seconds that have passed.
export async function onPhone(tab, seconds, { act = () => {}, timerGap = 0 } = {}) {
  await tab.countSteps()
  for (let now = 0, owed = 0, nextTimers = 0; now < seconds || owed >= tick; now += tick) {
    if (owed >= tick) {
      await tab.stayBusy(tick)
      owed -= tick
    } else {
      await act(now)
      const hasTimers = now >= nextTimers
      if (hasTimers) nextTimers = now + timerGap
      await tab.wait(tick, { hasTimers, hasFrames: true })
      owed += await tab.countSteps() / phoneStepsPerSecond
    }
  }
}

export async function assertSteady(tab, tempo, seconds) {
  const pulses = gaps((await tab.finish()).starts()).map(gap => wholePulses(gap, tempo))
  assert.deepEqual(pulses, Array(pulses.length).fill(1))
  assert.ok(pulses.length >= seconds / pulseLength(tempo) - 3, "the pulse stopped")
}
