#!/usr/bin/env node
// Checks that a piece plays behind another tab as it does in front. A hidden tab has no frames, and
// once it has been silent for half a minute, Chromium runs its timers as seldom as once a minute.
import assert from "node:assert/strict"
import { timeSoFar } from "./controls.mjs"
import { startBrowser, test } from "./harness.mjs"
import { assertBetween } from "./measures.mjs"
import { longSilence, pileup } from "./pieces.mjs"

const browser = await startBrowser()

const throttled = { hasTimers: false, hasEndings: true }

test("behind another tab, a piece plays on through a long silence", async () => {
  const tab = await browser.setSail(longSilence, { hasKnock: false })
  await tab.wait(45)
  await tab.wait(30, throttled)
  assert.equal(await timeSoFar(tab), "1:10")
  const recording = await tab.finish()

  assertBetween(0, recording.peak(20, 60), 1e-9, "the level while B plays")
  assertBetween(64.3, recording.nextAbove(0.002, 20), 64.5, "when C comes in")
})

const pieces = {
  "a slow piece that begins in silence": "a.12.________________.alone.x2~b.12.ACE.x1~1.60.8.1.1",
  "a fast one with a silence on each lap": "a.12.AEH.x1~b.12.________________.alone.x4~1.180.8.2.1",
  "one that's never silent": pileup,
}

for (const [title, link] of Object.entries(pieces)) {
  test(`${title} is the same with no timers or frames as it is in front`, async () => {
    const [front, hidden] = await Promise.all([{ hasFrames: true }, throttled].map(async options => {
      const tab = await browser.setSail(link, { hasKnock: false })
      await tab.wait(0.1)
      await tab.wait(60, options)
      const place = await timeSoFar(tab)
      const { waves } = await tab.finish()
      return { place, notes: waves.map(wave => [wave.hertz, wave.time.toFixed(3)]) }
    }))

    assert.ok(front.notes.length >= 24)
    assert.equal(hidden.place, front.place)
    assert.deepEqual(hidden.notes, front.notes)
  })
}
