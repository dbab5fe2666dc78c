#!/usr/bin/env node
// Checks that a key change comes out of the loudspeaker, and doesn't hold up the pulse.
import assert from "node:assert/strict"
import { after, test } from "node:test"
import { openBrowser } from "./chromium.mjs"
import { assertBetween, hertzOf, pulseLength } from "./measures.mjs"
import { assertSteady, marathon, onPhone, slider } from "./phone.mjs"
import { readScore } from "./score.mjs"

const timeLimit = { timeout: 300_000 }
const browser = await openBrowser(process.env.SITE, { countsSteps: true })
after(browser.close)

// Each boat in turn plays A's one note, which is C6 or C4, for three laps at 180 beats a minute.
for (const [keyChange, code, farthest] of [[7, "Y", 110], [-7, "A", 22]]) {
  test(`every boat's third lap is in tune, as far as key ${farthest}`, timeLimit, async () => {
    const tab = await browser.openTab(`a.1.${code}--___.alone.x1~b.12.__.x1~1.180.1.3.1`)
    await tab.type("Key change", keyChange)
    await tab.click("Save MIDI")
    const lap = readScore(await tab.download()).slice(24)
    assert.ok(lap.length == 12 && lap.some(note => note.key == farthest))

    await tab.click("Tap the pulse")
    await tab.type("Place in the piece", lap[0].pulse - 3)
    await tab.click("Sail on")
    await tab.wait(13)
    const recording = await tab.finish()

    const [first] = recording.starts()
    for (const { pulse, key } of lap) {
      const due = first + (pulse - lap[0].pulse) * pulseLength(180)
      assertBetween(0.02, recording.strength(hertzOf(key), due, due + 0.2), 1, `key ${key}'s level`)

      // It takes longer than that to tell the lowest notes from their neighbors.
      const strength = it => recording.strength(hertzOf(it), due, due + 0.5)
      assert.ok(strength(key) > Math.max(strength(key - 1), strength(key + 1)))
    }
  })
}

test("the pulse holds on a phone while the key changes, in the longest race", timeLimit, async () => {
  const tab = await browser.openTab(marathon(3))
  const pulses = await tab.read(slider, "max")
  await tab.type("Place in the piece", Math.round(pulses / 2))
  await tab.click("Sail on")
  await tab.wait(1)
  for (const keyChange of [1, 7, -7, 0, -5]) {
    await onPhone(tab, 0.5, { act: now => now == 0 && tab.type("Key change", keyChange) })
  }

  await onPhone(tab, 4.5)
  assert.equal(await tab.read(slider, "max"), pulses)
  await assertSteady(tab, 120, 8)
})
