#!/usr/bin/env node
// Checks that a key change comes out of the loudspeaker in tune, at both ends of its range.
import assert from "node:assert/strict"
import { jump } from "./controls.mjs"
import { startBrowser, test } from "./harness.mjs"
import { assertBetween, hertzOf, pulseLength } from "./measures.mjs"
import { readScore } from "./score.mjs"

const browser = await startBrowser()

// Each boat in turn plays A's one note, which is C6 or C4, for three laps at 180 beats a minute.
for (const [keyChange, code, farthest] of [[7, "Y", 110], [-7, "A", 22]]) {
  test(`every boat's third lap is in tune, as far as key ${farthest}`, async () => {
    const tab = await browser.openTab(`a.1.${code}--___.alone.x1~b.12.__.x1~1.180.1.3.1`)
    await tab.type("Key change", keyChange)
    await tab.click("Save MIDI")
    const lap = readScore(await tab.download()).slice(24)
    assert.ok(lap.length == 12 && lap.some(note => note.key == farthest))

    await tab.click("Tap the pulse")
    await jump(tab, lap[0].pulse - 3)
    await tab.click("Sail on")
    await tab.wait(13)
    const recording = await tab.finish()

    const [first] = recording.starts()
    for (const { pulse, key } of lap) {
      const due = first + (pulse - lap[0].pulse) * pulseLength(180)
      assertBetween(0.02, recording.strength(hertzOf(key), due, due + 0.2), 1, `key ${key}'s level`)

      // It takes longer than that to tell the lowest notes from their neighbors.
      const strength = it => recording.strength(hertzOf(it), due, due + 0.5)
      assert.ok(strength(key) > Math.max(strength(key - 1), strength(key + 1)))
    }
  })
}
