#!/usr/bin/env node
// Listens to the built page.
import assert from "node:assert/strict"
import { grid } from "./controls.mjs"
import { startBrowser, test } from "./harness.mjs"
import { assertBetween, gaps, hertzOf, pulseLength, wholePulses } from "./measures.mjs"
import { pileup } from "./pieces.mjs"
import { readScore } from "./score.mjs"

const browser = await startBrowser()

// Each boat in turn plays one A, whose echo has time to die away, at 180 beats a minute.
const solos = "a.1.J_______________~b.12.__~1.180.1.1.1"

// Every boat holds one A for 16 pulses.
const longNote = tempo => `a.12.J---------------~b.12.__~1.${tempo}.8.1.1`

// A note's level is 0.05 or more.
const silence = 0.002

async function scoreOf(tab) {
  await tab.click("Save MIDI")
  const score = readScore(await tab.download())
  assert.equal(new Set(score.map(note => note.track)).size, 12)
  return score
}

test("every note of a whole race starts on the one pulse, and none is too loud", async () => {
  const tab = await browser.setSail(pileup, { hasKnock: false })
  const score = await scoreOf(tab)
  await tab.wait(score.at(-1).pulse * pulseLength(173) + 2)
  const recording = await tab.finish()

  const [first] = recording.starts()
  const name = (pulse, hertz) => `${hertz.toFixed(1)} Hz on pulse ${pulse}`
  assert.deepEqual(
    recording.waves.map(wave => name(wholePulses(wave.time - first, 173), wave.hertz)).sort(),
    score.map(note => name(note.pulse - score[0].pulse, hertzOf(note.key))).sort(),
  )
  assertBetween(0.3, recording.peak(), 1, "the pileup's level")
  assert.equal(recording.endlessWaves, 0)
})

test("each of the twelve boats comes out of the loudspeaker, on time and in tune", async () => {
  const tab = await browser.setSail(solos, { hasKnock: false })
  const score = await scoreOf(tab)
  await tab.wait(score.at(-1).pulse * pulseLength(180) + 3)
  const recording = await tab.finish()

  const first = recording.nextAbove(silence, 0)
  for (const { track, pulse, key } of score) {
    const due = first + (pulse - score[0].pulse) * pulseLength(180)
    const lateness = recording.nextAbove(silence, due - 0.3) - due
    assertBetween(-0.003, lateness, 0.003, `boat ${track}'s lateness`)
    const strength = it => recording.strength(hertzOf(it), due, due + 0.2)
    assertBetween(0.02, strength(key), 1, `the strength of boat ${track}'s pitch`)
    assert.ok(strength(key) > Math.max(strength(key - 1), strength(key + 1)))
    assertBetween(0, recording.peak(due + 2, due + 2.5), silence, `what's left of boat ${track}`)
  }
})

test("the knock and the notes keep one pulse through edits and a busy page", async () => {
  const tab = await browser.setSail(pileup, { hasKnock: true })
  for (const notes of ["d e", "d e f g", "d e f g x", "c - - - e"]) {
    await tab.wait(1.1)
    await tab.type("Notes", notes)
    await tab.stayBusy(0.08)
  }

  await tab.wait(1)
  const recording = await tab.finish()

  // That was 5.72 seconds, less the first pulse, on which the audio was still waking.
  const starts = recording.starts()
  assert.deepEqual(gaps(starts).map(gap => wholePulses(gap, 173)), Array(31).fill(1))
  assertBetween(0.02, recording.peak(0, starts[1]), 1, "the level of the knock by itself")
})

// Sound is scheduled an eighth of a second ahead, so the page needs a turn only that often.
const kindsOfTurn = {
  timers: { hasEndings: false },
  frames: { hasTimers: false, hasFrames: true },
  "the audio clock": { hasTimers: false, hasEndings: true },
}

for (const [turns, options] of Object.entries(kindsOfTurn)) {
  test(`the pulse holds on ${turns} alone, through any run of short stalls`, async () => {
    const tab = await browser.setSail(pileup, { hasKnock: true })
    await tab.wait(1)
    let seconds = 1
    for (let luck = 1; seconds < 15; luck = luck * 48271 % 0x7fffffff) {
      const stall = [0, 0.04, 0.1, 0.1][luck % 4]
      await tab.stayBusy(stall)
      await tab.wait(0.02, options)
      seconds += stall + 0.02
    }

    const lengths = gaps((await tab.finish()).starts()).map(gap => wholePulses(gap, 173))
    assert.deepEqual(lengths, Array(Math.floor(seconds / pulseLength(173)) - 1).fill(1))
  })
}

test("after a long stall the pulse picks up again, and never rushes", async () => {
  const tab = await browser.setSail(pileup, { hasKnock: true })
  await tab.wait(2)
  await tab.stayBusy(1)
  await tab.wait(2)
  const recording = await tab.finish()

  const lengths = gaps(recording.starts())
  const [stall] = lengths.splice(10, 1)
  assertBetween(1, stall, 1 + pulseLength(173), "the stall")
  assert.deepEqual(lengths.map(length => wholePulses(length, 173)), Array(21).fill(1))
})

test("a pause cuts a long note short, and the sound comes back afterward", async () => {
  const tab = await browser.setSail(longNote(60), { hasKnock: false })
  await tab.wait(7)
  await tab.click("Pause")
  await tab.wait(3)
  await tab.click("Sail on")
  await tab.wait(3)
  const recording = await tab.finish()

  assertBetween(0.05, recording.peak(6.5, 7), 1, "the level before the pause")
  assertBetween(0, recording.peak(9, 10), silence, "the level once its echo has gone")
  assertBetween(0.05, recording.peak(10, 13), 1, "the level afterward")
})

// Curlew's flute strikes a note of 16 pulses on the 13th pulse, and is the last to sound.
for (const [from, to] of [[60, 180], [180, 60]]) {
  test(`a held note follows the tempo from ${from} to ${to}`, async () => {
    const tab = await browser.setSail(longNote(from), { hasKnock: false })
    await tab.wait(12.5 * pulseLength(from))
    await tab.type("Notes", ". .")
    await tab.type("Tempo", to)
    await tab.wait(11)
    const recording = await tab.finish()

    const end = recording.starts().at(-1) + pulseLength(from) + 15 * pulseLength(to)
    assertBetween(0.005, recording.peak(end - 0.2, end - 0.1), 1, "the level on its last pulse")
    assertBetween(0, recording.peak(end + 1.5), silence, "the level once its echo has gone")
  })
}

test("an interruption piles no pulses up, and a pause leaves no wave running", async () => {
  const tab = await browser.setSail("a.12.J------~b.12.__~1.120.8.1.1", { hasKnock: true })
  await tab.wait(3.1)
  await tab.interrupt(2)
  await tab.wait(2)
  await tab.click("Pause")
  const recording = await tab.finish()

  assert.deepEqual(gaps(recording.starts()).map(gap => wholePulses(gap, 120)), Array(19).fill(1))
  assert.equal(recording.endlessWaves, 0)
})

test("a note that's drawn in the grid sounds at once, and stops by itself", async () => {
  const tab = await browser.openTab(pileup)
  await tab.pressTopLeft(grid)
  await tab.wait(3)
  const recording = await tab.finish()

  assertBetween(0.02, recording.strength(hertzOf(84), 0, 0.2), 1, "the strength of C6")
  assertBetween(0, recording.peak(2), silence, "what's left of it")
})
