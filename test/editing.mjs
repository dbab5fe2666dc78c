#!/usr/bin/env node
// Checks that an edit takes no more work in a longer race. The built page's work is counted in
// steps, and never timed, so the verdict is the same on a fast machine and a slow one.
import assert from "node:assert/strict"
import { grid, jump, limitAtD, pixelsPerBoat, totalPulses } from "./controls.mjs"
import { startBrowser, test } from "./harness.mjs"
import { tick } from "./phone.mjs"
import { marathon } from "./pieces.mjs"

const browser = await startBrowser({ countsSteps: true })

// The edits that the fleet takes where it is, but for the laps, which set the two races apart.
const edits = {
  "a drag of a limit": tab => tab.pressTopLeft(limitAtD).then(() => tab.pullUp(pixelsPerBoat)),
  "the end of that drag": tab => tab.letGo(),
  "a note in the grid": tab => tab.pressTopLeft(grid).then(tab.letGo),
  "typed notes": tab => tab.type("Notes", "c d e f g a b c d e f g a b c"),
  "Patience": tab => tab.type("Patience", 7),
  "Tempo": tab => tab.type("Tempo", 100),
  "the wind": tab => tab.click("Change the wind"),
  "the lead": tab => tab.click("2 buoys"),
  "Key change": tab => tab.type("Key change", 3),
  "Heard alone": tab => tab.click("Heard alone"),
  "Most repetitions": tab => tab.type("Most repetitions", 2),
  "Undo": tab => tab.click("Undo"),
  "Redo": tab => tab.click("Redo"),
}

// The steps that each edit takes, and the most that any one tick takes while the page catches up.
async function stepsOfEditing(laps, shareSailed) {
  const tab = await browser.openTab(marathon(laps))
  await jump(tab, Math.round(shareSailed * await totalPulses(tab)))
  const steps = { "the busiest tick": 0 }
  async function countTicks(seconds) {
    for (let now = 0; now < seconds; now += tick) {
      await tab.wait(tick, { hasFrames: true })
      steps["the busiest tick"] = Math.max(steps["the busiest tick"], await tab.countSteps())
    }
  }

  await tab.countSteps()
  for (const [name, edit] of Object.entries(edits)) {
    await edit(tab)
    steps[name] = await tab.countSteps()

    // So the first edit is made in a pause, and the rest as the piece plays.
    if (name == "a drag of a limit") await tab.click(shareSailed ? "Sail on" : "Set sail")
    await countTicks(2 * tick)
  }

  await countTicks(5)
  await tab.finish()
  return steps
}

for (const [place, shareSailed] of [["at the start", 0], ["halfway round", 0.5]]) {
  test(`no edit ${place} keeps the page busy for longer in a longer race`, async () => {
    const [short, long] = await Promise.all([1, 3].map(laps => stepsOfEditing(laps, shareSailed)))

    // The counts differ a little anyway, since a second lap brings a few more pairings to check.
    const grown = Object.keys(long).filter(name => long[name] > 1.2 * short[name])
    assert.deepEqual(grown.map(name => `${name}: ${short[name]} steps, then ${long[name]}`), [])
  })
}
