#!/usr/bin/env node
// Checks the presses that a page test's finger or mouse can't make.
import assert from "node:assert/strict"
import { canUndo, grid, tempoSlider } from "./controls.mjs"
import { startBrowser, test } from "./harness.mjs"
import { assertBetween, hertzOf } from "./measures.mjs"

const browser = await startBrowser()

for (const control of [grid, tempoSlider]) {
  test(`a finger on ${control} that stops the page coasting isn't a tap`, async () => {
    const tab = await browser.openTab("", { hasTouch: true })
    for (const isCoasting of [true, false]) {
      await tab.tap(control, { isCoasting })
      await tab.wait(0.1)
      assert.equal(await canUndo(tab), !isCoasting)
    }
  })
}

test("a right click on an empty cell writes no note, where a left one does", async () => {
  const tab = await browser.openTab("")
  for (const button of [2, 0]) {
    await tab.pressTopLeft(grid, { button })
    await tab.letGo()
    await tab.wait(0.1)
    assert.equal(await canUndo(tab), button == 0)
  }
})

// A browser allows no sound until a finger has lifted, so the first drag on a page can't be heard.
const waysToStartSound = {
  "the next note": tab => tab.type("Notes", ". .").then(() => tab.tap(grid)),
  "the race": tab => tab.type("Notes", ". .").then(() => tab.click("Set sail")),
}

for (const [way, startSound] of Object.entries(waysToStartSound)) {
  test(`a note that couldn't sound as it was drawn isn't heard with ${way}`, async () => {
    const [alone, afterMissed] = await Promise.all([false, true].map(async hasMissedNote => {
      const tab = await browser.openTab("a.12.__~b.12.__~1.120.4.1.1", { hasTouch: true })
      await tab.allowSound(false)
      if (hasMissedNote) await tab.tap(grid)
      await tab.wait(1)
      await tab.allowSound(true)
      await startSound(tab)
      await tab.wait(1)
      return (await tab.finish()).strength(hertzOf(84), 0, 0.2)
    }))

    assertBetween(alone - 0.001, afterMissed, alone + 0.001, "the strength of C6")
  })
}
