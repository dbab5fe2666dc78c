#!/usr/bin/env node
// Checks that a piece plays behind another tab as it does in front. A hidden tab has no frames, and
// once it has been silent for half a minute, Chromium runs its timers as seldom as once a minute.
import assert from "node:assert/strict"
import { after, test } from "node:test"
import { openBrowser } from "./chromium.mjs"
import { assertBetween } from "./measures.mjs"

const timeLimit = { timeout: 300_000 }
const browser = await openBrowser(process.env.SITE)
after(browser.close)

const throttled = { hasTimers: false, hasEndings: true }

async function setSail(link) {
  const tab = await browser.openTab(link)
  await tab.click("Tap the pulse")
  await tab.click("Set sail")
  return tab
}

// A ends after 16 seconds, and C comes in 48 seconds later.
test("behind another tab, a piece plays on through a long silence", timeLimit, async () => {
  const tab = await setSail("a.12.ACEF.x2~b.1.________________.alone.x1~c.12.ACEF.x4~1.120.4.1.1")
  await tab.wait(45)
  await tab.wait(30, throttled)
  assert.equal(await tab.read(`[aria-label="Place in the piece"]`, "aria-valuetext"), "1:10")
  const recording = await tab.finish()

  assertBetween(0, recording.peak(20, 60), 1e-9, "the level while B plays")
  assertBetween(64.3, recording.nextAbove(0.002, 20), 64.5, "when C comes in")
})
