#!/usr/bin/env node
// Plays a long silence behind another tab in real time, so that Chromium does its own throttling.
// Run `stet build`, and then this with SITE=site/tmp/site.
import assert from "node:assert/strict"
import { setTimeout as sleep } from "node:timers/promises"
import { startBrowser, test } from "../test/harness.mjs"
import { assertBetween } from "../test/measures.mjs"
import { longSilence } from "../test/pieces.mjs"

const browser = await startBrowser()

// Lists the second at which each note is struck.
const listener = `{
  window.struck = []
  const { start } = OscillatorNode.prototype
  OscillatorNode.prototype.start = function (time) {
    struck.push(performance.now() / 1000)
    start.call(this, time)
  }
}`

test("behind another tab, C comes in on time after 48 seconds of silence", async () => {
  const tab = await browser.openRealTab(longSilence, listener)
  await sleep(1000)
  await tab.evaluate(`document.querySelector(".controls input").click()`)
  const start = await tab.evaluate(`document.querySelector(".primary").click(), performance.now()`)
  await tab.goToAnotherTab()
  await sleep(75_000)

  const shown = selector => tab.evaluate(`document.querySelector("${selector}").textContent.trim()`)
  assert.equal(await tab.evaluate("document.visibilityState"), "hidden")
  assert.deepEqual([await shown(".clock"), await shown(".primary")], ["1:10 / 1:10", "Sail again"])

  // In front, A's last note is struck at 16.25 seconds, and C's first at 64.5.
  const seconds = (await tab.evaluate("struck")).map(it => it - start / 1000)
  assertBetween(62.5, seconds.find(it => it > 18), 66.5, "when C comes in")
})
