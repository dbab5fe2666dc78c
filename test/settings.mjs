#!/usr/bin/env node
// Checks that a buoy's settings don't hold up the pulse or the stream, in the longest kind of race.
import assert from "node:assert/strict"
import { after, test } from "node:test"
import { openBrowser } from "./chromium.mjs"
import { assertSteady, marathon, onPhone, slider } from "./phone.mjs"

const timeLimit = { timeout: 300_000 }
const browser = await openBrowser(process.env.SITE, { countsSteps: true })
after(browser.close)

test("the pulse holds on a phone while both settings are changed", timeLimit, async () => {
  const tab = await browser.openTab(marathon(3, 8, ".alone"))
  await tab.click("Set sail")
  await tab.wait(1)
  for (const most of [16, 1, "", 3]) {
    await onPhone(tab, 0.5, { act: now => now == 0 && tab.click("Heard alone") })
    await onPhone(tab, 0.5, { act: now => now == 0 && tab.type("Most repetitions", most) })
  }

  await onPhone(tab, 4.5)

  // It's now five seconds since the last edit, and every buoy is heard alone again.
  const fresh = await browser.openTab(marathon(3, 8, ".alone").replace(".alone", ".alone.x3"))
  assert.equal(await tab.read(slider, "max"), await fresh.read(slider, "max"))
  await assertSteady(tab, 120, 9)
})
