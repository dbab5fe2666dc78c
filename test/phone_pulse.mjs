#!/usr/bin/env node
// Checks that at a modest phone's pace, no edit holds up the pulse, and the stream catches up.
import assert from "node:assert/strict"
import { jump, limitAtD, pixelsPerBoat, totalPulses } from "./controls.mjs"
import { startBrowser, test } from "./harness.mjs"
import { assertSteady, onPhone } from "./phone.mjs"
import { marathon } from "./pieces.mjs"

const browser = await startBrowser({ countsSteps: true })

// During a drag, a slowed Chromium favors the pointer and frames, and puts timers off for this long.
const timerGapInDrag = 0.2

// From 1 to 12 and back, twice in eight seconds.
async function dragUpAndDown(tab) {
  await tab.pressTopLeft(limitAtD)
  const act = now => tab.pullUp(11 * pixelsPerBoat * (1 - Math.abs(now / 2 % 2 - 1)))
  await onPhone(tab, 8, { act, timerGap: timerGapInDrag })
  await tab.letGo()
}

const pieces = [["Morning Harbor", "", 116], ["a long piece", marathon(3), 120]]

for (const [title, link, tempo] of pieces) {
  test(`the pulse holds on a phone while a limit is dragged in ${title}`, async () => {
    const tab = await browser.setSail(link, { hasKnock: true })
    await tab.wait(1)
    await dragUpAndDown(tab)
    await onPhone(tab, 2)
    await assertSteady(tab, tempo, 11)
  })
}

test("the pulse holds on a phone while both settings are changed", async () => {
  const tab = await browser.setSail(marathon(3, 8, ".alone"), { hasKnock: true })
  await tab.wait(1)
  for (const most of [16, 1, "", 3]) {
    await onPhone(tab, 0.5, { act: now => now == 0 && tab.click("Heard alone") })
    await onPhone(tab, 0.5, { act: now => now == 0 && tab.type("Most repetitions", most) })
  }

  await onPhone(tab, 4.5)

  // It's now five seconds since the last edit, and every buoy is heard alone again.
  const fresh = await browser.openTab(marathon(3, 8, ".alone").replace(".alone", ".alone.x3"))
  assert.equal(await totalPulses(tab), await totalPulses(fresh))
  await assertSteady(tab, 120, 9)
})

test("the pulse holds on a phone while the key changes, in the longest race", async () => {
  const tab = await browser.openTab(marathon(3))
  const pulses = await totalPulses(tab)
  await jump(tab, Math.round(pulses / 2))
  await tab.click("Sail on")
  await tab.wait(1)
  for (const keyChange of [1, 7, -7, 0, -5]) {
    await onPhone(tab, 0.5, { act: now => now == 0 && tab.type("Key change", keyChange) })
  }

  await onPhone(tab, 4.5)
  assert.equal(await totalPulses(tab), pulses)
  await assertSteady(tab, 120, 8)
})

test("on a phone the stream has caught up five seconds after an edit", async () => {
  const [tab, fresh] = await Promise.all([8, 7].map(it => browser.openTab(marathon(3, it))))
  await tab.type("Patience", 7)
  await tab.click("Set sail")
  await onPhone(tab, 5)
  assert.equal(await totalPulses(tab), await totalPulses(fresh))
  assert.equal(await tab.read(".band", "d"), await fresh.read(".band", "d"))
  await assertSteady(tab, 120, 5)
})
