#!/usr/bin/env node
// Checks that dragging a limit doesn't hold up the pulse, at a modest phone's pace.
import { after, test } from "node:test"
import { openBrowser } from "./chromium.mjs"
import { assertSteady, limitAtD, marathon, onPhone, pixelsPerBoat } from "./phone.mjs"

// During a drag, a slowed Chromium favors the pointer and frames, and puts timers off for this long.
const timerGapInDrag = 0.2

const timeLimit = { timeout: 300_000 }
const browser = await openBrowser(process.env.SITE, { countsSteps: true })
after(browser.close)

// From 1 to 12 and back, twice in eight seconds.
async function dragUpAndDown(tab) {
  await tab.pressTopLeft(limitAtD)
  const act = now => tab.pullUp(11 * pixelsPerBoat * (1 - Math.abs(now / 2 % 2 - 1)))
  await onPhone(tab, 8, { act, timerGap: timerGapInDrag })
  await tab.letGo()
}

const pieces = [["Morning Harbor", "", 116], ["a long piece", marathon(3), 120]]

for (const [title, link, tempo] of pieces) {
  test(`the pulse holds on a phone while a limit is dragged in ${title}`, timeLimit, async () => {
    const tab = await browser.openTab(link)
    await tab.click("Set sail")
    await tab.wait(1)
    await dragUpAndDown(tab)
    await onPhone(tab, 2)
    await assertSteady(tab, tempo, 11)
  })
}
