#!/usr/bin/env node
// Checks what a page test's finger can't.
import assert from "node:assert/strict"
import { after, test } from "node:test"
import { openBrowser } from "./chromium.mjs"

const timeLimit = { timeout: 180_000 }
const browser = await openBrowser(process.env.SITE)
after(browser.close)

for (const control of [".grid", `[aria-label="Tempo"]`]) {
  test(`a finger on ${control} that stops the page coasting isn't a tap`, timeLimit, async () => {
    const tab = await browser.openTab("", { hasTouch: true })
    for (const isCoasting of [true, false]) {
      await tab.tap(control, { isCoasting })
      await tab.wait(0.1)
      assert.equal(await tab.read(`[aria-label="Undo"]`, "disabled") == null, !isCoasting)
    }
  })
}
