#!/usr/bin/env node
// Checks a browser that refuses to copy, which a page test's never does.
import assert from "node:assert/strict"
import { startBrowser, test } from "./harness.mjs"

const browser = await startBrowser()

test("a link that can't be copied is shown in full, and stays", async () => {
  const piece = "a.3.A_H-~b.7.EHJ~1.116.5.1.1"
  const tab = await browser.openTab(piece)
  await tab.refuseToCopy()
  await tab.click("Copy link")
  const notice = `This browser wouldn't copy it. The link is ${browser.origin}/#${piece}`
  for (const seconds of [0.1, 20]) {
    await tab.wait(seconds, { hasFrames: true })
    assert.deepEqual(await tab.texts(".toast > :not(button)"), [notice])
  }
})
