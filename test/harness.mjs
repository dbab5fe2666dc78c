// What every script begins with. `stet test --scripts` puts the built site's folder in SITE.
import { after, test as nodeTest } from "node:test"
import { openBrowser } from "./chromium.mjs"

// This is only there to end a test that has hung.
const timeLimit = { timeout: 300_000 }

export const test = (title, run) => nodeTest(title, timeLimit, run)

// Opens a browser that lasts until the script's tests are over.
export async function startBrowser(options) {
  const browser = await openBrowser(process.env.SITE, options)
  after(browser.close)

  async function setSail(link, { hasKnock }) {
    const tab = await browser.openTab(link)
    if (!hasKnock) await tab.click("Tap the pulse")
    await tab.click("Set sail")
    return tab
  }

  return { ...browser, setSail }
}
