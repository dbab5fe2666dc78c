// Opens the built site in Chromium, with recorder.js in place of its loudspeaker.
import { spawn } from "node:child_process"
import { EventEmitter, once } from "node:events"
import { mkdtemp, readFile, rm } from "node:fs/promises"
import { createServer } from "node:http"
import { tmpdir } from "node:os"
import { extname, join } from "node:path"
import { Recording } from "./recording.mjs"

const contentTypes = { ".html": "text/html", ".js": "text/javascript", ".svg": "image/svg+xml" }
const recorder = await readFile(new URL("recorder.js", import.meta.url), "utf8")

async function serve(site) {
  const server = createServer(async (request, response) => {
    const path = new URL(request.url, "http://site").pathname.replace(/\/$/, "/index.html")
    const body = await readFile(join(site, path)).catch(() => undefined)
    const type = contentTypes[extname(path)] ?? "text/plain"
    response.writeHead(body ? 200 : 404, { "content-type": type }).end(body)
  })

  await once(server.listen(0, "127.0.0.1"), "listening")
  return server
}

// Chromium takes commands as JSON on a pipe, and ends by itself when that's closed.
function launch(profile, countsSteps) {
  const flags = ["--headless", "--remote-debugging-pipe", "--disable-background-networking"]
  if (process.env.STET_NO_BROWSER_SANDBOX) flags.push("--no-sandbox")

  // Optimized code skips some of the counting, and when it takes over depends on the machine.
  if (countsSteps) flags.push("--js-flags=--no-turbofan --no-maglev")
  const program = process.env.CHROME ?? process.env.CHROME_PATH ?? "chromium"
  const child = spawn(program, [...flags, `--user-data-dir=${profile}`], {
    stdio: ["ignore", "ignore", "ignore", "pipe", "pipe"],
  })

  const messages = new EventEmitter()
  const ended = once(child, "exit")
  let unread = ""
  child.stdio[4].setEncoding("utf8").on("data", text => {
    const parts = text.split("\0")
    parts[0] = unread + parts[0]
    unread = parts.pop()
    for (const it of parts.map(part => JSON.parse(part))) {
      messages.emit(it.id ?? `${it.sessionId} ${it.method}`, it)
    }
  })

  let lastId = 0
  async function send(method, params, sessionId) {
    child.stdio[3].write(JSON.stringify({ id: ++lastId, method, params, sessionId }) + "\0")
    const [{ result, error }] = await once(messages, lastId)
    const failure = error?.message ?? result.exceptionDetails?.exception.description
    if (failure) throw new Error(failure)
    return result
  }

  return { send, messages, ended }
}

export async function openBrowser(site, { countsSteps = false } = {}) {
  const server = (await serve(site)).unref()
  const origin = `http://127.0.0.1:${server.address().port}`
  const profile = await mkdtemp(join(tmpdir(), "regatta-"))
  const { send, messages, ended } = launch(profile, countsSteps)

  // Each tab has its own storage. `link` is a piece, as site/src/links.stet writes it.
  async function load(link, script, { hasTouch = false } = {}) {
    const context = await send("Target.createBrowserContext")
    await send("Browser.setDownloadBehavior", { behavior: "deny", ...context })
    const target = await send("Target.createTarget", { url: "about:blank", ...context })
    const { sessionId } = await send("Target.attachToTarget", { flatten: true, ...target })
    await send("Page.enable", {}, sessionId)
    if (hasTouch) await send("Emulation.setTouchEmulationEnabled", { enabled: true }, sessionId)
    await send("Page.addScriptToEvaluateOnNewDocument", { source: script }, sessionId)
    if (countsSteps) {
      await send("Profiler.enable", {}, sessionId)
      await send("Profiler.startPreciseCoverage", { callCount: true, detailed: true }, sessionId)
    }

    const loaded = once(messages, `${sessionId} Page.loadEventFired`)
    const url = `${origin}/#${link}`
    await send("Page.navigate", { url }, sessionId)
    await loaded

    async function evaluate(expression) {
      const options = { expression, awaitPromise: true, returnByValue: true, userGesture: true }
      return (await send("Runtime.evaluate", options, sessionId)).result.value
    }

    return { context, sessionId, evaluate }
  }

  // This has the browser's own clock and sound, and `script` runs before the page's.
  async function openRealTab(link, script) {
    const { context, evaluate } = await load(link, script)
    async function goToAnotherTab() {
      const other = await send("Target.createTarget", { url: "about:blank", ...context })
      await send("Target.activateTarget", other)
    }

    return { evaluate, goToAnotherTab }
  }

  async function openTab(link, device) {
    const { context, sessionId, evaluate } = await load(link, recorder, device)
    const call = (name, ...values) => evaluate(`recorder.${name}(...${JSON.stringify(values)})`)

    // How many functions, branches and turns of a loop the page's script has run since the last
    // count. That's a measure of its work that doesn't depend on the machine.
    async function countSteps() {
      const { result: scripts } = await send("Profiler.takePreciseCoverage", {}, sessionId)
      return scripts
        .filter(script => script.url.startsWith("http"))
        .flatMap(script => script.functions.flatMap(it => it.ranges))
        .reduce((sum, range) => sum + range.count, 0)
    }

    await call("wait", 1)
    return {
      click: label => call("click", label),
      pressTopLeft: (selector, options = {}) => call("pressTopLeft", selector, options),
      pullUp: pixels => call("pullUp", pixels),
      letGo: () => call("letGo"),
      tap: (selector, options = {}) => call("tap", selector, options),
      type: (label, text) => call("type", label, text),
      wait: (seconds, options = {}) => call("wait", seconds, options),
      stayBusy: seconds => call("wait", seconds, { hasTimers: false }),
      countSteps,
      read: (selector, attribute) => call("read", selector, attribute),
      texts: selector => call("texts", selector),
      refuseToCopy: () => call("refuseToCopy"),
      allowSound: isAllowed => call("allowSound", isAllowed),
      interrupt: seconds => call("interrupt", seconds),
      download: async () => Buffer.from(await call("download")),
      async finish() {
        const recording = new Recording(await call("finish"))
        await send("Target.disposeBrowserContext", context)
        return recording
      },
    }
  }

  async function close() {
    send("Browser.close")
    await ended
    await rm(profile, { recursive: true, maxRetries: 10 })
  }

  return { origin, openTab, openRealTab, close }
}
