// This runs in the page, before the page's own script, and records what the page would play.
//
// Chromium's own Web Audio renders the sound, a tick at a time, and the page's timers and frames
// run between the ticks. So a recording is the same however busy the machine is.
{
  const sampleRate = 32000
  const tapeSeconds = 90

  // A timer waits for the next tick, so it's late by up to this much, as a real one may be.
  const tickMs = 20

  let nowMs = 0
  let nextTimerId = 1
  const timers = new Map()

  performance.now = () => nowMs
  window.clearTimeout = id => timers.delete(id)
  window.setTimeout = (run, delayMs = 0) => {
    timers.set(nextTimerId, { run, dueMs: nowMs + delayMs })
    return nextTimerId++
  }

  function runDueTimers() {
    for (const [id, { run, dueMs }] of [...timers]) {
      if (dueMs <= nowMs && timers.delete(id)) run()
    }
  }

  const frames = new Map()

  window.cancelAnimationFrame = id => frames.delete(id)
  window.requestAnimationFrame = run => {
    frames.set(nextTimerId, run)
    return nextTimerId++
  }

  function runFrame() {
    for (const [id, run] of [...frames]) {
      if (frames.delete(id)) run(nowMs)
    }
  }

  let tape

  // While a browser allows no sound, it leaves the page waiting for it to resume.
  let isSoundAllowed = true
  const waitingForSound = []

  // As in a strict browser, it's suspended until the page asks for it to resume.
  window.AudioContext = class extends OfflineAudioContext {
    isInterrupted = false
    #state = "suspended"
    #ticks = 0
    #rendered

    constructor() {
      super(1, tapeSeconds * sampleRate, sampleRate)
      tape = this
    }

    get state() { return this.isInterrupted ? "interrupted" : this.#state }

    async resume() {
      if (!isSoundAllowed) return new Promise(resolve => waitingForSound.push(resolve))
      this.#state = await "running"
      for (const resolve of waitingForSound.splice(0)) resolve()
    }

    async renderTick() {
      // Half a sample less, since a time is rounded up to a whole block of samples.
      const reached = super.suspend(++this.#ticks * tickMs / 1000 - 0.5 / sampleRate)
      if (this.#rendered) super.resume()
      this.#rendered ??= this.startRendering()
      await reached
    }

    async samples() {
      const count = Math.round(this.currentTime * sampleRate)
      super.resume()
      return (await this.#rendered).getChannelData(0).slice(0, count)
    }
  }

  // One boat can't be picked out of a crowd's samples, so this also lists when each wave starts.
  const waves = []
  const endless = new Set()
  const outputs = new WeakMap()
  const { connect } = AudioNode.prototype
  const { start, stop } = OscillatorNode.prototype

  const isAudible = node => node === tape.destination || outputs.get(node)?.some(isAudible)

  AudioNode.prototype.connect = function (output, ...rest) {
    outputs.set(this, [...(outputs.get(this) ?? []), output])
    return connect.call(this, output, ...rest)
  }

  OscillatorNode.prototype.start = function (time = 0) {
    const wave = { time: Math.max(time, tape.currentTime), hertz: this.frequency.value }
    if (isAudible(this)) waves.push(wave)
    endless.add(this)
    start.call(this, time)
  }

  OscillatorNode.prototype.stop = function (time) {
    endless.delete(this)
    stop.call(this, time)
  }

  // The page hears that a source has ended between ticks too, so it's stopped only then.
  const endings = new Map()

  ConstantSourceNode.prototype.stop = function (time) { endings.set(this, time) }

  function runDueEndings() {
    for (const [source, time] of [...endings]) {
      if (time > tape.currentTime) continue
      endings.delete(source)
      stop.call(source)
      source.dispatchEvent(new Event("ended"))
    }
  }

  // A change of wind is the same each time.
  let luck = 1
  crypto.getRandomValues = bytes => {
    for (const i of bytes.keys()) bytes[i] = luck = luck * 48271 % 0x7fffffff
    return bytes
  }

  let download
  URL.createObjectURL = file => {
    download = file
    return "#"
  }

  let grip

  function point(type, pixelsUp) {
    const pointer = { pointerId: 1, button: grip.button, clientX: grip.x, clientY: grip.y - pixelsUp }
    grip.element.dispatchEvent(new PointerEvent(type, { bubbles: true, ...pointer }))
  }

  window.recorder = {
    // The sound goes on even while the page gets no timers, no frames or no events from the audio.
    async wait(seconds, { hasTimers = true, hasFrames = false, hasEndings = hasTimers } = {}) {
      for (let left = seconds * 1000; left > 0; left -= tickMs) {
        if (tape?.state == "running") await tape.renderTick()
        nowMs += tickMs
        if (hasTimers) runDueTimers()
        if (hasFrames) runFrame()
        if (hasEndings) runDueEndings()
        await scheduler.postTask(() => {})
      }
    },

    // As in a phone call, the page goes on but the audio clock stops.
    async interrupt(seconds) {
      tape.isInterrupted = true
      await this.wait(seconds)
      tape.isInterrupted = false
    },

    allowSound(isAllowed) { isSoundAllowed = isAllowed },

    refuseToCopy() {
      navigator.clipboard.writeText = async () => { throw new DOMException("", "NotAllowedError") }
    },

    click(label) {
      const isMeant = it => it.innerText.trim() == label || it.ariaLabel == label
      Array.from(document.querySelectorAll("button, label")).find(isMeant).click()
    },

    pressTopLeft(selector, { button = 0 }) {
      const element = document.querySelector(selector)
      const { x, y } = element.getBoundingClientRect()
      grip = { element, button, x: x + 2, y: y + 2 }
      point("pointerdown", 0)
    },

    pullUp(pixels) { point("pointermove", pixels) },

    letGo() { point("pointerup", 0) },

    // These are the events that Chromium sends. A slider goes to its least value as the finger lands.
    tap(selector, { isCoasting = false }) {
      const element = document.querySelector(selector)
      const { x, y } = element.getBoundingClientRect()
      const finger = { bubbles: true, pointerType: "touch", clientX: x + 2, clientY: y + 2 }
      element.dispatchEvent(new PointerEvent("pointerdown", finger))
      element.dispatchEvent(new TouchEvent("touchstart", { bubbles: true, cancelable: !isCoasting }))
      if (element.matches("input")) this.type(element.ariaLabel, element.min)
      element.dispatchEvent(new PointerEvent("pointerup", finger))
      element.dispatchEvent(new TouchEvent("touchend", { bubbles: true }))
    },

    type(label, text) {
      const field = document.querySelector(`:is(input, select)[aria-label="${label}"]`)
      field.value = text
      field.dispatchEvent(new Event("input", { bubbles: true }))
      if (field.matches("select")) field.dispatchEvent(new Event("change", { bubbles: true }))
    },

    read: (selector, name) => document.querySelector(selector).getAttribute(name),

    texts: selector => Array.from(document.querySelectorAll(selector), it => it.textContent),

    download: async () => [...new Uint8Array(await download.arrayBuffer())],

    async finish() {
      const bytes = new Uint8Array((await tape.samples()).buffer)
      return { sampleRate, waves, endlessWaves: endless.size, base64: bytes.toBase64() }
    },
  }
}
