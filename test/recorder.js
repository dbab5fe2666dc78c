// This runs in the page, before the page's own script, and records what the page would play.
//
// Chromium's own Web Audio renders the sound, a tick at a time, and the page's timers run between
// the ticks. So a recording is the same however busy the machine is.
{
  const sampleRate = 32000
  const tapeSeconds = 90

  // A timer waits for the next tick, so it's late by up to this much, as a real one may be.
  const tickMs = 20

  let nowMs = 0
  let nextTimerId = 1
  const timers = new Map()

  performance.now = () => nowMs
  window.clearTimeout = id => timers.delete(id)
  window.setTimeout = (run, delayMs = 0) => {
    timers.set(nextTimerId, { run, dueMs: nowMs + delayMs })
    return nextTimerId++
  }

  function runDueTimers() {
    for (const [id, { run, dueMs }] of [...timers]) {
      if (dueMs <= nowMs && timers.delete(id)) run()
    }
  }

  let tape

  // As in a strict browser, it's suspended until the page asks for it to resume.
  window.AudioContext = class extends OfflineAudioContext {
    isInterrupted = false
    #state = "suspended"
    #ticks = 0
    #rendered

    constructor() {
      super(1, tapeSeconds * sampleRate, sampleRate)
      tape = this
    }

    get state() { return this.isInterrupted ? "interrupted" : this.#state }

    async resume() { this.#state = await "running" }

    async renderTick() {
      // Half a sample less, since a time is rounded up to a whole block of samples.
      const reached = super.suspend(++this.#ticks * tickMs / 1000 - 0.5 / sampleRate)
      if (this.#rendered) super.resume()
      this.#rendered ??= this.startRendering()
      await reached
    }

    async samples() {
      const count = Math.round(this.currentTime * sampleRate)
      super.resume()
      return (await this.#rendered).getChannelData(0).slice(0, count)
    }
  }

  // One boat can't be picked out of a crowd's samples, so this also lists when each wave starts.
  const waves = []
  const endless = new Set()
  const outputs = new WeakMap()
  const { connect } = AudioNode.prototype
  const { start, stop } = OscillatorNode.prototype

  const isAudible = node => node === tape.destination || outputs.get(node)?.some(isAudible)

  AudioNode.prototype.connect = function (output, ...rest) {
    outputs.set(this, [...(outputs.get(this) ?? []), output])
    return connect.call(this, output, ...rest)
  }

  OscillatorNode.prototype.start = function (time = 0) {
    const wave = { time: Math.max(time, tape.currentTime), hertz: this.frequency.value }
    if (isAudible(this)) waves.push(wave)
    endless.add(this)
    start.call(this, time)
  }

  OscillatorNode.prototype.stop = function (time) {
    endless.delete(this)
    stop.call(this, time)
  }

  let download
  URL.createObjectURL = file => {
    download = file
    return "#"
  }

  window.recorder = {
    // While the page is busy, the sound goes on but no timer runs.
    async wait(seconds, isBusy) {
      for (let left = seconds * 1000; left > 0; left -= tickMs) {
        if (tape?.state == "running") await tape.renderTick()
        nowMs += tickMs
        if (!isBusy) runDueTimers()
        await scheduler.postTask(() => {})
      }
    },

    // As in a phone call, the page goes on but the audio clock stops.
    async interrupt(seconds) {
      tape.isInterrupted = true
      await this.wait(seconds)
      tape.isInterrupted = false
    },

    click(label) {
      [...document.querySelectorAll("button, label")].find(it => it.innerText.trim() == label).click()
    },

    pressTopLeft(selector) {
      const element = document.querySelector(selector)
      const { x, y } = element.getBoundingClientRect()
      const press = { bubbles: true, pointerId: 1, clientX: x + 2, clientY: y + 2 }
      element.dispatchEvent(new PointerEvent("pointerdown", press))
    },

    type(label, text) {
      const field = document.querySelector(`input[aria-label="${label}"]`)
      field.value = text
      field.dispatchEvent(new Event("input", { bubbles: true }))
    },

    download: async () => [...new Uint8Array(await download.arrayBuffer())],

    async finish() {
      const bytes = new Uint8Array((await tape.samples()).buffer)
      return { sampleRate, waves, endlessWaves: endless.size, base64: bytes.toBase64() }
    },
  }
}
