// What came out of the page. Every time is in seconds on the audio clock.
export class Recording {
  constructor({ sampleRate, waves, endlessWaves, base64 }) {
    this.sampleRate = sampleRate
    this.waves = waves
    this.endlessWaves = endlessWaves
    this.samples = new Float32Array(Uint8Array.from(Buffer.from(base64, "base64")).buffer)
  }

  #between(from, to) {
    return this.samples.subarray(Math.round(from * this.sampleRate), Math.round(to * this.sampleRate))
  }

  // A level of 1 is the most that a loudspeaker takes.
  peak(from = 0, to = Infinity) {
    return this.#between(from, to).map(Math.abs).reduce((a, b) => Math.max(a, b))
  }

  // When the level is next above this one.
  nextAbove(level, from) {
    const index = this.#between(from, Infinity).findIndex(sample => Math.abs(sample) > level)
    return index < 0 ? Infinity : from + index / this.sampleRate
  }

  // The amplitude of one frequency.
  strength(hertz, from, to) {
    const samples = this.#between(from, to)
    const turn = 2 * Math.PI * hertz / this.sampleRate
    const along = wave => samples.reduce((sum, sample, i) => sum + sample * wave(turn * i), 0)
    return 2 * Math.hypot(along(Math.cos), along(Math.sin)) / samples.length
  }

  // Each moment at which any wave starts, in order.
  starts() {
    return [...new Set(this.waves.map(wave => wave.time))].sort((a, b) => a - b)
  }
}
