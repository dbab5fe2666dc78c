// The instruments. Each is a sine wave, whose frequency is shaken by a second one to add overtones.
import browser
import random
import ./fleet { Crew, Instrument }
import ./pieces { fleet_size }
import ./tones { Tone, frequency }

// `ratio` is the second wave's frequency over the first's. Its strength falls from `bite` to `body`
// as the note settles. The loudness rises over `attack` seconds, and then falls by a factor of e in
// every `decay` seconds.
data Voice { ratio: F64, bite: F64, body: F64, attack: F64, decay: F64, level: F64 }

table voice(instrument: Instrument) -> Voice {
  :marimba  => Voice { ratio: 3.0, bite: 2.2, body: 0.05, attack: 0.004, decay: 0.25, level: 1.0 }
  :harp     => Voice { ratio: 1.0, bite: 2.4, body: 0.6, attack: 0.004, decay: 0.5, level: 0.8 }
  :vibes    => Voice { ratio: 4.0, bite: 0.9, body: 0.15, attack: 0.005, decay: 1.1, level: 0.6 }
  :bells    => Voice { ratio: 5.0, bite: 0.7, body: 0.1, attack: 0.003, decay: 0.6, level: 0.3 }
  :flute    => Voice { ratio: 1.0, bite: 0.8, body: 0.4, attack: 0.04, decay: 5.0, level: 0.4 }
  :clarinet => Voice { ratio: 2.0, bite: 0.5, body: 0.9, attack: 0.03, decay: 5.0, level: 0.35 }
  :bass     => Voice { ratio: 1.0, bite: 2.6, body: 1.2, attack: 0.008, decay: 0.9, level: 1.0 }
}

const note_level = 0.16
const settling_seconds = 0.05
const release_seconds = 0.06
const echo_seconds = 2.2

// Builds the open water that everything is played in, and returns the node to play into.
pub fn soundstage(context: BaseAudioContext) -> AudioNode {
  input = GainNode(context)
  limiter = DynamicsCompressorNode(context, threshold: -10, knee: 8, ratio: 10, attack: 0.002)
  input.connect(limiter)
  input
    .connect(ConvolverNode(context, buffer: echo(context)))
    .connect(GainNode(context, gain: 0.4))
    .connect(limiter)
  limiter.connect(context.destination)
  input
}

// Smoothed noise that dies away, which is what a wide, soft space does to a click.
fn echo(context: BaseAudioContext) -> AudioBuffer {
  length = (context.sample_rate * echo_seconds).to_int_clamped(1, 1_000_000)
  buffer = context.create_buffer(2, length, context.sample_rate)
  for channel in 0..2 {
    var noise = random.new(channel), smoothed = 0.0
    var samples = List<F32>()
    for i in 0..length {
      smoothed += 0.3 * (noise.float() - 0.5 - smoothed)
      samples.push(F32(smoothed * (-7.0 * F64(i) / F64(length)).exp()))
    }

    buffer.copy_to_channel(samples, channel)
  }

  buffer
}

// A note that sounds until it's released.
pub type Ringing { volume: GainNode, sources: List<OscillatorNode> }

pub fn strike(output: AudioNode, tone: Tone, start: F64) -> Ringing {
  context = output.context
  it = voice(tone.crew.instrument)
  hertz = frequency(tone.key)

  shaker = OscillatorNode(context, frequency: hertz * it.ratio)
  depth = GainNode(context, gain: hertz * it.ratio * it.bite)
  depth.gain.set_target_at_time(hertz * it.ratio * it.body, start, settling_seconds)
  wave = OscillatorNode(context, frequency: hertz)
  shaker.connect(depth).connect(wave.frequency)

  volume = envelope(context, start, note_level * it.level, it.attack, it.decay)
  wave.connect(volume).connect(StereoPannerNode(context, pan: pan(tone.crew))).connect(output)
  for source in [shaker, wave] { source.start(start) }
  Ringing { volume, sources: [shaker, wave] }
}

pub fn Ringing.release(self, end: F64) {
  fade = end - release_seconds
  @volume.gain.set_target_at_time(0, fade, release_seconds)
  for source in @sources { source.stop(fade + 8.0 * release_seconds) }
}

// A knock on wood. It's too short to have a pitch, so it can't clash with anything.
pub fn knock(output: AudioNode, start: F64) {
  wave = OscillatorNode(output.context, frequency: 1500)
  wave.frequency.set_target_at_time(600, start, 0.01)
  wave.connect(envelope(output.context, start, 0.06, 0.001, 0.007)).connect(output)
  wave.start(start)
  wave.stop(start + 0.06)
}

fn envelope(
  context: BaseAudioContext,
  start: F64,
  level: F64,
  attack: F64,
  decay: F64,
) -> GainNode {
  volume = GainNode(context, gain: 0)
  volume.gain.set_value_at_time(0, start)
  volume.gain.linear_ramp_to_value_at_time(level, start + attack)
  volume.gain.set_target_at_time(0, start + attack, decay)
  volume
}

// Each boat has its own place between the speakers, with the bass near the middle.
fn pan(crew: Crew) -> F64 { F64((Int(crew) * 5 + 3) % fleet_size) * 0.13 - 0.715 }
