// The page's way out to the loudspeaker. It's a port so that tests can listen in.
import browser
import ./synth
import ./tones { Tone }

pub port Speaker {
  // Starts these notes together, on the next pulse.
  pulse(struck: List<Tone>, length: Duration, has_knock: Bool)

  // Plays one note at once.
  sample(tone: Tone)

  // Cuts short all that's sounding.
  hush()
}

// A note's end is counted in pulses as they come, since the tempo may change while it's held.
data Held { note: synth.Ringing, pulses_left: Size }

// `channel` carries every note since the last hush, and `next_pulse` is a time on the audio clock.
data Rig {
  context: AudioContext,
  stage: AudioNode,
  channel: GainNode,
  next_pulse: F64 = 0.0,
  held: List<Held> = [],
}

// A browser only allows sound after a click or a key, so this is made for the first note.
var rig: Rig? = none

fn ready_rig() -> Rig? {
  if @rig is none { @rig = open_rig() }
  @rig
}

fn open_rig() -> Rig? {
  if not window.supports("AudioContext") { return none }
  context = AudioContext()
  stage = synth.soundstage(context)
  Rig { context, stage, channel: open_channel(stage) }
}

fn open_channel(stage: AudioNode) -> GainNode {
  channel = GainNode(stage.context)
  channel.connect(stage)
  channel
}

// If the browser refuses, the next pulse asks again.
action wake(context: AudioContext) {
  restart if running

  await context.resume() catch _ {}
}

pub data Loudspeaker {}

pub Loudspeaker is Speaker {
  fn pulse(self, struck: List<Tone>, length: Duration, has_knock: Bool) {
    play(struck, length, has_knock)
  }

  fn sample(self, tone: Tone) { play_sample(tone) }

  fn hush(self) { fade_out() }
}

// A browser may hold the sound back until a later press, so a note that's waiting gives way to
// whatever is played next.
action play_sample(tone: Tone) {
  restart if running

  it = ready_rig() else return
  if it.context.state is not :running {
    await it.context.resume() catch _ { return }
  }

  start = it.context.current_time + 0.02
  synth.strike(it.channel, tone, start).release(start + 0.3)
}

fn play(struck: [Tone], length: Duration, has_knock: Bool) {
  var it = ready_rig() else return

  // While the audio clock is stopped, pulses would pile up and then all sound at once.
  if it.context.state is :running {
    it.sound_pulse(struck, length, has_knock)
  } else {
    wake(it.context)
    it.release_all()
  }

  @rig = it
}

fn Rig.sound_pulse(edit self, struck: [Tone], length: Duration, has_knock: Bool) {
  start = tones.start_time(@next_pulse, @context.current_time)
  @next_pulse = start + length.float_seconds()
  if has_knock { synth.knock(@channel, start) }
  for tone in struck {
    @held.push(Held { note: synth.strike(@channel, tone, start), pulses_left: tone.pulses })
  }

  for edit it in @held {
    it.pulses_left -= 1
    if it.pulses_left == 0 { it.note.release(@next_pulse) }
  }

  @held.retain(it => it.pulses_left > 0)
}

fn Rig.release_all(edit self) {
  for it in @held { it.note.release(@next_pulse) }
  @held.clear()
}

fn fade_out() {
  play_sample.stop()
  edit it = @rig else return
  it.release_all()
  it.channel.gain.set_target_at_time(0, it.context.current_time, 0.03)
  it.channel = open_channel(it.stage)
  it.next_pulse = 0.0
}

// Lets about this long pass on the audio clock, if there is one. This isn't in the Speaker port,
// since it makes no sound to listen for, and a test's stand-in runs outside the page, where it
// can't wait on the page's clock. test/background.mjs tests it instead.
pub fn hold_silence(time: Duration) {
  context = @rig?.context else return await sleep(time)
  silence = ConstantSourceNode(context, offset: 0)
  silence.connect(context.destination)
  silence.start()
  silence.stop(context.current_time + time.float_seconds())
  _ = await silence.next_ended()
}
