// A stand-in for the loudspeaker, through which page tests hear what's played.
import ./speaker { Speaker }
import ./tones { Tone }

pub data Listener {}

pub Listener is Speaker {
  fn pulse(self, _struck: List<Tone>, _length: Duration, _has_knock: Bool) {}

  fn sample(self, _tone: Tone) {}

  fn hush(self) {}
}

// The MIDI numbers that were struck on each pulse.
pub fn keys_heard() -> List<List<Int>> {
  Speaker.pulse.calls.map(call => call.args.struck.map(tone => tone.key))
}
