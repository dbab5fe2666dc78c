// When each pulse falls due, and how the page waits for it.
import ./speaker
import ./tones

// After a stall that's heard, the music picks up where it was, and doesn't rush to catch up.
pub fn next_due(last_due: MonotonicTime, pulse: Duration) -> MonotonicTime {
  now = Clock.monotonic()
  (if now - last_due > tones.cushion { now } else { last_due }) + pulse
}

// No one clock will do. During a drag, a busy browser puts its timers off in favor of frames. A
// hidden tab has no frames, and hardly any timers once it has been silent for a while, but its
// audio clock runs on.
pub fn reach(due: MonotonicTime) {
  await race(() => by_timer(due), () => by_frames(due), () => by_audio_clock(due))
}

fn by_timer(due: MonotonicTime) { await sleep(due - Clock.monotonic()) }

fn by_frames(due: MonotonicTime) {
  while Clock.monotonic() < due { _ = await Window.next_frame() }
}

fn by_audio_clock(due: MonotonicTime) {
  while Clock.monotonic() < due { await speaker.hold_silence(due - Clock.monotonic()) }
}
