// The race that's being played, and the clock that moves it.
import ./presets { Preset }
import ./races { Race }

// After a longer stall than this, the music picks up where it was, and doesn't rush to catch up.
const longest_stall = 100ms

pub var race = Race(Preset.harbor.piece())
pub var is_playing = false

pub fn toggle() {
  if @race.is_over() { rewind() }
  @is_playing = not @is_playing
}

pub fn rewind() { @race = Race(@race.piece) }

task keep_time {
  run while @is_playing

  var due = Clock.monotonic()
  while not @race.is_over() {
    @race.advance()
    now = Clock.monotonic()
    if now - due > longest_stall { due = now }
    due += @race.piece.pulse_length()
    await sleep(due - now)
  }

  @is_playing = false
}
