// The race that's being played, and all that starts, stops or moves it.
import widgets/toasts
import ./forecast
import ./metronome
import ./pieces { Piece }
import ./pitches { Pitch }
import ./races { Race }
import ./speaker { Speaker }
import ./studio
import ./tones { Tone }

pub var race = Race(studio.piece)
pub var is_playing = false
pub var has_knock = true

// What's played is what's on the screen. Every page test checks this after each of its events.
tested claim @race.piece == studio.piece

// A race that's over isn't being played, so nothing that lines the fleet up can set it going.
tested claim not (@is_playing and @race.is_over())

pub fn set_knock(is_on: Bool) { @has_knock = is_on }

pub fn toggle() {
  if @race.is_over() { rewind() }
  Speaker.hush()
  @is_playing = not @is_playing
}

pub fn rewind() {
  Speaker.hush()
  line_up()
}

fn line_up() {
  @race = Race(studio.piece)
  forecast.start_over(@race)
}

// Takes up an edit to the piece. If the fleet couldn't keep the rules from where it is, it starts
// over.
pub fn follow(piece: Piece) {
  if not @race.is_over() and @race.amend(piece) { return forecast.revise(@race) }
  if @race.pulse == 0 or @race.is_over() { return line_up() }
  rewind()
  toasts.show("The fleet couldn't take that change where it was, so it went back to the start.")
}

// A race only goes forward, so an earlier pulse is reached by sailing a new one. That has any edits
// from its start, so it may get to the same place sooner or later than the old one did.
pub fn seek(pulse: Size) {
  // The place is the one that was clicked, even on a stream that hasn't caught up.
  place = forecast.stream.place_at(pulse)
  forecast.catch_up()
  if forecast.pulse_at(place) < @race.pulse { rewind() } else { Speaker.hush() }
  target = forecast.pulse_at(place)
  while @race.pulse < target and not @race.is_over() { @race.advance() }
  if @race.is_over() { @is_playing = false }
}

// Sounds a note that's being written, unless that would disturb the race.
pub fn audition(pitch: Pitch) {
  if not @is_playing {
    Speaker.sample(Tone { crew: :plover, key: pitch, pulses: 1 })
  }
}

task keep_time {
  run while @is_playing

  var due = Clock.monotonic()
  loop {
    @race.advance()
    Speaker.pulse(tones.struck(@race), @race.piece.pulse_length(), @has_knock)
    if @race.is_over() { break }
    due = metronome.next_due(due, @race.piece.pulse_length())
    await metronome.reach(due)
  }

  @is_playing = false
}
