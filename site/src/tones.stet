// What the fleet plays, and when.
import ./boats { Boat }
import ./fleet { Crew }
import ./races { Race }

// A note as a boat plays it. `key` is a MIDI number in that boat's own key and octave.
pub data Tone { crew: Crew, key: Int, pulses: Size }

// The notes that begin on the race's present pulse.
pub fn struck(race: Race) -> List<Tone> {
  claim every i, boat in race.boats { is_heard(boat, part_of(i, result)) }

  // However far the laps move a note, MIDI has a number for it.
  claim every tone in result { 0 <= tone.key <= 127 }

  var tones = List<Tone>()
  for i, boat in race.boats {
    invariant every j in 0..i { is_heard(race.boats[j], part_of(j, tones)) }
    invariant every j in i..race.boats.size { part_of(j, tones).is_empty() }

    :playing(repetition) = boat.activity else continue
    note = repetition.phrase.note_struck_at(repetition.step) else continue
    crew = Crew.all[i]
    key = note.pitch + repetition.shift + 12 * crew.octave
    tones.push(Tone { crew, key, pulses: note.length })
  }

  tones
}

spec fn part_of(boat: Int, tones: [Tone]) -> [Tone] { tones.filter(tone => Int(tone.crew) == boat) }

// A boat sounds the note on its own step of its own repetition, in that repetition's key, whatever
// the piece has by now. On any other step, and whenever it isn't playing, it strikes nothing.
spec fn is_heard(boat: Boat, tones: [Tone]) -> Bool {
  :playing(it) = boat.activity else return tones.is_empty()
  :strike(pitch) = it.phrase.steps[it.step] else return tones.is_empty()
  [tone] = tones else return false
  tone.key == pitch + it.shift + 12 * tone.crew.octave
    and it.phrase.is_held_for(it.step, tone.pulses)
}

pub fn frequency(key: Int) -> F64 { 440.0 * (F64(key - 69) / 12.0).exp2() }

// Sound is scheduled this far ahead, so that a late timer isn't heard.
pub const cushion = 125ms

// When a pulse should sound, on the audio clock. It follows the last one exactly, unless the page's
// timer has strayed so far from that clock that the count has to start afresh.
pub fn start_time(expected: F64, now: F64) -> F64 {
  ahead = cushion.float_seconds()
  if now < expected < now + 3.0 * ahead { expected } else { now + ahead }
}

expect frequency(69) == 440.0 and frequency(57) == 220.0
expect start_time(10.0, each(9.8, 9.875, 9.99)) == 10.0
expect start_time(each(0.0, 9.0, 12.0), 10.0) == 10.125
