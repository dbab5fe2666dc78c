// A piece is a racecourse of buoys, and the conditions in which the fleet sails it.
import json { Json }
import ./phrases { Phrase }

pub const fleet_size = 12
pub const min_buoys = 2
pub const max_buoys = 10
pub const max_lead = 4
pub const max_laps = 3
pub const max_key_change = 7
const max_shift = max_key_change * (max_laps - 1)
pub const max_patience = 8
pub const max_visit_cap = 16
pub const min_tempo = 60
pub const max_tempo = 180
pub const winds = 1_000_000

// The most boats that may play at a buoy at once.
pub type CrowdLimit = Int where 1 <= it <= fleet_size

// A buoy's cap on how many times a boat may play its phrase on one visit.
pub type Repetitions = Int where 1 <= it <= max_visit_cap

// The most buoys by which the leader may be ahead of the last boat.
pub type Lead = Int where 1 <= it <= max_lead
pub type Laps = Int where 1 <= it <= max_laps

// The semitones by which each lap is played above the one before.
pub type KeyChange = Int where -max_key_change <= it <= max_key_change

// The semitones by which a lap is played above what's written.
pub type Shift = Int where -max_shift <= it <= max_shift

// How many times an average boat plays a phrase, if nothing hurries it or holds it.
pub type Patience = Int where 1 <= it <= max_patience

// In beats a minute. There are two pulses to a beat.
pub type Tempo = Int where min_tempo <= it <= max_tempo

// The seed of all that's left to chance, so that a piece always plays the same way.
pub type Wind = Int where 0 <= it < winds

// A buoy keeps its letter and its color wherever it's moved on the course.
pub table Flag | letter: Str | color: Literal {
  a            | "A"         | "#ffd166"
  b            | "B"         | "#f9a55b"
  c            | "C"         | "#f4a3c0"
  d            | "D"         | "#c3a1f5"
  e            | "E"         | "#86aefc"
  f            | "F"         | "#5fd3ea"
  g            | "G"         | "#5fdcb0"
  h            | "H"         | "#b9e26f"
  i            | "I"         | "#e9e4d4"
  j            | "J"         | "#c9a583"
}

pub data Buoy {
  key flag: Flag,
  phrase: Phrase,
  limit: CrowdLimit,
  is_heard_alone: Bool = false,
  most_repetitions: Repetitions? = none,
}

pub fn Buoy.has_settings(self) -> Bool { @is_heard_alone or @most_repetitions is not none }

// Whether a boat that has finished this many repetitions here may begin another.
pub fn Buoy.allows_more_than(self, repeats: Size) -> Bool {
  repeats < (@most_repetitions else return true)
}

// The lead is less than a lap, so that the leader never catches the last boat from behind.
pub data Piece {
  buoys: List<Buoy>,
  lead: Lead = 1,
  laps: Laps = 1,
  key_change: KeyChange = 0,
  patience: Patience = 3,
  tempo: Tempo = 120,
  wind: Wind = 0,
} where lead < buoys.size and is_course(buoys)

pub Piece is Json

// Whether there are the right number of buoys, and each has a flag of its own.
pub fn is_course(buoys: [Buoy]) -> Bool {
  min_buoys <= buoys.size <= max_buoys
    and buoys.all(buoy => buoys.count(other => other.flag == buoy.flag) == 1)
}

// A mark is a place in the race. Marks count the buoys from 0 and keep rising from lap to lap, and
// the last of them is the finish line.
pub fn Piece.finish(self) -> Size { @buoys.size * @laps }

pub fn Piece.index_at(self, mark: Size) -> Size { mark % @buoys.size }

pub fn Piece.buoy_at(self, mark: Size) -> read Buoy { @buoys[@index_at(mark)] }

pub fn Piece.shift_at(self, mark: Size) -> Shift {
  require mark < @finish()

  @key_change * (mark / @buoys.size)
}

pub fn Piece.index_of(self, flag: Flag) -> Size? { @buoys.find_where(buoy => buoy.flag == flag) }

pub fn Piece.pulse_length(self) -> Duration { 30s / @tempo }

// Adds a buoy with a silent phrase, and returns its flag, or none if the course is full.
pub fn Piece.add_buoy(edit self, index: Size) -> Flag? {
  require index <= @buoys.size

  flag = try Flag.all.first_where(it => @index_of(it) is none)
  @buoys.insert(index, Buoy { flag, phrase: Phrase.silent(8), limit: 6 })
  flag  // allow(slow-guard): there are at most ten buoys.
}

// Does nothing if the course is as short as it can be.
// allow(slow-guard): there are at most ten buoys.
pub fn Piece.remove_buoy(edit self, index: Size) {
  require index < @buoys.size

  if @buoys.size == min_buoys { return }
  @lead = min(@lead, @buoys.size - 2)
  _ = @buoys.remove(index)
}
