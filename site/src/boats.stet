// Where one boat is, and what it's doing on the present pulse.
import ./phrases { Phrase }
import ./pieces { Shift }

// A boat has its own copy of the phrase, and of the semitones by which its lap moves that. So an
// edit can't cut a repetition short, or change its key.
pub data Repetition { phrase: Phrase, shift: Shift, step: Size } where step < phrase.steps.size

pub type Activity =
  | moored(pulses_left: Size)
  | sailing(pulses_left: Size)
  | waiting(since: Int)
  | playing(Repetition)
  // It has played all that its buoy allows, and is silent until the lead lets it sail on.
  | resting
  | home

// `mark` is where the boat is, or is sailing to, and `repeats` counts what it has finished there.
pub data Boat { mark: Size, activity: Activity, repeats: Size = 0 }

pub fn Boat.is_moored(self) -> Bool { @activity is :moored(_) }

pub fn Boat.is_playing_at(self, mark: Int) -> Bool { @mark == mark and @activity is :playing(_) }

pub fn Repetition.is_on_last_step(self) -> Bool { @step + 1 == @phrase.steps.size }

pub fn Repetition.stepped(self) -> Repetition { Repetition { ..self, step: @step + 1 } }

// How many boats are playing at a mark.
pub fn crowd(boats: [Boat], mark: Int) -> Size { boats.count(boat => boat.is_playing_at(mark)) }

// How many boats have been waiting at a mark since before this pulse.
pub fn queue_before(boats: [Boat], mark: Int, pulse: Int) -> Size {
  boats.count(boat => boat.mark == mark and boat.activity is :waiting(since) and since < pulse)
}
