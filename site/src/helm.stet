// What a boat wants to do at the end of a repetition. The race decides whether it may.
import ./pieces { Patience, fleet_size, max_lead }

pub const max_gust = 20

// No boat asks for more repetitions than this, so every race ends.
pub const most_repeats = 40

// A boat's own patience, as a percentage of the fleet's.
pub type Temper = Int where 50 <= it <= 150

pub data Outlook {
  // How many times the boat has played this phrase.
  repeats: Size,
  patience: Patience,
  temper: Temper,
  // The crowd limit here, less every boat that's here or on its way. It's negative in a crush.
  room: Int where -fleet_size <= it <= fleet_size,
  is_next_full: Bool,
  // How many buoys ahead the leader is.
  behind: Int where 0 <= it <= max_lead,
  gust: Int where -max_gust <= it <= max_gust,
}

pub fn wants_to_sail(outlook: Outlook) -> Bool {
  claim if outlook.repeats >= most_repeats { result }

  patience_spent = min(outlook.repeats, most_repeats) * 10_000
  patience_spent >= outlook.patience * outlook.temper * willingness(outlook)
}

// The percentage of its patience that a boat will spend here. Spare room makes it wait for company,
// which is how a wide buoy gathers a pileup.
fn willingness(outlook: Outlook) -> Int {
  claim result <= 300

  queue_ahead = if outlook.is_next_full { 30 } else { 0 }
  100 + 12 * outlook.room + queue_ahead - 25 * outlook.behind + outlook.gust
}
