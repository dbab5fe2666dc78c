// What a boat wants to do at the end of a repetition. The race decides whether it may.
import ./pieces { Patience, fleet_size, max_lead }

pub const max_gust = 20

// Even the most patient boat wants to sail after this many repetitions, so every race ends.
pub const restless_after = 60

// A boat's own patience, as a percentage of the fleet's.
pub type Temper = Int where 50 <= it <= 150

// Luck, as a percentage of patience that's added or taken away.
pub type Gust = Int where -max_gust <= it <= max_gust

pub data Outlook {
  // How many times the boat has played this phrase.
  repeats: Size,
  patience: Patience,
  temper: Temper,
  // The crowd limit here, less every boat that's here or on its way and isn't resting. It's
  // negative in a crush.
  room: Int where -fleet_size <= it <= fleet_size,
  // How many boats have yet to set out for this buoy.
  followers: Int where 0 <= it < fleet_size,
  is_next_full: Bool,
  // How many buoys ahead the leader is.
  behind: Int where 0 <= it <= max_lead,
  gust: Gust,
}

pub fn wants_to_sail(outlook: Outlook) -> Bool {
  claim if outlook.repeats >= restless_after { result }

  patience_spent = min(outlook.repeats, restless_after) * 10_000
  patience_spent >= outlook.patience * outlook.temper * willingness(outlook)
}

// The percentage of its patience that a boat will spend here.
fn willingness(outlook: Outlook) -> Int {
  claim result <= 500

  queue_ahead = if outlook.is_next_full { 30 } else { 0 }
  100 + pull_of_the_crowd(outlook) + queue_ahead - 25 * outlook.behind + outlook.gust
}

// A boat waits for company that there's room for, which is how a wide buoy gathers a pileup.
fn pull_of_the_crowd(outlook: Outlook) -> Int {
  if outlook.room < 0 { return 12 * outlook.room }
  expected = min(outlook.room, outlook.followers)
  if expected > 0 { 100 + 20 * expected } else { 0 }
}
