// Why every race ends. None of this runs.
//
// A boat that's ahead may be held, and go round its phrase any number of times. But the boats at
// the rear never are, so on each pulse one of them gets nearer to leaving. The count never mentions
// the piece, which is why no edit can set it back.
import ./boats { Boat }
import ./helm { restless_after }
import ./phrases { max_steps }
import ./pieces { Piece, fleet_size, max_buoys, max_laps }
import ./queues
import ./racing_rules { waits_only_for_cause }

const farthest_mark = max_buoys * max_laps

// A repetition, and a turn in the queue after it.
const longest_round = max_steps + 2

// Neither the wait at the moorings nor a leg takes this many pulses.
const longest_passage = 100

pub const longest_stay = (restless_after + 1) * longest_round + 2 * longest_passage

// The most pulses for which a boat that isn't held can stay at its mark, leaving out those that it
// spends waiting while others play.
pub spec fn stay_left(boat: Boat) -> Int {
  rounds = max(0, restless_after - boat.repeats) * longest_round
  match boat.activity {
    :moored(left) => rounds + longest_round + longest_passage + left
    :sailing(left) => rounds + longest_round + left
    :waiting(_) => rounds + longest_round - 1
    :playing(it) => rounds + it.phrase.steps.size - it.step
    :resting => 1
    :home => 0
  }
}

spec fn is_at_the_rear(boat: Boat, boats: [Boat]) -> Bool {
  every other in boats { boat.mark <= other.mark }
}

// The boat has sailed on, or is where it was. If that's at the rear, it has no longer to stay.
spec fn loses_no_ground(before: Boat, after: Boat, fleet: [Boat]) -> Bool {
  if after.mark != before.mark { return after.mark > before.mark }
  not is_at_the_rear(before, fleet) or stay_left(after) <= stay_left(before)
}

spec fn gains_ground(before: Boat, after: Boat) -> Bool {
  after.mark > before.mark or stay_left(after) < stay_left(before)
}

// A boat's stay at a mark only starts to count down once it's at the rear.
spec fn voyage_left(boat: Boat, boats: [Boat]) -> Int {
  here = if is_at_the_rear(boat, boats) { stay_left(boat) } else { longest_stay }
  here + max(0, farthest_mark - boat.mark) * (longest_stay + 1)
}

spec fn voyages_left(boats: [Boat]) -> [Int] { boats.map(boat => voyage_left(boat, boats)) }

// The race is over within this many pulses, though a real one needs far fewer.
pub spec fn most_pulses_left(boats: [Boat]) -> Int {
  claim result >= 0

  voyages_left(boats).sum()
}

proof fn one_gain_is_enough(before: [Boat], after: [Boat]) {
  require before.size == fleet_size and after.size == fleet_size
  require every boat in after {
    boat.mark <= farthest_mark and stay_left(boat) <= longest_stay
  }

  require every i in 0..fleet_size { loses_no_ground(before[i], after[i], before) }
  require any i in 0..fleet_size {
    is_at_the_rear(before[i], before) and gains_ground(before[i], after[i])
  }

  claim most_pulses_left(after) < most_pulses_left(before)

  prove every i in 0..fleet_size {
    voyage_left(after[i], after) <= voyage_left(before[i], before)
  }
}

// What the first half of a pulse does. A boat at the rear gains ground, unless it's waiting or
// home.
pub spec fn presses_on(before: Boat, moved: Boat, fleet: [Boat]) -> Bool {
  if before.activity is :waiting(_) | :home and moved == before { return true }
  moved.mark >= before.mark and (gains_ground(before, moved) or not is_at_the_rear(before, fleet))
}

// If all the boats at the rear are waiting, their buoy is empty and they've nobody to keep quiet
// for, so one of them is let in.
pub proof fn a_pulse_gains_ground(before: [Boat], moved: [Boat], after: [Boat], piece: Piece) {
  require before.size == fleet_size and moved.size == fleet_size and after.size == fleet_size
  require every boat in before {
    if boat.activity is :home { boat.mark == piece.finish() } else { boat.mark < piece.finish() }
  }

  require every boat in after {
    boat.mark <= piece.finish() and stay_left(boat) <= longest_stay
  }

  require every i in 0..fleet_size { presses_on(before[i], moved[i], before) }
  require every i in 0..fleet_size { queues.is_fairly_handled(moved[i], after[i], after, piece) }
  require waits_only_for_cause(after, piece)

  claim before.all(boat => boat.activity is :home)
    or most_pulses_left(after) < most_pulses_left(before)

  if before.all(boat => boat.activity is :home) { return }
  prove before.min_by(boat => boat.mark) is some(boat) and is_at_the_rear(boat, before)
  if before.find_where(boat => is_at_the_rear(boat, before)) is some(last) {
    prove before[last].activity is not :home
    if not gains_ground(before[last], after[last]) {
      // It's still waiting, so its buoy is full, and whoever plays there has gained ground.
      prove after[last].activity is :waiting(_)
      prove any i in 0..fleet_size { after[i].is_playing_at(before[last].mark) }
    }

    one_gain_is_enough(before, after)
  }
}
