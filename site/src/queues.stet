// Why letting boats in one at a time is fair, and leaves no place empty. None of this runs.
import ./boats { Boat, crowd, queue_before }
import ./pieces { Piece }
import ./racing_rules { has_cause_to_wait, must_keep_quiet, waits_only_for_cause }

// The only way in is through the queue, which a boat joins at the back.
pub spec fn joins_at_the_back(before: Boat, moved: Boat, pulse: Size) -> Bool {
  match (before.activity, moved.activity) {
    (:playing(_), _) => true
    (:waiting(_), _) => moved == before or moved.activity is :resting
    (_, :waiting(since)) => since == pulse
    else => moved.activity is not :playing(_)
  }
}

// The boat is as it was, or it has been let in, with a place left for each that has waited longer.
pub spec fn is_fairly_handled(before: Boat, boat: Boat, boats: [Boat], piece: Piece) -> Bool {
  if boat == before { return true }
  (:waiting(since), :playing(it)) = (before.activity, boat.activity) else return false
  boat.mark == before.mark
    and boat.repeats == before.repeats
    and not must_keep_quiet(boat.mark, boats, piece)
    and it.step == 0
    and it.phrase == piece.buoy_at(boat.mark).phrase
    and boat.mark < piece.finish()
    and it.shift == piece.shift_at(boat.mark)
    and crowd(boats, boat.mark) + queue_before(boats, boat.mark, since)
      <= piece.buoy_at(boat.mark).limit
}

// If the boat is waiting, it has to keep quiet, or every place is taken, or kept for a boat that
// has waited longer.
pub spec fn is_turned_away(boat: Boat, boats: [Boat], piece: Piece) -> Bool {
  :waiting(since) = boat.activity else return true
  if must_keep_quiet(boat.mark, boats, piece) { return true }
  crowd(boats, boat.mark) + queue_before(boats, boat.mark, since) >= piece.buoy_at(boat.mark).limit
}

// No place is kept from the head of a queue, so if it was turned away too, its buoy is full or
// has to be quiet.
pub proof fn all_wait_for_cause(boats: [Boat], piece: Piece) {
  require every boat in boats { is_turned_away(boat, boats, piece) }

  claim waits_only_for_cause(boats, piece)

  prove every boat in boats { has_cause_to_wait(boat, boats, piece) } by {
    spec queue = boats.filter(it => it.mark == boat.mark and it.activity is :waiting(_))
    if queue.min_by(arrival) is some(head) {
      prove queue_before(boats, head.mark, arrival(head)) == 0
    }
  }
}

spec fn arrival(boat: Boat) -> Int {
  if boat.activity is :waiting(since) { since } else { 0 }
}
