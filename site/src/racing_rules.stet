// What a pulse or an edit may do to the fleet. None of this runs: races.stet is proved to keep to
// it.
import ./boats { Boat, crowd }
import ./pieces { Piece }

// A boat stays where it is, or else it's resting or has just played its phrase's last step, and
// goes to the very next mark.
pub spec fn leaves_in_order(before: Boat, after: Boat) -> Bool {
  if after.mark == before.mark { return true }
  (ends_a_repetition(before) or before.activity is :resting) and after.mark == before.mark + 1
}

spec fn ends_a_repetition(boat: Boat) -> Bool {
  boat.activity is :playing(played) and played.step == played.phrase.steps.size - 1
}

// A boat's count is of the repetitions that it has finished on this visit, even across a wait.
pub spec fn keeps_count(before: Boat, after: Boat) -> Bool {
  if after.mark != before.mark { return after.repeats == 0 }
  after.repeats == before.repeats + (if ends_a_repetition(before) { 1 } else { 0 })
}

// A boat that's partway through a phrase, of whatever length, moves on by exactly one step, in
// the same key.
pub spec fn keeps_the_pulse(before: Boat, after: Boat) -> Bool {
  :playing(played) = before.activity else return true
  if played.step == played.phrase.steps.size - 1 { return true }
  :playing(playing) = after.activity else return false
  playing.phrase == played.phrase
    and playing.shift == played.shift
    and playing.step == played.step + 1
}

// Any other boat that plays is on the first step of its own buoy's phrase, moved by one key change
// for each lap that it has finished.
pub spec fn starts_at_the_top(before: Boat, after: Boat, piece: Piece) -> Bool {
  :playing(playing) = after.activity else return true
  if before.activity is :playing(played) and played.step < played.phrase.steps.size - 1 {
    return true
  }

  laps_finished = after.mark / piece.buoys.size
  playing.step == 0
    and playing.phrase == piece.buoys[after.mark % piece.buoys.size].phrase
    and playing.shift == laps_finished * piece.key_change
}

pub spec fn is_fair_move(before: Boat, after: Boat, piece: Piece) -> Bool {
  leaves_in_order(before, after)
    and keeps_count(before, after)
    and keeps_the_pulse(before, after)
    and starts_at_the_top(before, after, piece)
}

spec fn has_reached_the_most(boat: Boat, piece: Piece) -> Bool {
  piece.buoys[boat.mark % piece.buoys.size].most_repetitions is some(most) and boat.repeats >= most
}

// A boat that has finished as many as its buoy allows doesn't begin another, or wait to.
pub spec fn stops_at_the_most(boat: Boat, piece: Piece) -> Bool {
  wants_more = boat.activity is :waiting(_) or (boat.activity is :playing(it) and it.step == 0)
  not (wants_more and has_reached_the_most(boat, piece))
}

// A boat rests once it has reached its buoy's number, and then does nothing else until it sails,
// which is on the first pulse that begins with the lead allowing it. One that was waiting when the
// number was lowered rests for a pulse even if it isn't held.
pub spec fn rests_only_as_needed(before: Boat, after: Boat, fleet: [Boat], piece: Piece) -> Bool {
  is_held = any last in fleet { before.mark + 1 - last.mark > piece.lead }
  if before.activity is :resting {
    return after.mark > before.mark or (after == before and is_held)
  }

  if after.activity is not :resting { return true }
  has_reached_the_most(after, piece) and (is_held or before.activity is :waiting(_))
}

// No crowd grows past its buoy's limit. One that's over a lowered limit can only shrink.
pub spec fn keeps_crowd_limits(before: [Boat], after: [Boat], piece: Piece) -> Bool {
  every mark: Size {
    crowd(after, mark) <= max(crowd(before, mark), piece.buoy_at(mark).limit)
  }
}

// A boat only begins a repetition in a crowd that's within its limit. So a crowd that's over a
// lowered limit is made of boats that are finishing what they had begun.
pub spec fn begins_within_limits(boats: [Boat], piece: Piece) -> Bool {
  every boat in boats { begins_within_limit(boat, boats, piece) }
}

pub spec fn begins_within_limit(boat: Boat, boats: [Boat], piece: Piece) -> Bool {
  :playing(it) = boat.activity else return true
  it.step > 0 or crowd(boats, boat.mark) <= piece.buoy_at(boat.mark).limit
}

// This is true at the start, and no pulse undoes it. Only lowering a limit under a crowd can.
pub spec fn is_within_limits(boats: [Boat], piece: Piece) -> Bool {
  every mark: Size { crowd(boats, mark) <= piece.buoy_at(mark).limit }
}

// A boat is still behind this mark, which is heard alone, or has yet to sail on from an earlier one
// that is.
pub spec fn must_keep_quiet(mark: Size, boats: [Boat], piece: Piece) -> Bool {
  any other in boats {
    other.mark < mark and any it in other.mark..=mark { piece.buoy_at(it).is_heard_alone }
  }
}

// Boats only go forward, so a way that's clear stays clear until the piece is edited.
pub proof fn quiet_only_lifts(before: [Boat], after: [Boat], piece: Piece) {
  require before.size == after.size
    and every i in 0..before.size { before[i].mark <= after[i].mark }

  claim every mark: Size {
    if must_keep_quiet(mark, after, piece) { must_keep_quiet(mark, before, piece) }
  }
}

pub spec fn begins_in_the_clear(boat: Boat, boats: [Boat], piece: Piece) -> Bool {
  :playing(it) = boat.activity else return true
  it.step > 0 or not must_keep_quiet(boat.mark, boats, piece)
}

pub spec fn is_intruding(boat: Boat, boats: [Boat], piece: Piece) -> Bool {
  boat.activity is :playing(_) and must_keep_quiet(boat.mark, boats, piece)
}

// No pulse makes a boat play where it should keep quiet. If an edit has, it only finishes the
// repetition that it's in.
pub spec fn keeps_quiet(
  before: Boat,
  after: Boat,
  fleet: [Boat],
  boats: [Boat],
  piece: Piece,
) -> Bool {
  not is_intruding(after, boats, piece)
    or (is_intruding(before, fleet, piece) and after.activity is :playing(it) and it.step > 0)
}

// This is true at the start, and no pulse undoes it. Only making a buoy heard alone can.
pub spec fn is_undisturbed(boats: [Boat], piece: Piece) -> Bool {
  every boat in boats { not is_intruding(boat, boats, piece) }
}

// So a phrase that's heard alone has no other with it, unless an edit has left a boat intruding.
pub proof fn nothing_else_is_heard(one: Boat, other: Boat, boats: [Boat], piece: Piece) {
  require boats.has(one) and one.activity is :playing(_) and piece.buoy_at(one.mark).is_heard_alone
  require boats.has(other) and other.activity is :playing(_)

  claim other.mark == one.mark
    or is_intruding(one, boats, piece)
    or is_intruding(other, boats, piece)
}

// A boat is only kept waiting at a buoy that's full, or for a phrase that's heard alone.
pub spec fn waits_only_for_cause(boats: [Boat], piece: Piece) -> Bool {
  every boat in boats { has_cause_to_wait(boat, boats, piece) }
}

pub spec fn has_cause_to_wait(boat: Boat, boats: [Boat], piece: Piece) -> Bool {
  boat.activity is not :waiting(_)
    or crowd(boats, boat.mark) >= piece.buoy_at(boat.mark).limit
    or must_keep_quiet(boat.mark, boats, piece)
}

// A boat that goes in on this pulse leaves nobody outside who came before it.
pub spec fn goes_in_turn(before: Boat, after: Boat, boats: [Boat], pulse: Size) -> Bool {
  if before.activity is :playing(_) or after.activity is not :playing(_) { return true }
  came = if before.activity is :waiting(since) { since } else { pulse }
  every other in boats {
    if other.mark == after.mark and other.activity is :waiting(since) { since >= came }
  }
}

// The only edits that a race can't take where it is: other buoys or another order, a lead that it's
// already past, and other laps once a boat has reached the old finish or the new one.
pub spec fn sends_the_fleet_back(before: Piece, after: Piece, boats: [Boat]) -> Bool {
  count = before.buoys.size
  after.buoys.size != count
    or (any i in 0..count { after.buoys[i].flag != before.buoys[i].flag })
    or (any leader in boats {
      any last in boats { leader.mark - last.mark > after.lead }
    })
    or (after.laps != before.laps
      and any boat in boats { boat.mark >= count * min(before.laps, after.laps) })
}
