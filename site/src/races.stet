// A race is one performance of a piece. It moves a pulse at a time, and only this file can move it.
//
// To see how a boat sails, start at `advance`, and skip the lines that begin with `claim`, `spec`,
// `invariant` or `proof`, which never run. They're here since each is about a step of this code.
import random
import ./boats { Boat, Repetition, crowd, queue_before }
import ./fleet { Crew }
import ./headway
import ./helm
import ./pieces { Piece, fleet_size }
import ./queues
import ./racing_rules {
  begins_in_the_clear, begins_within_limit, begins_within_limits, goes_in_turn, is_fair_move,
  is_undisturbed, is_within_limits, keeps_crowd_limits, keeps_quiet, must_keep_quiet,
  quiet_only_lifts, rests_only_as_needed, sends_the_fleet_back, stops_at_the_most,
  waits_only_for_cause,
}

// The proof that a key change moves only pitches. It needs the private methods below.
part twins

// A panic here would stop the music partway through a race.
must only panic explicitly

// The boats set out this many pulses apart.
const start_gap = 5

// The leg from the moorings is short, so that the music starts promptly.
const first_leg = 1

// A leg takes at least this many pulses, and up to three more. That puts the boats out of step.
const shortest_leg = 4

// What chance decides about one boat's visit to a buoy, and the leg after it.
data Luck { gust: helm.Gust, leg: Size }

pub type Race {
  pub readonly piece: Piece,
  pub readonly boats: List<Boat>,
  pub readonly pulse: Size,
}
  claim @boats.size == fleet_size
  // The leader is never more than the chosen number of buoys ahead of the last boat.
  claim every leader in @boats {
    every last in @boats { leader.mark - last.mark <= @piece.lead }
  }
  // Nobody sails past the finish, or stops short of it.
  claim every boat in @boats {
    if boat.activity is :home { boat.mark == @piece.finish() } else { boat.mark < @piece.finish() }
  }
  // A boat comes to a buoy with nothing played, and never rests there until it has played.
  claim every boat in @boats {
    (if boat.activity is :moored(_) | :sailing(_) { boat.repeats == 0 })
      and (if boat.activity is :resting { boat.repeats > 0 })
  }
  // No boat is moored, or sets out on a leg, for longer than headway.stet allows.
  claim every boat in @boats { headway.stay_left(boat) <= headway.longest_stay }

pub fn Race.new(take piece: Piece) -> Race {
  claim result.piece == piece and result.pulse == 0
  claim every boat in result.boats { boat.mark == 0 and boat.is_moored() }
  claim is_within_limits(result.boats, piece) and is_undisturbed(result.boats, piece)

  starters = List.filled_by(fleet_size, i => Boat { mark: 0, activity: :moored(i * start_gap) })
  Race { piece, boats: starters, pulse: 0 }
}

pub fn Race.is_over(self) -> Bool {
  // A race isn't over until every boat has rounded every buoy, on every lap.
  claim result == every boat in @boats { boat.mark == @piece.buoys.size * @piece.laps }

  @boats.all(boat => boat.activity is :home)
}

pub fn Race.leading_mark(self) -> Size {
  @boats.map(boat => boat.mark).max() else panic("a race has boats")
}

pub fn Race.last_mark(self) -> Size {
  @boats.map(boat => boat.mark).min() else panic("a race has boats")
}

// Moves the whole fleet on by one pulse.
pub fn Race.advance(edit self) {
  claim terminates
  claim @pulse == old @pulse + 1 and identical(@piece, old @piece)
  claim every i in 0..fleet_size { is_fair_move((old @boats)[i], @boats[i], @piece) }
  claim every i in 0..fleet_size {
    rests_only_as_needed((old @boats)[i], @boats[i], old @boats, @piece)
  }

  claim every boat in @boats { stops_at_the_most(boat, @piece) }
  claim keeps_crowd_limits(old @boats, @boats, @piece)
  claim if is_within_limits(old @boats, @piece) { is_within_limits(@boats, @piece) }
  claim begins_within_limits(@boats, @piece)
  claim every i in 0..fleet_size {
    keeps_quiet((old @boats)[i], @boats[i], old @boats, @boats, @piece)
  }

  claim if is_undisturbed(old @boats, @piece) { is_undisturbed(@boats, @piece) }
  claim waits_only_for_cause(@boats, @piece)
  claim every i in 0..fleet_size { goes_in_turn((old @boats)[i], @boats[i], @boats, old @pulse) }

  // So every race ends, however it's edited on the way, since an edit leaves the boats as they are.
  claim (old self).is_over()
    or headway.most_pulses_left(@boats) < headway.most_pulses_left(old @boats)

  // A proof in twins.stet can't follow two races through a loop. So this claim, and those on the
  // two halves of the pulse, say that the loops do just what its recursions do.
  claim @boats == after_admitting(after_moving(old self, fleet_size), fleet_size).boats

  spec before = @boats
  @move_all()
  spec moved = @boats

  // This comes second, so that a place that's given up is taken on the same pulse.
  @admit_all()
  proof quiet_only_lifts(before, moved, @piece)
  proof headway.a_pulse_gains_ground(before, moved, @boats, @piece)
  @pulse += 1
}

// Carries on with a changed piece, unless the fleet is somewhere that the new piece doesn't allow.
pub fn Race.amend(edit self, take piece: Piece) -> Bool {
  claim identical(@boats, old @boats) and @pulse == old @pulse
  claim if result { @piece == piece } else { identical(@piece, old @piece) }
  claim result == not sends_the_fleet_back(old @piece, piece, @boats)

  is_same_course = piece.buoys.map(buoy => buoy.flag) == @piece.buoys.map(buoy => buoy.flag)
  is_same_finish = piece.finish() == @piece.finish()
  is_finish_ahead = @leading_mark() < min(piece.finish(), @piece.finish())
  if not is_same_course or not (is_same_finish or is_finish_ahead) { return false }
  if @leading_mark() - @last_mark() > piece.lead { return false }
  @piece = piece
  true
}

fn Race.move_all(edit self) {
  claim self == after_moving(old self, fleet_size)
  claim every i in 0..fleet_size { is_fair_move((old @boats)[i], @boats[i], @piece) }
  claim every i in 0..fleet_size { queues.joins_at_the_back((old @boats)[i], @boats[i], @pulse) }
  claim keeps_crowd_limits(old @boats, @boats, @piece) and begins_within_limits(@boats, @piece)
  claim every i in 0..fleet_size { headway.presses_on((old @boats)[i], @boats[i], old @boats) }
  claim every i in 0..fleet_size {
    rests_only_as_needed((old @boats)[i], @boats[i], old @boats, @piece)
  }

  claim every i in 0..fleet_size { stops_at_the_most(@boats[i], @piece) }
  claim every i in 0..fleet_size { begins_in_the_clear(@boats[i], @boats, @piece) }

  spec before = @boats
  for i in 0..fleet_size {
    invariant self == after_moving(old self, i)
    invariant every j in 0..i { headway.presses_on(before[j], @boats[j], before) }
    invariant every j in 0..i { rests_only_as_needed(before[j], @boats[j], before, @piece) }

    spec so_far = @boats
    @move(i)
    proof quiet_only_lifts(so_far, @boats, @piece)
  }
}

fn Race.move(edit self, i: Size) {
  require i < fleet_size

  boat = @boats[i]
  @boats[i] = match boat.activity {
    :waiting(_) if @has_played_enough(boat) => Boat { ..boat, activity: :resting }
    :home | :waiting(_) => return
    :resting if @is_held(boat.mark) => return
    :resting => @set_out_from(boat.mark, @luck_of(i).leg)
    :moored(0) => Boat { ..boat, activity: :sailing(first_leg) }
    :moored(left) => Boat { ..boat, activity: :moored(left - 1) }
    :sailing(0) => Boat { ..boat, activity: :waiting(@pulse) }
    :sailing(left) => Boat { ..boat, activity: :sailing(left - 1) }
    :playing(it) if it.is_on_last_step() => @after_repetition(i)
    :playing(it) => Boat { ..boat, activity: :playing(it.stepped()) }
  }
}

fn Race.after_repetition(self, i: Size) -> Boat {
  require i < fleet_size and @boats[i].activity is :playing(_)

  mark = @boats[i].mark
  repeats = Size.of(@boats[i].repeats + 1) else panic("no race is that long")

  is_done = not @piece.buoy_at(mark).allows_more_than(repeats)
  luck = @luck_of(i)
  if not @is_held(mark) and (is_done or helm.wants_to_sail(@outlook(i, repeats, luck.gust))) {
    return @set_out_from(mark, luck.leg)
  }

  if is_done { return Boat { mark, repeats, activity: :resting } }

  // Only an edit can put a crowd over its limit, or make a boat keep quiet where it's playing.
  if crowd(@boats, mark) > @piece.buoy_at(mark).limit or @quiet_for(mark) is not none {
    return Boat { mark, repeats, activity: :waiting(@pulse) }
  }

  Boat { mark, repeats, activity: :playing(@fresh_repetition(mark)) }
}

// This can only be true of a waiting boat if its buoy's number has just been lowered.
pub fn Race.has_played_enough(self, boat: Boat) -> Bool {
  not @piece.buoy_at(boat.mark).allows_more_than(boat.repeats)
}

// Luck depends on the place and not the time, so an edit disturbs the rest of the race less.
fn Race.luck_of(self, i: Size) -> Luck {
  require i < fleet_size

  var dice = random.stream(@piece.wind, @boats[i].mark * fleet_size + i)
  gust = dice.below(2 * helm.max_gust + 1) - helm.max_gust
  Luck { gust, leg: shortest_leg + dice.below(4) }
}

fn Race.set_out_from(self, mark: Size, leg: Size) -> Boat {
  require mark < @piece.finish()

  Boat { mark: mark + 1, activity: if mark + 1 == @piece.finish() { :home } else { :sailing(leg) } }
}

// Whether leaving this mark would put a boat too far ahead of the last one.
pub fn Race.is_held(self, mark: Size) -> Bool {
  // If the last boat could be held too, the whole fleet would be stuck for good.
  claim if result {
    any boat in @boats { boat.mark < mark }
  }

  @boats.any(other => mark - other.mark >= @piece.lead)
}

// The first mark that has yet to be heard alone before a boat may play at this one. No boat is more
// than the lead behind, so there's no need to look farther back.
pub fn Race.quiet_for(self, mark: Size) -> Size? {
  claim if @boats.any(boat => boat.mark == mark) {
    (result is not none) == must_keep_quiet(mark, @boats, @piece)
  }

  claim if result is some(it) { @piece.buoy_at(it).is_heard_alone and it <= mark }

  for it in max(0, mark - @piece.lead)..=mark {
    if not @piece.buoy_at(it).is_heard_alone { continue }
    if @boats.any(other => other.mark <= it and other.mark < mark) { return it }
  }

  none
}

fn Race.outlook(self, i: Size, repeats: Size, gust: helm.Gust) -> helm.Outlook {
  require i < fleet_size and not @boats[i].is_moored()

  mark = @boats[i].mark
  helm.Outlook {
    repeats,
    patience: @piece.patience,
    temper: Crew.all[i].temper,
    room: @room_at(mark),
    followers: @boats.count(boat => boat.mark < mark or boat.is_moored()),
    is_next_full: mark + 1 < @piece.finish() and @room_at(mark + 1) <= 0,
    behind: @leading_mark() - mark,
    gust,
  }
}

// A buoy's crowd limit, less every boat that's there or on its way, and has yet to give up its
// place.
pub fn Race.room_at(self, mark: Size) -> Int {
  @piece.buoy_at(mark).limit
    - @boats.count(boat => boat.mark == mark and boat.activity is not :moored(_) | :resting)
}

fn Race.admit_all(edit self) {
  claim self == after_admitting(old self, fleet_size)
  claim every i in 0..fleet_size {
    queues.is_fairly_handled((old @boats)[i], @boats[i], @boats, @piece)
  }

  claim keeps_crowd_limits(old @boats, @boats, @piece) and waits_only_for_cause(@boats, @piece)

  spec before = @boats
  for i in 0..fleet_size {
    invariant self == after_admitting(old self, i)
    invariant every j in i..fleet_size { @boats[j] == before[j] }
    invariant every j in 0..i {
      queues.is_fairly_handled(before[j], @boats[j], @boats, @piece)
    }

    // Letting in a later boat never makes room for one that has had its turn.
    invariant every j in 0..i { queues.is_turned_away(@boats[j], @boats, @piece) }

    @admit(i)
  }

  proof queues.all_wait_for_cause(@boats, @piece)
}

// Lets a waiting boat play, if the way is clear, and there's room for it and for those that have
// waited longer.
fn Race.admit(edit self, i: Size) {
  require i < fleet_size

  mark = @boats[i].mark
  :waiting(since) = @boats[i].activity else return
  if crowd(@boats, mark) + queue_before(@boats, mark, since) >= @piece.buoy_at(mark).limit {
    return
  }

  if @quiet_for(mark) is none { @boats[i].activity = :playing(@fresh_repetition(mark)) }
}

fn Race.fresh_repetition(self, mark: Size) -> Repetition {
  require mark < @piece.finish()

  Repetition { phrase: @piece.buoy_at(mark).phrase, shift: @piece.shift_at(mark), step: 0 }
}
