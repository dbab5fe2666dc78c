// Why a key change moves only pitches. None of this runs. It's a part of races.stet, so that it can
// reason about each boat's turn while a race stays closed to every other module.
part of races

// Two races that differ only in key still do after any pulse, so the same boats are on the same
// steps of the same phrases.
pub fn only_pitches_move(edit race: Race, edit twin: Race) -> ProofOnly<Bool> {
  proved require differ_only_in_key(race, twin)

  claim result

  proof moves_agree(race, twin, fleet_size)
  proof admissions_agree(after_moving(race, fleet_size), after_moving(twin, fleet_size), fleet_size)
  race.advance()
  twin.advance()
  proof_only(differ_only_in_key(race, twin))
}

spec fn differ_only_in_key(race: Race, twin: Race) -> Bool {
  race.pulse == twin.pulse
    and race.piece == Piece { ..twin.piece, key_change: race.piece.key_change }
    and are_twins(race.boats, twin.boats)
}

spec fn is_same_but_for_key(one: Boat, other: Boat) -> Bool {
  (:playing(ours), :playing(theirs)) = (one.activity, other.activity) else return one == other
  one.mark == other.mark
    and one.repeats == other.repeats
    and ours.phrase == theirs.phrase
    and ours.step == theirs.step
}

spec fn are_twins(boats: [Boat], others: [Boat]) -> Bool {
  boats.size == others.size
    and every i in 0..boats.size { is_same_but_for_key(boats[i], others[i]) }
}

// The race once this many boats have had their turn in the first half of a pulse.
spec fn after_moving(race: Race, count: Size) -> Race {
  require count <= fleet_size

  if count == 0 { race } else { with_move(after_moving(race, count - 1), count - 1) }
}

spec fn after_admitting(race: Race, count: Size) -> Race {
  require count <= fleet_size

  if count == 0 { race } else { with_admission(after_admitting(race, count - 1), count - 1) }
}

spec fn with_move(race: Race, i: Size) -> Race {
  require i < fleet_size

  // A proof can't follow a call that may panic, as `move` does if a count has no room to grow.
  boat = race.boats[i]
  is_counting = boat.activity is :playing(it) and it.is_on_last_step()
  if is_counting and Size.of(boat.repeats + 1) is none { return race }
  var moved = race
  moved.move(i)
  moved
}

spec fn with_admission(race: Race, i: Size) -> Race {
  require i < fleet_size

  var admitted = race
  admitted.admit(i)
  admitted
}

proof fn moves_agree(race: Race, twin: Race, count: Size) {
  require count <= fleet_size and differ_only_in_key(race, twin)

  claim differ_only_in_key(after_moving(race, count), after_moving(twin, count))

  if count == 0 { return }
  moves_agree(race, twin, count - 1)
  one_move_agrees(after_moving(race, count - 1), after_moving(twin, count - 1), count - 1)
}

proof fn admissions_agree(race: Race, twin: Race, count: Size) {
  require count <= fleet_size and differ_only_in_key(race, twin)

  claim differ_only_in_key(after_admitting(race, count), after_admitting(twin, count))

  if count == 0 { return }
  admissions_agree(race, twin, count - 1)
  one_admission_agrees(
    after_admitting(race, count - 1),
    after_admitting(twin, count - 1),
    count - 1,
  )
}

proof fn one_move_agrees(race: Race, twin: Race, i: Size) {
  require i < fleet_size and differ_only_in_key(race, twin)

  claim differ_only_in_key(with_move(race, i), with_move(twin, i))

  ways_agree(race, twin, i)
  spec (ours, theirs) = (with_move(race, i), with_move(twin, i))
  match race.boats[i].activity {
    :playing(_) => {
      if Size.of(race.boats[i].repeats + 1) is some(repeats) {
        choices_agree(race, twin, i, repeats)
      }

      prove is_same_but_for_key(ours.boats[i], theirs.boats[i])
    }
    :resting => prove ours.boats[i] == theirs.boats[i]
    else => prove ours.boats[i] == theirs.boats[i]
  }
}

proof fn choices_agree(race: Race, twin: Race, i: Size, repeats: Size) {
  require i < fleet_size
    and differ_only_in_key(race, twin)
    and race.boats[i].activity is :playing(_)
  require repeats == race.boats[i].repeats + 1

  claim is_same_but_for_key(race.after_repetition(i), twin.after_repetition(i))

  ways_agree(race, twin, i)
  counts_agree(race.boats, twin.boats, race.boats[i].mark, 0)
  outlooks_agree(race, twin, i, repeats, race.luck_of(i).gust)
}

proof fn outlooks_agree(race: Race, twin: Race, i: Size, repeats: Size, gust: helm.Gust) {
  require i < fleet_size
    and differ_only_in_key(race, twin)
    and race.boats[i].activity is :playing(_)

  claim race.outlook(i, repeats, gust) == twin.outlook(i, repeats, gust)

  counts_agree(race.boats, twin.boats, race.boats[i].mark, 0)
  counts_agree(race.boats, twin.boats, race.boats[i].mark + 1, 0)
  prove race.boats.map(it => it.mark) == twin.boats.map(it => it.mark)
}

proof fn one_admission_agrees(race: Race, twin: Race, i: Size) {
  require i < fleet_size and differ_only_in_key(race, twin)

  claim differ_only_in_key(with_admission(race, i), with_admission(twin, i))

  :waiting(since) = race.boats[i].activity else return
  ways_agree(race, twin, i)
  counts_agree(race.boats, twin.boats, race.boats[i].mark, since)
}

proof fn ways_agree(race: Race, twin: Race, i: Size) {
  require i < fleet_size and differ_only_in_key(race, twin)

  spec mark = race.boats[i].mark
  claim race.is_held(mark) == twin.is_held(mark) and race.luck_of(i) == twin.luck_of(i)
  claim (race.quiet_for(mark) is none) == (twin.quiet_for(mark) is none)

  prove race.boats.any(boat => boat.mark == mark) and twin.boats.any(boat => boat.mark == mark)
}

// Whatever a boat counts before it decides, it gets the same answer in both.
pub proof fn counts_agree(boats: [Boat], others: [Boat], mark: Int, pulse: Int) {
  require are_twins(boats, others)

  claim crowd(boats, mark) == crowd(others, mark)
  claim queue_before(boats, mark, pulse) == queue_before(others, mark, pulse)
  claim boats.count(boat => boat.mark < mark or boat.is_moored())
    == others.count(boat => boat.mark < mark or boat.is_moored())
  claim boats.count(boat => boat.mark == mark and boat.activity is not :moored(_) | :resting)
    == others.count(boat => boat.mark == mark and boat.activity is not :moored(_) | :resting)
}
