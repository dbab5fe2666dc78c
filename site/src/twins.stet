// Two fleets that differ only in the keys that they're playing in. None of this runs.
import ./boats { Boat, crowd, queue_before }

pub spec fn is_same_but_for_key(one: Boat, other: Boat) -> Bool {
  (:playing(ours), :playing(theirs)) = (one.activity, other.activity) else return one == other
  one.mark == other.mark
    and one.repeats == other.repeats
    and ours.phrase == theirs.phrase
    and ours.step == theirs.step
}

pub spec fn are_twins(boats: [Boat], others: [Boat]) -> Bool {
  boats.size == others.size
    and every i in 0..boats.size { is_same_but_for_key(boats[i], others[i]) }
}

// Whatever a boat counts before it decides, it gets the same answer in both.
pub proof fn counts_agree(boats: [Boat], others: [Boat], mark: Int, pulse: Int) {
  require are_twins(boats, others)

  claim crowd(boats, mark) == crowd(others, mark)
  claim queue_before(boats, mark, pulse) == queue_before(others, mark, pulse)
  claim boats.count(boat => boat.mark < mark or boat.is_moored())
    == others.count(boat => boat.mark < mark or boat.is_moored())
  claim boats.count(boat => boat.mark == mark and boat.activity is not :moored(_) | :resting)
    == others.count(boat => boat.mark == mark and boat.activity is not :moored(_) | :resting)
}
