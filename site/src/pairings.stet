// Which phrases could be heard together, and how they'd sound.
import ./boats { crowd }
import ./clashes { Blame, Friction, Side }
import ./phrases { Phrase }
import ./pieces { Piece, fleet_size }
import ./races { Race }
import ./racing_rules { is_intruding }

// Two buoys, by their places on the course. They're the same one for a phrase against itself.
// `shift` is how many semitones the first is moved against the second. That's the key change if
// they meet across the start, where the first is a lap ahead.
pub data Pairing { first: Size, second: Size, shift: Int, friction: Friction }

pub fn Pairing.has(self, index: Size) -> Bool { @first == index or @second == index }

pub fn Pairing.is_harsh(self) -> Bool { @friction.verdict() is :harsh }

pub fn Pairing.partner_of(self, index: Size) -> Size {
  if @first == index { @second } else { @first }
}

// What's to blame in the phrase at this index. `tunes` has every buoy's phrase, in order.
pub fn Pairing.blame_at(self, index: Size, tunes: [Phrase]) -> Blame {
  if @friction.verdict() is :sweet { return Blame {} }
  side: Side = if @first == index { :a } else { :b }
  Blame.between(tunes[@first], tunes[@second], shift: @shift, side: side)
}

// Whether one boat could be playing at each of these buoys on the same pulse, with the key at `a`
// this many semitones above the key at `b`.
pub fn can_meet(piece: Piece, a: Size, b: Size, shift: Int) -> Bool {
  require a < piece.buoys.size and b < piece.buoys.size

  if a == b { return shift == 0 and piece.buoys[a].limit > 1 }
  (first, second) = (min(a, b), max(a, b))
  shift_across = if a < b { piece.key_change } else { -piece.key_change }

  // The end of the course only meets its start if there's another lap.
  (shift == 0 and can_span(piece, first, second))
    or (shift == shift_across
      and piece.laps > 1
      and can_span(piece, second, first + piece.buoys.size))
}

// Whether boats could be playing at both of these marks at once.
fn can_span(piece: Piece, behind: Size, ahead: Size) -> Bool {
  claim result
    == (ahead - behind <= piece.lead
      and every mark in behind..=ahead { not piece.buoy_at(mark).is_heard_alone })

  if ahead - behind > piece.lead { return false }
  for mark in behind..=ahead {
    if piece.buoy_at(mark).is_heard_alone { return false }
  }

  true
}

// Wherever two boats of any race are, the check has counted on their buoys meeting, in the keys
// of their two laps.
pub proof fn no_meeting_is_missed(race: Race, one: Size, other: Size) {
  require one < fleet_size and other < fleet_size
  require race.boats[one].activity is :playing(_) and race.boats[other].activity is :playing(_)

  spec a = race.piece.index_at(race.boats[one].mark)
  spec b = race.piece.index_at(race.boats[other].mark)
  spec shift =
    race.piece.shift_at(race.boats[one].mark) - race.piece.shift_at(race.boats[other].mark)

  // That's unless an edit has left one of them finishing a repetition where it should keep quiet.
  spec is_leftover = is_intruding(race.boats[one], race.boats, race.piece)
    or is_intruding(race.boats[other], race.boats, race.piece)
  claim a == b or is_leftover or can_meet(race.piece, a, b, shift)

  // It goes for a phrase against itself too. The one exception is a limit that has just been
  // lowered, while the boats that were there finish their repetitions.
  spec is_over_limit = crowd(race.boats, race.boats[one].mark) > race.piece.buoys[a].limit
  claim if a == b and one != other and not is_over_limit { can_meet(race.piece, a, b, shift) }

  // Boats at one buoy are on the same lap, so a mark's crowd is all of its buoy's crowd.
  claim if a == b { race.boats[one].mark == race.boats[other].mark }

  if a != b and not is_leftover {
    spec behind = min(race.boats[one].mark, race.boats[other].mark)
    spec ahead = max(race.boats[one].mark, race.boats[other].mark)
    every_lap_is_alike(race.piece, behind, ahead)
  }
}

proof fn every_lap_is_alike(piece: Piece, behind: Size, ahead: Size) {
  require behind < ahead < piece.finish() and ahead - behind <= piece.lead
  require every mark in behind..=ahead { not piece.buoy_at(mark).is_heard_alone }

  spec shift = piece.shift_at(ahead) - piece.shift_at(behind)
  claim can_meet(piece, piece.index_at(behind), piece.index_at(ahead), -shift)
  claim can_meet(piece, piece.index_at(ahead), piece.index_at(behind), shift)

  spec start = piece.index_at(behind)
  prove every mark in start..=start + ahead - behind {
    piece.index_at(mark) == piece.index_at(behind + mark - start)
  }
}

pub fn find(piece: Piece) -> List<Pairing> {
  claim every it in result {
    it.first <= it.second < piece.buoys.size and can_meet(piece, it.first, it.second, it.shift)
  }

  claim every it in result {
    it.friction == Friction.between(
      piece.buoys[it.first].phrase,
      piece.buoys[it.second].phrase,
      shift: it.shift,
    )
  }

  claim every a in 0..piece.buoys.size { has_row(result, piece, a, piece.buoys.size) }

  var found = List<Pairing>()
  for first in 0..piece.buoys.size {
    for second in first..piece.buoys.size {
      invariant every a in 0..first { has_row(found, piece, a, piece.buoys.size) }

      if can_meet(piece, first, second, 0) { found.push(pair(piece, first, second, 0)) }
      if piece.key_change != 0 and can_meet(piece, first, second, piece.key_change) {
        found.push(pair(piece, first, second, piece.key_change))
      }
    }
  }

  found
}

fn pair(piece: Piece, first: Size, second: Size, shift: Int) -> Pairing {
  friction = Friction.between(piece.buoys[first].phrase, piece.buoys[second].phrase, shift: shift)
  Pairing { first, second, shift, friction }
}

// Whether every buoy from `a` up to `end` that can meet `a` is paired with it, at every shift
// that it can meet it at.
spec fn has_row(found: [Pairing], piece: Piece, a: Size, end: Size) -> Bool {
  require a < piece.buoys.size and end <= piece.buoys.size

  every b in a..end {
    every shift: Int {
      if can_meet(piece, a, b, shift) {
        any it in found { it.first == a and it.second == b and it.shift == shift }
      }
    }
  }
}
