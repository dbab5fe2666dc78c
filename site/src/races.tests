import ./helpers { Sketch, course }
import ./notation
import ./phrases { Phrase }
import ./pieces { CrowdLimit, Flag, Laps, Lead, Patience, Wind }

fn three_buoys(limit: Int = 12) -> Piece {
  Piece { ..course(["C4 D4 E4", "G4 - A4 . .", "C5 ."], limit: limit), lead: 2 }
}

fn Race.advance_until(edit self, is_there: fn(Race) -> Bool) {
  while not is_there(self) {
    expect not @is_over()
    @advance()
  }
}

test "on any course, every boat plays every phrase in order, and gets home" (sketch: Sketch) {
  set_time_limit(120s)
  piece = sketch.piece()
  var race = Race(piece)
  var next_marks = List.filled(fleet_size, 0)
  while not race.is_over() {
    race.advance()
    expect race.pulse < 100_000
    for i, boat in race.boats {
      if boat.activity is not :playing(_) { continue }
      expect crowd(race.boats, boat.mark) <= piece.buoy_at(boat.mark).limit
      if boat.mark == next_marks[i] { next_marks[i] += 1 }
      expect boat.mark == next_marks[i] - 1
    }
  }

  expect next_marks.all(mark => mark == piece.buoys.size * piece.laps)
}

type Change =
  | limit(Flag, CrowdLimit)
  | phrase(Flag, Phrase)
  | lead(Lead)
  | laps(Laps)
  | patience(Patience)
  | wind(Wind)

fn Change.applied_to(self, take piece: Piece) -> Piece {
  count = piece.buoys.size
  match self {
    :limit(flag, limit) => piece.buoys[Int(flag) % count].limit = limit
    :phrase(flag, phrase) => piece.buoys[Int(flag) % count].phrase = phrase
    :lead(lead) => piece.lead = min(lead, count - 1)
    :laps(laps) => piece.laps = laps
    :patience(patience) => piece.patience = patience
    :wind(wind) => piece.wind = wind
  }

  piece
}

// How many pulses there are from one edit to the next.
type Gap = Int where 1 <= it <= 40

test "every boat gets round even if the edits never stop" (
  sketch: Sketch,
  changes: [Change; 6],
  gap: Gap,
) {
  set_time_limit(120s)
  var race = Race(sketch.piece())
  var next_marks = List.filled(fleet_size, 0)
  while not race.is_over() {
    if race.pulse % gap == 0 {
      _ = race.amend(changes[race.pulse / gap % changes.size].applied_to(race.piece))
    }

    race.advance()
    expect race.pulse < 100_000
    for i, boat in race.boats {
      if boat.activity is not :playing(_) { continue }
      if boat.mark == next_marks[i] { next_marks[i] += 1 }
      expect boat.mark == next_marks[i] - 1
    }
  }

  expect next_marks.all(mark => mark == race.piece.buoys.size * race.piece.laps)
}

test "the fleet uses all of the lead that it's given" {
  lead = each(1, 2)
  var race = Race(Piece { ..three_buoys(limit: 2), lead, laps: 2 })
  race.advance_until(it => it.leading_mark() - it.last_mark() == lead)
}

test "a boat's outlook has the fleet's patience, the crowd around it and how far behind it is" {
  var piece = Piece { ..course(["C4 .", "D4 .", "E4 .", "G4 ."], limit: 2), lead: 3, patience: 7 }
  piece.buoys[2].limit = each(3, 4)
  marks = [3, 3, 2, 2, 2, 1, 1, 1, 1, 0, 0, 0]
  race = Race { piece, boats: marks.map(mark => Boat { mark, activity: :sailing(1) }), pulse: 99 }
  expect race.outlook(5, 6, -9) == helm.Outlook {
    repeats: 6,
    patience: 7,
    temper: 150,
    room: -2,
    followers: 3,
    is_next_full: piece.buoys[2].limit == 3,
    behind: 2,
    gust: -9,
  }
}

test "a solo passes from boat to boat in the order they came, without a gap" {
  var race = Race(Piece { ..course(["C4 D4 E4 G4 A4 G4 E4 D4", "C5 ."], limit: 1), patience: 1 })
  race.advance_until(it => crowd(it.boats, 0) == 1)
  var soloists = List<Int>()
  while race.last_mark() == 0 {
    soloist = race.boats.find_where(boat => boat.is_playing_at(0)) else panic("there's a gap")
    if soloists.last() != soloist { soloists.push(soloist) }
    race.advance()
  }

  expect soloists == [0, 1, 2, 3, 4, 5, 6, 7, 8, 9, 10, 11]
}

test "a boat finishes the old phrase before it takes up an edited one" {
  var race = Race(three_buoys())
  race.advance_until(it => crowd(it.boats, 0) == 1)
  var edited = three_buoys()
  edited.buoys[0].phrase = notation.parse("A4 .")
  expect race.amend(edited)
  for _ in 0..2 { race.advance() }
  expect race.boats[0].activity
    == :playing(Repetition { phrase: notation.parse("C4 D4 E4"), step: 2 })
  race.advance()
  expect race.boats[0].activity == :playing(Repetition { phrase: notation.parse("A4 ."), step: 0 })
}

test "a lowered limit thins the crowd within one repetition" {
  var piece = Piece { ..three_buoys(), patience: 8 }
  var race = Race(piece)
  race.advance_until(it => crowd(it.boats, 1) >= 6)
  piece.buoys[1].limit = 2
  expect race.amend(piece)
  for _ in 0..5 { race.advance() }
  expect crowd(race.boats, 1) == 2
}

test "a race refuses a lead that it's already past, and takes one that it isn't" {
  piece = three_buoys(limit: 2)
  var race = Race(piece)
  race.advance_until(it => it.leading_mark() == 1)
  expect race.amend(Piece { ..piece, lead: 1 })
  expect race.amend(piece)
  race.advance_until(it => it.leading_mark() - it.last_mark() == 2)
  expect not race.amend(Piece { ..piece, lead: 1 })
}

test "the finish can move only while it's ahead of every boat, and the buoys not at all" {
  piece = Piece { ..three_buoys(), laps: 2 }
  var race = Race(three_buoys())
  race.advance_until(it => it.leading_mark() == 2)
  expect not race.amend(Piece { ..piece, buoys: piece.buoys.reversed() })
  expect race.amend(piece)
  race.advance_until(it => it.leading_mark() == 3)
  expect not race.amend(three_buoys())
  race.advance_until(it => it.leading_mark() == 6)
  expect not race.amend(Piece { ..piece, laps: 3 })
}
