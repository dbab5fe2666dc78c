import ./helpers { Sketch, course, harbor_with_solo }
import ./notation
import ./phrases { Phrase }
import ./pieces { Buoy, CrowdLimit, Flag, KeyChange, Laps, Lead, Patience, Repetitions, Wind }
import ./presets { Preset }

fn three_buoys(limit: Int = 12) -> Piece {
  Piece { ..course(["C4 D4 E4", "G4 - A4 . .", "C5 ."], limit: limit), lead: 2 }
}

fn Race.advance_until(edit self, is_there: fn(Race) -> Bool) {
  while not is_there(self) {
    expect not @is_over()
    @advance()
  }
}

test "on any course, every boat plays every phrase in order, and gets home" (sketch: Sketch) {
  set_time_limit(120s)
  piece = sketch.piece()
  var race = Race(piece)
  var next_marks = List.filled(fleet_size, 0)
  while not race.is_over() {
    race.advance()
    expect race.pulse < 100_000
    for i, boat in race.boats {
      if boat.activity is not :playing(_) { continue }
      expect crowd(race.boats, boat.mark) <= piece.buoy_at(boat.mark).limit
      if boat.mark == next_marks[i] { next_marks[i] += 1 }
      expect boat.mark == next_marks[i] - 1
    }
  }

  expect next_marks.all(mark => mark == piece.buoys.size * piece.laps)
}

type Change =
  | limit(Flag, CrowdLimit)
  | phrase(Flag, Phrase)
  | heard_alone(Flag, Bool)
  | most_repetitions(Flag, Repetitions?)
  | lead(Lead)
  | laps(Laps)
  | key_change(KeyChange)
  | patience(Patience)
  | wind(Wind)

fn Change.applied_to(self, take piece: Piece) -> Piece {
  count = piece.buoys.size
  match self {
    :limit(flag, limit) => piece.buoys[Int(flag) % count].limit = limit
    :phrase(flag, phrase) => piece.buoys[Int(flag) % count].phrase = phrase
    :heard_alone(flag, is_on) => piece.buoys[Int(flag) % count].is_heard_alone = is_on
    :most_repetitions(flag, most) => piece.buoys[Int(flag) % count].most_repetitions = most
    :lead(lead) => piece.lead = min(lead, count - 1)
    :laps(laps) => piece.laps = laps
    :key_change(semitones) => piece.key_change = semitones
    :patience(patience) => piece.patience = patience
    :wind(wind) => piece.wind = wind
  }

  piece
}

// How many pulses there are from one edit to the next.
type Gap = Int where 1 <= it <= 40

test "every boat gets round even if the edits never stop" (
  sketch: Sketch,
  changes: [Change; 6],
  gap: Gap,
) {
  set_time_limit(120s)
  var race = Race(sketch.piece())
  var next_marks = List.filled(fleet_size, 0)
  while not race.is_over() {
    if race.pulse % gap == 0 {
      _ = race.amend(changes[race.pulse / gap % changes.size].applied_to(race.piece))
    }

    race.advance()
    expect race.pulse < 100_000
    for i, boat in race.boats {
      if boat.activity is not :playing(_) { continue }
      if boat.mark == next_marks[i] { next_marks[i] += 1 }
      expect boat.mark == next_marks[i] - 1
    }
  }

  expect next_marks.all(mark => mark == race.piece.buoys.size * race.piece.laps)
}

test "the fleet uses all of the lead that it's given" {
  lead = each(1, 2)
  var race = Race(Piece { ..three_buoys(limit: 2), lead, laps: 2 })
  race.advance_until(it => it.leading_mark() - it.last_mark() == lead)
}

test "a boat's outlook has the fleet's patience, the crowd around it and how far behind it is" {
  var piece = Piece { ..course(["C4 .", "D4 .", "E4 .", "G4 ."], limit: 2), lead: 3, patience: 7 }
  piece.buoys[2].limit = each(3, 4)
  marks = [3, 3, 2, 2, 2, 1, 1, 1, 1, 0, 0, 0]
  race = Race { piece, boats: marks.map(mark => Boat { mark, activity: :sailing(1) }), pulse: 99 }
  expect race.outlook(5, 6, -9) == helm.Outlook {
    repeats: 6,
    patience: 7,
    temper: 150,
    room: -2,
    followers: 3,
    is_next_full: piece.buoys[2].limit == 3,
    behind: 2,
    gust: -9,
  }
}

test "a solo passes from boat to boat in the order they came, without a gap" {
  var race = Race(Piece { ..course(["C4 D4 E4 G4 A4 G4 E4 D4", "C5 ."], limit: 1), patience: 1 })
  race.advance_until(it => crowd(it.boats, 0) == 1)
  var soloists = List<Int>()
  while race.last_mark() == 0 {
    soloist = race.boats.find_where(boat => boat.is_playing_at(0)) else panic("there's a gap")
    if soloists.last() != soloist { soloists.push(soloist) }
    race.advance()
  }

  expect soloists == [0, 1, 2, 3, 4, 5, 6, 7, 8, 9, 10, 11]
}

test "a boat finishes the old phrase before it takes up an edited one" {
  var race = Race(three_buoys())
  race.advance_until(it => crowd(it.boats, 0) == 1)
  var edited = three_buoys()
  edited.buoys[0].phrase = notation.parse("A4 .")
  expect race.amend(edited)
  for _ in 0..2 { race.advance() }
  expect race.boats[0].activity
    == :playing(Repetition { phrase: notation.parse("C4 D4 E4"), shift: 0, step: 2 })
  race.advance()
  expect race.boats[0].activity
    == :playing(Repetition { phrase: notation.parse("A4 ."), shift: 0, step: 0 })
}

test "a lowered limit thins the crowd within one repetition" {
  var piece = Piece { ..three_buoys(), patience: 8 }
  var race = Race(piece)
  race.advance_until(it => crowd(it.boats, 1) >= 6)
  piece.buoys[1].limit = 2
  expect race.amend(piece)
  for _ in 0..5 { race.advance() }
  expect crowd(race.boats, 1) == 2
}

test "a race refuses a lead that it's already past, and takes one that it isn't" {
  piece = three_buoys(limit: 2)
  var race = Race(piece)
  race.advance_until(it => it.leading_mark() == 1)
  expect race.amend(Piece { ..piece, lead: 1 })
  expect race.amend(piece)
  race.advance_until(it => it.leading_mark() - it.last_mark() == 2)
  expect not race.amend(Piece { ..piece, lead: 1 })
}

test "the finish can move only while it's ahead of every boat, and the buoys not at all" {
  piece = Piece { ..three_buoys(), laps: 2 }
  var race = Race(three_buoys())
  race.advance_until(it => it.leading_mark() == 2)
  expect not race.amend(Piece { ..piece, buoys: piece.buoys.reversed() })
  expect race.amend(piece)
  race.advance_until(it => it.leading_mark() == 3)
  expect not race.amend(three_buoys())
  race.advance_until(it => it.leading_mark() == 6)
  expect not race.amend(Piece { ..piece, laps: 3 })
}

fn Race.set_most(edit self, buoy: Size, most: Repetitions?) {
  var piece = @piece
  piece.buoys[buoy].most_repetitions = most
  expect @amend(piece)
}

fn begins_at(boat: Boat, mark: Size) -> Bool {
  boat.mark == mark and boat.activity is :playing(it) and it.step == 0
}

test "with at most four repetitions at F, the leaders rest, and others play in their places" {
  var race = Race(Preset.harbor.piece())
  race.set_most(5, 4)
  var begun = List.filled(fleet_size, 0), entries_past_resting = 0
  while not race.is_over() {
    race.advance()
    resting = race.boats.count(boat => boat.mark == 5 and boat.activity is :resting)
    for i, boat in race.boats {
      if not begins_at(boat, 5) { continue }
      begun[i] += 1
      is_past_limit = resting + crowd(race.boats, 5) > 5
      if begun[i] == 1 and is_past_limit and crowd(race.boats, 3) > 0 { entries_past_resting += 1 }
    }
  }

  expect begun.max() == 4 and begun.min() != 0 and entries_past_resting > 0
}

test "a boat leaves at the number however patient it is, and may leave sooner" {
  (patience, most, expected) = each((8, 2, 2), (1, 16, 3))
  var race = Race(Piece { ..three_buoys(), patience })
  race.set_most(0, most)
  var begun = 0
  while race.boats[0].mark == 0 {
    race.advance()
    if begins_at(race.boats[0], 0) { begun += 1 }
  }

  expect begun == expected and race.boats[0].activity is :sailing(_)
}

fn is_put_out(boat: Boat) -> Bool { boat.activity is :waiting(_) and boat.repeats > 0 }

test "a waiting boat that has reached a lowered number rests, and leaves without playing" {
  var piece = Piece { ..three_buoys(), patience: 8 }
  var race = Race(piece)
  race.advance_until(it => crowd(it.boats, 1) >= 6)
  piece.buoys[1].limit = 1
  expect race.amend(piece)
  race.advance_until(it => it.boats.any(is_put_out))
  i = race.boats.find_where(is_put_out) else panic("one was found")
  race.set_most(1, 1)
  race.advance()
  expect race.boats[i].activity is :resting
  race.set_most(1, each(none, some(16)))
  race.advance()
  expect race.boats[i].mark == 2 and race.boats[i].repeats == 0
}

test "a resting boat doesn't crowd the others" {
  resting = Boat { mark: 1, activity: :resting, repeats: 1 }
  boats = List.filled_by(fleet_size, i => if i < 9 {
    resting
  } else {
    Boat { mark: 1, activity: :sailing(1) }
  })

  expect Race { piece: three_buoys(limit: 5), boats, pulse: 99 }.room_at(1) == 2
}

// The letters of the boats that are playing, on each pulse of a whole race.
fn letters_heard(piece: Piece) -> List<Text> {
  var race = Race(piece), heard = List<Text>()
  while not race.is_over() {
    race.advance()
    playing = race.boats.filter(boat => boat.activity is :playing(_))
    heard.push(playing.map(boat => piece.buoy_at(boat.mark).flag.letter).join(""))
  }

  heard
}

test "a solo that's heard alone follows C at once, lasts 84 pulses, and gives way to two at E" {
  heard = letters_heard(harbor_with_solo())
  start = heard.find_where(it => it.has('D')) else panic("D is never played")
  expect heard[start - 1].has('C') and heard[start..start + 84].all(it => it == "D")
  expect heard[start + 84] == "EE" and heard.count(it => it.has('D')) == 84
}

test "in any wind, eleven boats come in together on the pulse after a solo" (wind: Wind) {
  var piece = Piece { ..course(["C4 D4 E4 F4 G4 A4 B4 C5", "C#4 - - -"]), wind }
  piece.buoys[0] = Buoy { ..piece.buoys[0], limit: 1, is_heard_alone: true, most_repetitions: 1 }
  heard = letters_heard(piece)
  expect heard[2..98].all(it => it == "A") and heard[98] == "B".repeat(11)
}

test "with ten solos all heard alone, one boat plays at a time, lap after lap" {
  var piece = Piece { ..course(List.filled(10, "C4 D4 E4"[..]), limit: 1), lead: 4, laps: 3 }
  for edit buoy in piece.buoys {
    (buoy.is_heard_alone, buoy.most_repetitions) = (true, some(1))
  }

  heard = letters_heard(piece)
  lap = piece.buoys.map(buoy => buoy.flag.letter.repeat(fleet_size * 3)).join("")
  expect heard.all(it => it.size <= 1) and heard.join("") == lap.repeat(3)
}

test "a boat that has to fall quiet finishes its repetition, and keeps its count" {
  var race = Race(Preset.harbor.piece())
  race.advance_until(it => it.pulse == 240)
  before = race.boats[0]
  :playing(it) = before.activity else panic("Tern is playing F, and is held")
  expect race.amend(Change.heard_alone(:d, true).applied_to(race.piece))
  for _ in it.step + 1..it.phrase.length() {
    race.advance()
    expect race.boats[0].is_playing_at(5)
  }

  race.advance()
  expect race.boats[0].activity is :waiting(_) and race.boats[0].repeats == before.repeats + 1
  race.advance_until(now => now.boats[0].activity is not :waiting(_))
  expect race.last_mark() > 3 and race.boats[0].repeats == before.repeats + 1
}

// This goes by what can be heard, and uses none of the race's own counts or questions.
test "through any edits, a phrase is heard alone, and no boat begins more than is allowed" (
  sketch: Sketch,
  changes: [Change; 6],
  gap: Gap,
) {
  set_time_limit(120s)
  var race = Race(sketch.piece()), edited_at = 0
  var begun = Map<(Int, Int), Int>()
  while not race.is_over() {
    if race.pulse % gap == 0 and race.pulse / gap < 30 {
      edited = changes[race.pulse / gap % changes.size].applied_to(race.piece)
      if edited != race.piece and race.amend(edited) { edited_at = race.pulse }
    }

    race.advance()
    var marks = Set<Size>()
    for i, boat in race.boats {
      :playing(it) = boat.activity else continue
      if race.pulse - it.step > edited_at { marks.add(boat.mark) }
      if it.step > 0 { continue }
      begun.get_or_insert((i, boat.mark), 0) += 1
      if race.piece.buoy_at(boat.mark).most_repetitions is some(most) {
        expect begun.get_or_insert((i, boat.mark), 0) <= most
      }
    }

    expect marks.size <= 1 or marks.all(mark => not race.piece.buoy_at(mark).is_heard_alone)
  }
}

test "The Narrows has boats that rest, and boats that keep quiet" {
  var race = Race(Preset.narrows.piece())
  race.advance_until(it => it.boats.any(boat => boat.activity is :resting))
  race.advance_until(it => crowd(it.boats, 3) == 1 and it.boats.count(boat => boat.mark == 4) > 6)
  expect race.boats.count(boat => boat.activity is :playing(_)) == 1
}
