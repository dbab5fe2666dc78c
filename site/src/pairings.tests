import ./helpers { Sketch, course }
import ./pieces { Buoy }

fn five_buoys() -> Piece { course(["C4 .", "D4 .", "E4 .", "G4 .", "B4 ."], limit: 1) }

fn names(piece: Piece) -> Text {
  find(piece)
    .map(it => piece.buoys[it.first].flag.letter + piece.buoys[it.second].flag.letter)
    .join(" ")
}

test "phrases meet if they're within the lead" {
  expect names(five_buoys()) == "AB BC CD DE"
  expect names(Piece { ..five_buoys(), lead: 2 }) == "AB AC BC BD CD CE DE"
}

test "the last phrase meets the first only if there's a second lap" {
  expect names(Piece { ..five_buoys(), laps: 2 }) == "AB AE BC CD DE"
}

test "a phrase meets itself only if two boats may play it" {
  expect names(course(["C4 .", "D4 ."], limit: 2)) == "AA AB BB"
}

test "a phrase that's heard alone meets only itself, and parts those on either side" {
  var piece = Piece { ..five_buoys(), lead: 2, laps: 2 }
  piece.buoys[1] = Buoy { ..piece.buoys[1], limit: 2, is_heard_alone: true }
  expect names(piece) == "AD AE BB CD CE DE"
  piece.buoys[4].is_heard_alone = true
  expect names(piece) == "BB CD"
}

test "two phrases that meet both ways round are paired twice, if the key changes between laps" {
  piece = Piece { ..course(["C4 .", "D4 ."], limit: 1), laps: 2, key_change: 3 }
  expect find(piece).map(it => (it.shift, it.friction.verdict())) == [(0, :sweet), (3, :harsh)]
  expect names(Piece { ..piece, key_change: 0 }) == "AB"
    and names(Piece { ..piece, laps: 1 }) == "AB"
}

test "two phrases are paired just if the lead can cover them with no buoy heard alone" (
  sketch: Sketch,
) {
  piece = sketch.piece()
  count = piece.buoys.size
  var expected = Set<(Int, Int, Int)>()
  for behind in 0..count * piece.laps {
    for ahead in behind..min(behind + piece.lead + 1, count * piece.laps) {
      if piece.buoys[ahead % count].is_heard_alone { break }
      (a, b) = (behind % count, ahead % count)
      if a < b { expected.add((a, b, 0)) }
      if a > b { expected.add((b, a, piece.key_change)) }
    }
  }

  found = find(piece).filter(it => it.first != it.second)
  expect found.size == expected.size
    and found.all(it => expected.has((it.first, it.second, it.shift)))
}

test "every clash that's heard in a race was marked beforehand" (sketch: Sketch) {
  set_time_limit(120s)
  piece = sketch.piece()
  marked = Set.of(
    find(piece).filter(it => it.friction.verdict() != :sweet).map(it => (it.first, it.second))
  )
  sounds = piece.buoys.map(buoy => buoy.phrase.sounding())
  var race = Race(piece)
  while not race.is_over() {
    race.advance()
    heard = race.boats.filter_map(boat => {
      :playing(it) = boat.activity else return none
      index = piece.index_at(boat.mark)
      some((index, (try sounds[index][it.step]) + it.shift))
    })

    for (a, x) in heard {
      expect heard.all(((b, y)) => a > b or not clashes.is_clash(x, y) or marked.has((a, b)))
    }
  }
}
