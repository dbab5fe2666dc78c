import ./helpers { Sketch, course }

fn five_buoys() -> Piece { course(["C4 .", "D4 .", "E4 .", "G4 .", "B4 ."], limit: 1) }

fn names(piece: Piece) -> Text {
  find(piece)
    .map(it => piece.buoys[it.first].flag.letter + piece.buoys[it.second].flag.letter)
    .join(" ")
}

test "phrases meet if they're within the lead" {
  expect names(five_buoys()) == "AB BC CD DE"
  expect names(Piece { ..five_buoys(), lead: 2 }) == "AB AC BC BD CD CE DE"
}

test "the last phrase meets the first only if there's a second lap" {
  expect names(Piece { ..five_buoys(), laps: 2 }) == "AB AE BC CD DE"
}

test "a phrase meets itself only if two boats may play it" {
  expect names(course(["C4 .", "D4 ."], limit: 2)) == "AA AB BB"
}

test "every clash that's heard in a race was marked beforehand" (sketch: Sketch) {
  set_time_limit(120s)
  piece = sketch.piece()
  marked = Set.of(
    find(piece).filter(it => it.friction.verdict() != :sweet).map(it => (it.first, it.second))
  )
  sounds = piece.buoys.map(buoy => buoy.phrase.sounding())
  var race = Race(piece)
  while not race.is_over() {
    race.advance()
    heard = race.boats.filter_map(boat => {
      :playing(it) = boat.activity else return none
      index = piece.index_at(boat.mark)
      some((index, try sounds[index][it.step]))
    })

    for (a, x) in heard {
      expect heard.all(((b, y)) => a > b or not clashes.is_clash(x, y) or marked.has((a, b)))
    }
  }
}
