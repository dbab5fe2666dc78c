import ./helpers { Sketch }
import ./pieces { KeyChange, Piece, fleet_size }

// The twin never has a key change, and the test keeps its own note of each boat's key.
test "a key change moves only pitches, by each boat's own lap as it begins a repetition" (
  sketch: Sketch,
  key_changes: [KeyChange; 3],
) {
  set_time_limit(120s)
  plain = Piece { ..sketch.piece(), key_change: 0 }
  var race = Race(plain), twin = Race(plain)
  var shifts = List.filled(fleet_size, 0)
  while not twin.is_over() {
    key_change = key_changes[race.pulse / 23 % key_changes.size]
    if key_change != race.piece.key_change { expect race.amend(Piece { ..plain, key_change }) }
    race.advance()
    twin.advance()
    for i, boat in twin.boats {
      if boat.activity is :playing(it) and it.step == 0 {
        shifts[i] = [0, key_change, 2 * key_change][boat.mark / plain.buoys.size]
      }
    }

    expect struck(race) == struck(twin).map(it => Tone { ..it, key: it.key + shifts[Int(it.crew)] })
  }

  expect race.is_over()
}
