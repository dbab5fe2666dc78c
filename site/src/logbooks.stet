// A logbook has the crowds of a whole race: those that have been heard, and then a forecast of the
// rest. Chance comes only from the piece's wind, so the forecast is exact until the next edit.
import ./headway
import ./races { Race }

// How many boats are playing at each buoy.
pub type Crowds = List<Size>

// There's an entry for each pulse.
pub type Logbook { pub readonly entries: List<Crowds> }

pub fn crowds_of(race: Race) -> Crowds {
  var crowds: Crowds = List.filled(race.piece.buoys.size, 0)
  for boat in race.boats {
    if boat.activity is :playing(_) { crowds[race.piece.index_at(boat.mark)] += 1 }
  }

  crowds
}

// The race has to be at its start.
pub fn Logbook.new(race: Race) -> Logbook {
  var logbook = Logbook { entries: [] }
  logbook.forecast(race)
  logbook
}

// Keeps the pulses that the race has been through, and works out the rest afresh.
pub fn Logbook.forecast(edit self, race: Race) {
  require race.pulse <= @entries.size

  claim terminates

  @entries.truncate(race.pulse)
  var future = copy race
  while not future.is_over() {
    decreases headway.most_pulses_left(future.boats)

    future.advance()
    @entries.push(crowds_of(future))
  }
}

// Cuts the race into equal stretches, and gives a buoy's average crowd in each.
pub fn Logbook.averages(self, buoy: Size, stretches: Size) -> List<F64> {
  require stretches <= @entries.size

  List.filled_by(stretches, i => {
    stretch = @entries[i * @entries.size / stretches..(i + 1) * @entries.size / stretches]
    F64(stretch.sum(crowds => crowds[buoy])) / F64(stretch.size)
  })
}
