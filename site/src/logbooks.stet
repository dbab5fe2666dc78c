// A logbook has the crowds of a whole race: those that have been heard, and then a forecast of the
// rest. Chance comes only from the piece's wind, so the forecast is exact until the next edit.
import ./headway
import ./races { Race }

// A count of boats for each buoy.
pub type Crowds = List<Size>

// Totals for the race so far, so that any stretch can be averaged from its two ends. `played` adds
// up each pulse's crowds, and `legs` is how many times any boat has sailed on.
pub data Entry { played: Crowds, legs: Int }

// There's an entry for each pulse that has been worked out, and `future` is the race after the
// last.
pub type Logbook { pub readonly entries: List<Entry>, future: Race }

// A point in a race that can be found again in an edited one, whose pulses are no longer the same.
pub data Place { legs: Int, pulses_since: Int }

fn entry_of(race: Race, earlier: [Entry]) -> Entry {
  var played: Crowds = earlier.last()?.played else List.filled(race.piece.buoys.size, 0)
  for boat in race.boats {
    if boat.activity is :playing(_) { played[race.piece.index_at(boat.mark)] += 1 }
  }

  Entry { played, legs: race.boats.sum(boat => boat.mark) }
}

// The race has to be at its start.
pub fn Logbook.new(race: Race) -> Logbook {
  var logbook = Logbook { entries: [], future: race }
  logbook.complete()
  logbook
}

pub fn Logbook.is_complete(self) -> Bool { @future.is_over() }

// Takes up a race that has just been edited. It keeps the pulses that the race has been through,
// and leaves the rest to be worked out afresh.
pub fn Logbook.revise(edit self, race: Race) {
  // The race may have got ahead of the forecast since the last edit.
  @forecast(max(0, race.pulse - @entries.size))
  @entries.truncate(race.pulse)
  @future = race
}

// Works out this many more pulses, or as many as are left.
pub fn Logbook.forecast(edit self, pulses: Size) {
  claim terminates

  for _ in 0..pulses {
    if @is_complete() { return }
    @add_pulse()
  }
}

// Works out all the rest, which can take too long to do between two pulses.
pub fn Logbook.complete(edit self) {
  claim terminates

  while not @is_complete() {
    decreases headway.most_pulses_left(@future.boats)

    @add_pulse()
  }
}

fn Logbook.add_pulse(edit self) {
  @future.advance()
  @entries.push(entry_of(@future, @entries))
}

// If this race leaves the place sooner, that's its last pulse there. If it passes the place without
// stopping, that's its first pulse beyond.
pub fn Logbook.pulse_at(self, place: Place) -> Int {
  first = @first_pulse_with(place.legs)
  last = @first_pulse_with(place.legs + 1) - 1
  max(first, min(first + place.pulses_since, last))
}

pub fn Logbook.first_pulse_with(self, legs: Int) -> Int {
  if legs == 0 { 0 } else { @entries.partition_point(it => it.legs < legs) + 1 }
}

// Cuts the race into equal stretches, and gives a buoy's average crowd in each.
pub fn Logbook.averages(self, buoy: Size, stretches: Size) -> List<F64> {
  require stretches <= @entries.size

  List.filled_by(stretches, i => {
    (start, end) = (i * @entries.size / stretches, (i + 1) * @entries.size / stretches)
    F64(@played_by(end, buoy) - @played_by(start, buoy)) / F64(end - start)
  })
}

fn Logbook.played_by(self, pulse: Size, buoy: Size) -> Size {
  if pulse == 0 { 0 } else { @entries[pulse - 1].played[buoy] }
}
