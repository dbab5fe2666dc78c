import ./helpers { Sketch }
import ./pieces { CrowdLimit, Patience, Repetitions, Wind }
import ./presets { Preset }
import ./streams { Stream }

// How many boats are playing at each buoy.
fn crowds_of(race: Race) -> List<F64> {
  List.filled_by(race.piece.buoys.size, buoy => F64(race.boats.count(boat => {
    boat.activity is :playing(_) and boat.mark % race.piece.buoys.size == buoy
  })))
}

// The same for each pulse, as the logbook has it.
fn crowds_in(logbook: Logbook) -> List<List<F64>> {
  pulses = logbook.entries.size
  bands = List.filled_by(logbook.entries[0].played.size, buoy => logbook.averages(buoy, pulses))
  List.filled_by(pulses, pulse => bands.map(band => band[pulse]))
}

test "the logbook is what's heard, even with an edit partway" {
  var piece = Preset.all[each(0..Preset.all.size)].piece()
  var race = Race(piece)
  var logbook = Logbook(race)
  var heard = List<List<F64>>(), legs = List<Int>()
  while not race.is_over() {
    race.advance()
    heard.push(crowds_of(race))
    legs.push(race.boats.sum(boat => boat.mark))
    if race.pulse == 70 {
      piece.buoys[1].limit = 1
      expect race.amend(piece)
      logbook.revise(race)
      logbook.complete()
    }
  }

  expect crowds_in(logbook) == heard and logbook.entries.map(it => it.legs) == legs
}

type Few = Int where 0 <= it <= 60

type Event =
  | sail(Few)
  | forecast(Few)
  | set_limit(CrowdLimit)
  | set_heard_alone(Bool)
  | set_most_repetitions(Repetitions?)
  | set_patience(Patience)
  | set_wind(Wind)

type Events = List<Event> where it.size <= 30

test "however edits, pulses and forecasting take turns, the logbook is what's heard" (
  sketch: Sketch,
  events: Events,
) {
  set_time_limit(120s)
  var piece = sketch.piece()
  piece.laps = 1
  var race = Race(piece)
  var logbook = Logbook(race)
  var heard = List<List<F64>>()
  for event in events {
    (last, first) = (piece.index_at(race.last_mark()), piece.index_at(race.leading_mark()))
    match event {
      :sail(pulses) => sail(edit race, pulses, edit heard)
      :forecast(pulses) => logbook.forecast(pulses)
      :set_limit(limit) => piece.buoys[last].limit = limit
      :set_heard_alone(is_on) => piece.buoys[last].is_heard_alone = is_on
      :set_most_repetitions(most) => piece.buoys[first].most_repetitions = most
      :set_patience(patience) => piece.patience = patience
      :set_wind(wind) => piece.wind = wind
    }

    if piece != race.piece and not race.is_over() {
      expect race.amend(piece)
      logbook.revise(race)
    }
  }

  logbook.complete()
  while not race.is_over() { sail(edit race, 1, edit heard) }
  expect crowds_in(logbook) == heard
}

fn sail(edit race: Race, pulses: Size, edit heard: List<List<F64>>) {
  for _ in 0..pulses {
    if race.is_over() { return }
    race.advance()
    heard.push(crowds_of(race))
  }
}

fn logbook_of(entries: List<Entry>) -> Logbook {
  Logbook { entries, future: Race(Preset.blank.piece()) }
}

test "each stretch is averaged over its own pulses" {
  totals: List<Crowds> = [[1, 0], [3, 0], [6, 1], [6, 2], [6, 6]]
  logbook = logbook_of(totals.map(played => Entry { played, legs: 0 }))
  expect logbook.averages(0, 2) == [1.5, 1.0]
  expect logbook.averages(1, 2) == [0.0, 2.0]
}

test "a wide buoy gathers a pileup, and a narrow one thins the whole fleet" {
  entries = crowds_in(Logbook(Race(Preset.harbor.piece())))
  expect entries.any(crowds => crowds[2] >= 10.0)
  expect entries.count(crowds => crowds[3] == 1.0 and crowds.sum() <= 5.0) >= 16
}

test "with no edit, a place is found again on just the same pulse" {
  logbook = Logbook(Race(Preset.all[each(0..Preset.all.size)].piece()))
  stream = Stream(logbook)
  for pulse in 0..=logbook.entries.size { expect logbook.pulse_at(stream.place_at(pulse)) == pulse }
}

test "a place is found in a race that's quicker, or that passes it in one pulse" {
  legs: List<Int> = [0, 1, 1, 3, 3, 4]
  logbook = logbook_of(legs.map(it => Entry { played: [], legs: it }))
  expect logbook.pulse_at(Place { legs: 1, pulses_since: 0 }) == 2
  expect logbook.pulse_at(Place { legs: 1, pulses_since: 9 }) == 3
  expect logbook.pulse_at(Place { legs: 2, pulses_since: 9 }) == 4
}

test "a pulse past the end is at the finish" {
  logbook = Logbook(Race(Preset.fog.piece()))
  expect logbook.pulse_at(Stream(logbook).place_at(logbook.entries.size + each(1, 500)))
    == logbook.entries.size
}
