import ./presets { Preset }

test "the logbook is what's heard, even with an edit partway" {
  var piece = Preset.all[each(0..4)].piece()
  var race = Race(piece)
  var logbook = Logbook(race)
  var heard = List<Entry>()
  while not race.is_over() {
    race.advance()
    heard.push(entry_of(race))
    if race.pulse == 70 {
      piece.buoys[1].limit = 1
      expect race.amend(piece)
      logbook.forecast(race)
    }
  }

  expect logbook.entries == heard
}

test "each stretch is averaged over its own pulses" {
  heard: List<Crowds> = [[1, 0], [2, 0], [3, 1], [0, 1], [0, 4]]
  logbook = Logbook { entries: heard.map(crowds => Entry { crowds, legs: 0 }) }
  expect logbook.averages(0, 2) == [1.5, 1.0]
  expect logbook.averages(1, 2) == [0.0, 2.0]
}

test "a wide buoy gathers a pileup, and a narrow one thins the whole fleet" {
  entries = Logbook(Race(Preset.harbor.piece())).entries.map(it => it.crowds)
  expect entries.any(crowds => crowds[2] >= 10)
  expect entries.count(crowds => crowds[3] == 1 and crowds.sum() <= 5) >= 16
}

test "with no edit, a place is found again on just the same pulse" {
  logbook = Logbook(Race(Preset.all[each(0..4)].piece()))
  for pulse in 0..=logbook.entries.size {
    expect logbook.pulse_at(logbook.place_at(pulse)) == pulse
  }
}

test "a place is found in a race that's quicker, or that passes it in one pulse" {
  legs: List<Int> = [0, 1, 1, 3, 3, 4]
  logbook = Logbook { entries: legs.map(it => Entry { crowds: [], legs: it }) }
  expect logbook.pulse_at(Place { legs: 1, pulses_since: 0 }) == 2
  expect logbook.pulse_at(Place { legs: 1, pulses_since: 9 }) == 3
  expect logbook.pulse_at(Place { legs: 2, pulses_since: 9 }) == 4
}

test "a pulse past the end is at the finish" {
  logbook = Logbook(Race(Preset.fog.piece()))
  expect logbook.pulse_at(logbook.place_at(logbook.entries.size + each(1, 500)))
    == logbook.entries.size
}
