import ./presets { Preset }

test "the logbook is what's heard, even with an edit partway" {
  var piece = Preset.all[each(0..4)].piece()
  var race = Race(piece)
  var logbook = Logbook(race)
  var heard = List<Crowds>()
  while not race.is_over() {
    race.advance()
    heard.push(crowds_of(race))
    if race.pulse == 70 {
      piece.buoys[1].limit = 1
      expect race.amend(piece)
      logbook.forecast(race)
    }
  }

  expect logbook.entries == heard
}

test "each stretch is averaged over its own pulses" {
  logbook = Logbook { entries: [[1, 0], [2, 0], [3, 1], [0, 1], [0, 4]] }
  expect logbook.averages(0, 2) == [1.5, 1.0]
  expect logbook.averages(1, 2) == [0.0, 2.0]
}

test "a wide buoy gathers a pileup, and a narrow one thins the whole fleet" {
  entries = Logbook(Race(Preset.harbor.piece())).entries
  expect entries.any(crowds => crowds[2] >= 10)
  expect entries.count(crowds => crowds[3] == 1 and crowds.sum() <= 5) >= 16
}
