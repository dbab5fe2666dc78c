import codec
import sha256
import test_tabs { open_tab }
import ./controls { saved_midi }
import ./helpers { course }
import ./presets { Preset }

fn hex(spaced: Str) -> List<u8> {
  codec.from_hex(spaced.replace(" ", "")) else panic("that isn't hex")
}

test "delays are written as in the standard's own examples" {
  (ticks, expected) =
    each((0, "00"), (0x7f, "7f"), (0x80, "81 00"), (0x3fff, "ff 7f"), (0x4000, "81 80 00"))
  var events = List<u8>()
  put_delay(edit events, ticks)
  expect events == hex(expected)
}

expect Crew.all.map(crew => Int(Track(crew).channel)) == [0, 1, 2, 3, 4, 5, 6, 7, 8, 10, 11, 12]

test "the file that's saved has the piece's tempo and notes" with test_tabs {
  tab = open_tab("/")
  tab.type("Notes", "d - . e")
  tab.type("Tempo", "120")
  file = saved_midi(tab)
  expect file.starts_with(concat([
    "MThd",
    hex("00000006 0001 000d 0060"),
    "MTrk",
    hex("0000000b 00ff5103 07a120 00ff2f00"),
  ]))

  // Tern comes in after two pulses, with D for two pulses, a rest, and E for one.
  expect file.contains(concat(["Tern", hex("00c00c 60903e50 60803e00 30904050 30804000")]))

  // Petrel comes in after seven pulses, an octave down.
  expect file.contains(concat(["Petrel", hex("00c12e 8250913250")]))
}

fn fingerprint(file: [u8]) -> Text { codec.hex(sha256.sha256(file)[..8]) }

// These were taken before a buoy could be heard alone, or have a most repetitions.
test "the first four presets play note for note as they always have" {
  expect [Preset.harbor, :fog, :squall, :blank].map(preset => fingerprint(write(preset.piece())))
    == ["a857114883456554", "76e1002d8bbaf86b", "dbd40513c786b273", "68f15d54ef16f5bf"]
}

test "an old link saves the file that it always has" with test_tabs {
  tab = open_tab("/#a.6.A_______~b.6.B_______~1.116.5.1.1")
  expect fingerprint(saved_midi(tab)) == "d7a04dc58d49da91"
}

// This and the next were taken before there was a key change.
test "an old link for three laps saves the file that it always has" with test_tabs {
  tab = open_tab("/#a.6.A-~b.6.H-~1.116.5.3.1")
  expect fingerprint(saved_midi(tab)) == "cf92926b1bd26027"
}

test "The Narrows saves the file that it always has, unless a second lap changes key" {
  narrows = Preset.narrows.piece()
  expect fingerprint(write(Piece { ..narrows, key_change: each(0, 3) })) == "84737bb7045cefef"
  expect fingerprint(write(Piece { ..narrows, laps: 2 })) == "77c685acc4218d11"
}

// The keys that a boat strikes, in the order of their first notes.
fn keys_saved(piece: Piece, crew: Crew) -> List<u8> {
  track = record(piece)[Int(crew)]
  var keys = List<u8>()
  for at in 0..track.events.size - 2 {
    (status, key) = (track.events[at], track.events[at + 1])
    is_note = status == (note_on | track.channel) and track.events[at + 2] == velocity
    if is_note and not keys.has(key) { keys.push(key) }
  }

  keys
}

test "the highest and the lowest notes of a third lap are saved, and not folded back" {
  piece = Piece { ..course(["C4 C6", ". ."]), laps: 3 }
  expect keys_saved(Piece { ..piece, key_change: 7 }, :dunlin) == [72, 96, 79, 103, 86, 110]
  expect keys_saved(Piece { ..piece, key_change: -7 }, :gannet) == [36, 60, 29, 53, 22, 46]
}
