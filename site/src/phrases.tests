import sim
import ./notation { parse }

test "holds lengthen a note, and are silent after a rest or at the start" {
  phrase = parse("- C4 - - . - E4")
  expect phrase.notes()
    == [Note { pitch: 60, start: 1, length: 3 }, Note { pitch: 64, start: 6, length: 1 }]
  expect phrase.sounding() == [none, 60, 60, 60, none, none, 64]
}

test "a note cuts short the one that it lands in, and inherits none of its holds" {
  var phrase = parse("C4 - - - - E4")
  phrase.write(Note { pitch: 67, start: 2, length: 2 })
  expect phrase == parse("C4 - G4 - . E4")
}

test "erasing a note takes its holds too" {
  var phrase = parse("C4 D4 - E4")
  phrase.erase(1)
  expect phrase == parse("C4 . . E4")
}

test "resizing cuts the end off, or adds rests" {
  expect parse("C4 D4 - E4").resized(2) == parse("C4 D4")
  expect parse("C4 -").resized(4) == parse("C4 - . .")
}

test "a note that's written is there, exactly" (before: Phrase, pitch: Pitch) {
  start = Sim.below(before.length())
  note = Note { pitch, start, length: 1 + Sim.below(before.length() - start) }
  var after = copy before
  after.write(note)
  expect after.notes().has(note) and after.length() == before.length()
  expect after.sounding()[..start] == before.sounding()[..start]
}
