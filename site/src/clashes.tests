import ./notation { parse }
import ./pieces { KeyChange }

fn friction(a: Str, b: Str) -> Friction { Friction.between(parse(a), parse(b)) }

expect is_clash(60, each(61, 66, 71, 73, 78, 83))
expect not is_clash(60, each(60, 62, 63, 64, 65, 67, 68, 69, 70, 72))

test "the worst lineup counts, and not just the one that starts together" {
  expect friction("E4 . G4 .", ". F4 . C4") == Friction { clashes: 1, pulses: 2 }
  expect friction("E4 . G4 .", ". F4 . C4").verdict() == :harsh
}

test "phrases of unlike lengths drift through every lineup" {
  expect friction("E4 . G4 .", "F4 . C4") == Friction { clashes: 1, pulses: 10 }
  expect friction("E4 . G4 .", "F4 . C4").verdict() == :tangy
}

test "a held note clashes for as long as it lasts, and silence never does" {
  expect friction("E4 - - .", "F5 -").percent() == 75
  expect friction("E4 F4", ". .").verdict() == :sweet
}

fn mark(a: Str, b: Str) -> Text {
  "{friction(a, b).verdict().name} {friction(a, b).percent()}%"
}

test mark {
  "C4 . . . . . . .", "C#4 . . . . . . ."         => "harsh 100%"
  "C4 - . . . . . .", "C#4 . . . . . . ."         => "harsh 50%"
  "C4 . . .", "C#4 . . . ."                       => "tangy 12%"
  "C4 D4 E4 G4 . . . .", "C#4 D4 E4 G4 . . . ."   => "harsh 25%"
  "C4 D4 E4 G4 A4 . . .", "C#4 D4 E4 G4 A4 . . ." => "tangy 20%"
  "C4 C#4 . . . . . .", "C4 C#4 . . . . . ."      => "harsh 33%"
  ". . . .", ". . ."                              => "sweet 0%"
}

// Started together, these clash on one pulse of three. A step apart, it's one pulse of two.
test "the worst lineup has the greatest share, though another clashes as often" {
  expect friction("C4 D4 . . . .", "C#4 . . . . G4") == Friction { clashes: 1, pulses: 2 }
}

fn blame(a: Str, b: Str, shift: Int = 0, side: Side = :a) -> List<Text> {
  Blame.between(parse(a), parse(b), shift: shift, side: side).pairs
}

test "each pair of letters is blamed once" {
  expect blame("E4 E5 B4", "F4 G4") == ["E against F", "B against F"]
  expect blame("E4 F4", "E4 F4") == ["E against F"]
}

test "a note that's moved is blamed as it's written, and as it's heard" {
  expect blame("C4 E4", "C4 .", shift: -1) == ["C (as B) against C"]
  expect blame("C4 E4", "C4 .", shift: 2, side: :b) == ["C against E (as F#)"]
}

test "each side's notes are blamed in their own order" {
  expect blame("E4 B4", "C5 F5") == ["E against F", "B against C", "B against F"]
  expect blame("E4 B4", "C5 F5", side: :b) == ["C against B", "F against E", "F against B"]
}

test "either side has notes to blame just if the two aren't sweet" (
  a: Phrase,
  b: Phrase,
  shift: KeyChange,
) {
  is_sweet = Friction.between(a, b, shift: shift).verdict() is :sweet
  found = Blame.between(a, b, shift: shift, side: each(Side.a, :b))
  expect found.pitches.is_empty() == is_sweet and found.pairs.is_empty() == is_sweet
}

// What's heard when both loops are played out, with the second this many pulses along.
data Hearing { clashes: Int, with_a_note: Int, all: Int }

fn play_out(a: Phrase, b: Phrase, delay: Int, shift: Int) -> Hearing {
  (ours, theirs) = (a.sounding(), b.sounding())
  var heard = Hearing { clashes: 0, with_a_note: 0, all: ours.size * theirs.size }
  for pulse in 0..heard.all {
    (our_note, their_note) = (ours[pulse % ours.size], theirs[(pulse + delay) % theirs.size])
    if our_note is not none or their_note is not none { heard.with_a_note += 1 }
    apart = (our_note else continue) + shift - (their_note else continue)
    if [1, 6, 11, 13, 18, 23, 25, 30].has(apart.abs()) { heard.clashes += 1 }
  }

  heard
}

fn from_every_start(a: Phrase, b: Phrase, shift: Int = 0) -> List<Hearing> {
  List.filled_by(b.length(), delay => play_out(a, b, delay, shift))
}

test "matches playing both loops out, from every start" (
  a: Phrase,
  b: Phrase,
  key_change: KeyChange,
) {
  shift = each(0, key_change)
  found = Friction.between(a, b, shift: shift)
  clashing = from_every_start(a, b, shift: shift).filter(it => it.clashes > 0)
  expect (found.clashes == 0) == clashing.is_empty()
  if clashing.is_empty() { return }
  expect clashing.all(it => it.clashes * found.pulses <= found.clashes * it.with_a_note)
  expect clashing.any(it => it.clashes * found.pulses == found.clashes * it.with_a_note)
}

test "a clash on a quarter of all pulses is harsh, and only no clash is sweet" (
  a: Phrase,
  b: Phrase,
) {
  (verdict, hearings) = (Friction.between(a, b).verdict(), from_every_start(a, b))
  if hearings.any(it => 4 * it.clashes >= it.all) { expect verdict == :harsh }
  expect (verdict == :sweet) == hearings.all(it => it.clashes == 0)
}

// With eight steps, each four-step tune has room to pass the other without wrapping round.
test "more silence after both tunes doesn't make them any milder" (a: Phrase, b: Phrase) {
  (ours, theirs) = (a.resized(4), b.resized(4))
  shares = [8, 9, 12, 16].map(steps => {
    length = Length.of(steps) else panic("that's no length")
    Friction.between(ours.resized(length), theirs.resized(length)).percent()
  })

  expect shares.min() == shares.max()
}
