import ./notation { parse }

fn friction(a: Str, b: Str) -> Friction { Friction.between(parse(a), parse(b)) }

expect is_clash(60, each(61, 66, 71, 73, 78, 83))
expect not is_clash(60, each(60, 62, 63, 64, 65, 67, 68, 69, 70, 72))

test "the worst lineup counts, and not just the one that starts together" {
  expect friction("E4 . G4 .", ". F4 . C4") == Friction { clashes: 1, pulses: 4 }
  expect friction("E4 . G4 .", ". F4 . C4").verdict() == :harsh
}

test "phrases of unlike lengths drift through every lineup" {
  expect friction("E4 . G4 .", "F4 . C4") == Friction { clashes: 1, pulses: 12 }
  expect friction("E4 . G4 .", "F4 . C4").verdict() == :tangy
}

test "a held note clashes for as long as it lasts, and silence never does" {
  expect friction("E4 - - .", "F5 -").percent() == 75
  expect friction("E4 F4", ". .").verdict() == :sweet
}

test "each pair of letters is blamed once" {
  expect culprits(parse("E4 E5 B4"), parse("F4 G4")) == ["E against F", "B against F"]
  expect culprits(parse("E4 F4"), parse("E4 F4")) == ["E against F"]
}

test "matches playing both loops out, from every start" (a: Phrase, b: Phrase) {
  (ours, theirs) = (a.sounding(), b.sounding())
  pulses = ours.size * theirs.size
  var worst = 0
  for delay in 0..theirs.size {
    var heard = 0
    for pulse in 0..pulses {
      x = ours[pulse % ours.size] else continue
      y = theirs[(pulse + delay) % theirs.size] else continue
      if [1, 6, 11, 13, 18, 23].has((x - y).abs()) { heard += 1 }
    }

    worst = max(worst, heard)
  }

  found = Friction.between(a, b)
  expect found.clashes * pulses == worst * found.pulses
}
