// How two phrases sound when they loop against each other.
import ./phrases { Length, Phrase }
import ./pitches { Pitch }

pub const harsh_percent = 25

pub type Verdict = sweet | tangy | harsh

// Until two looping phrases come back into line, there are `pulses` on which at least one of them
// sounds, and they clash on `clashes` of those.
pub data Friction { clashes: Size = 0, pulses: Size = 0 } where clashes <= pulses

// Semitones, tritones and major sevenths clash. Boats play in several octaves, so those are
// ignored.
pub fn is_clash(a: Int, b: Int) -> Bool { (a - b).floor_mod(12) is 1 | 6 | 11 }

// Lines the phrases up in the worst way, which is the one with the greatest share of clashes. `a`
// is played `shift` semitones above where it's written.
pub fn Friction.between(a: Phrase, b: Phrase, shift: Int = 0) -> Friction {
  // However the loops start, the steps that meet are those whose distance apart leaves one certain
  // remainder by the lengths' common divisor. So each remainder is one way of lining them up.
  var lineups = List.filled(common_divisor(a.length(), b.length()), Friction {})
  theirs = b.sounding()
  for i, ours in a.sounding() {
    for j, other in theirs {
      lineups[(i - j).floor_mod(lineups.size)].hear(ours, other, shift)
    }
  }

  var worst = lineups[0]
  for it in lineups {
    if it.clashes * worst.pulses > worst.clashes * it.pulses { worst = it }
  }

  worst
}

fn Friction.hear(edit self, a: Pitch?, b: Pitch?, shift: Int) {
  if a is none and b is none { return }
  @pulses += 1
  if is_clash((a else return) + shift, b else return) { @clashes += 1 }
}

fn common_divisor(a: Length, b: Length) -> Size {
  var divisor: Int = min(a, b)
  while a % divisor != 0 or b % divisor != 0 { divisor -= 1 }
  divisor
}

// This rounds down, except that any clash at all counts as 1%.
pub fn Friction.percent(self) -> Int {
  if @clashes == 0 { 0 } else { max(1, 100 * @clashes / @pulses) }
}

pub fn Friction.verdict(self) -> Verdict {
  claim (result is :sweet) == (@clashes == 0)
  claim (result is :harsh) == (@clashes > 0 and 4 * @clashes >= @pulses)

  if @clashes == 0 { return :sweet }
  if @percent() >= harsh_percent { :harsh } else { :tangy }
}

// The letters that clash between two phrases, such as "E against F", each pair once. Each phrase
// is moved by its own shift.
pub fn culprits(a: Phrase, b: Phrase, a_shift: Int = 0, b_shift: Int = 0) -> List<Text> {
  var found = List<Text>()
  others = b.notes()
  for note in a.notes() {
    for other in others.filter(it => is_clash(note.pitch + a_shift, it.pitch + b_shift)) {
      (ours, theirs) = (spelled(note.pitch, a_shift), spelled(other.pitch, b_shift))
      pair = "{ours} against {theirs}"
      if not found.has(pair) and not found.has("{theirs} against {ours}") { found.push(pair) }
    }
  }

  found
}

// The written letter comes first, since that's the one to look for in the grid.
fn spelled(pitch: Pitch, shift: Int) -> Text {
  written = pitches.letter(pitch)
  if shift == 0 { written } else { "{written} (as {pitches.letter(pitch + shift)})" }
}
