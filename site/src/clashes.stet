// How two phrases sound when they loop against each other.
import ./phrases { Length, Phrase }
import ./pitches { Pitch }

pub const harsh_percent = 25

pub type Verdict = sweet | tangy | harsh

// Until two looping phrases come back into line, there are `pulses` on which at least one of them
// sounds, and they clash on `clashes` of those.
pub data Friction { clashes: Size = 0, pulses: Size = 0 } where clashes <= pulses

// Semitones, tritones and major sevenths clash. Boats play in several octaves, so those are
// ignored.
pub fn is_clash(a: Pitch, b: Pitch) -> Bool { (a - b).floor_mod(12) is 1 | 6 | 11 }

// Lines the phrases up in the worst way, which is the one with the greatest share of clashes.
pub fn Friction.between(a: Phrase, b: Phrase) -> Friction {
  // However the loops start, the steps that meet are those whose distance apart leaves one certain
  // remainder by the lengths' common divisor. So each remainder is one way of lining them up.
  var lineups = List.filled(common_divisor(a.length(), b.length()), Friction {})
  theirs = b.sounding()
  for i, ours in a.sounding() {
    for j, other in theirs { lineups[(i - j).floor_mod(lineups.size)].hear(ours, other) }
  }

  var worst = lineups[0]
  for it in lineups {
    if it.clashes * worst.pulses > worst.clashes * it.pulses { worst = it }
  }

  worst
}

fn Friction.hear(edit self, a: Pitch?, b: Pitch?) {
  if a is none and b is none { return }
  @pulses += 1
  if is_clash(a else return, b else return) { @clashes += 1 }
}

fn common_divisor(a: Length, b: Length) -> Size {
  var divisor: Int = min(a, b)
  while a % divisor != 0 or b % divisor != 0 { divisor -= 1 }
  divisor
}

// This rounds down, except that any clash at all counts as 1%.
pub fn Friction.percent(self) -> Int {
  if @clashes == 0 { 0 } else { max(1, 100 * @clashes / @pulses) }
}

pub fn Friction.verdict(self) -> Verdict {
  claim (result is :sweet) == (@clashes == 0)
  claim (result is :harsh) == (@clashes > 0 and 4 * @clashes >= @pulses)

  if @clashes == 0 { return :sweet }
  if @percent() >= harsh_percent { :harsh } else { :tangy }
}

// The letters that clash between two phrases, such as "E against F", each pair once.
pub fn culprits(a: Phrase, b: Phrase) -> List<Text> {
  var found = List<Text>()
  others = b.notes()
  for note in a.notes() {
    for other in others.filter(it => is_clash(note.pitch, it.pitch)) {
      (ours, theirs) = (pitches.letter(note.pitch), pitches.letter(other.pitch))
      pair = "{ours} against {theirs}"
      if not found.has(pair) and not found.has("{theirs} against {ours}") { found.push(pair) }
    }
  }

  found
}
