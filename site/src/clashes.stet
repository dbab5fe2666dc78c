// How two phrases sound when they loop against each other.
import ./phrases { Length, Phrase }
import ./pitches { Pitch }

pub const harsh_percent = 25

pub type Verdict = sweet | tangy | harsh

// Until two looping phrases come back into line, there are `pulses` on which at least one of them
// sounds, and they clash on `clashes` of those.
pub data Friction { clashes: Size = 0, pulses: Size = 0 } where clashes <= pulses

// Semitones, tritones and major sevenths clash. Boats play in several octaves, so those are
// ignored.
pub fn is_clash(a: Int, b: Int) -> Bool { (a - b).floor_mod(12) is 1 | 6 | 11 }

// Lines the phrases up in the worst way, which is the one with the greatest share of clashes. `a`
// is played `shift` semitones above where it's written.
pub fn Friction.between(a: Phrase, b: Phrase, shift: Int = 0) -> Friction {
  // However the loops start, the steps that meet are those whose distance apart leaves one certain
  // remainder by the lengths' common divisor. So each remainder is one way of lining them up.
  var lineups = List.filled(common_divisor(a.length(), b.length()), Friction {})
  theirs = b.sounding()
  for i, ours in a.sounding() {
    for j, other in theirs {
      lineups[(i - j).floor_mod(lineups.size)].hear(ours, other, shift)
    }
  }

  var worst = lineups[0]
  for it in lineups {
    if it.clashes * worst.pulses > worst.clashes * it.pulses { worst = it }
  }

  worst
}

fn Friction.hear(edit self, a: Pitch?, b: Pitch?, shift: Int) {
  if a is none and b is none { return }
  @pulses += 1
  if is_clash((a else return) + shift, b else return) { @clashes += 1 }
}

fn common_divisor(a: Length, b: Length) -> Size {
  var divisor: Int = min(a, b)
  while a % divisor != 0 or b % divisor != 0 { divisor -= 1 }
  divisor
}

// This rounds down, except that any clash at all counts as 1%.
pub fn Friction.percent(self) -> Int {
  if @clashes == 0 { 0 } else { max(1, 100 * @clashes / @pulses) }
}

pub fn Friction.verdict(self) -> Verdict {
  claim (result is :sweet) == (@clashes == 0)
  claim (result is :harsh) == (@clashes > 0 and 4 * @clashes >= @pulses)

  if @clashes == 0 { return :sweet }
  if @percent() >= harsh_percent { :harsh } else { :tangy }
}

// One phrase's notes that clash with the other's. `pitches` has them as they're written, and
// `pairs` has the letters that clash, such as "E against F", each pair once.
pub data Blame { pitches: List<Pitch> = [], pairs: List<Text> = [] }

// Which of two phrases is being blamed.
pub type Side = a | b

// `a`, `b` and `shift` are as in `Friction.between`.
pub fn Blame.between(a: Phrase, b: Phrase, shift: Int = 0, side: Side = :a) -> Blame {
  (of_a, of_b) = (sounds(a, shift), sounds(b, 0))
  (ours, theirs) = if side is :a { (of_a, of_b) } else { (of_b, of_a) }
  var blame = Blame {}
  for note in ours {
    for other in theirs {
      if is_clash(note.heard, other.heard) { blame.add(note, other) }
    }
  }

  blame
}

fn Blame.add(edit self, note: Sound, other: Sound) {
  if not @pitches.has(note.written) { @pitches.push(note.written) }
  (ours, theirs) = (note.spelled(), other.spelled())
  pair = "{ours} against {theirs}"
  if not @pairs.has(pair) and not @pairs.has("{theirs} against {ours}") { @pairs.push(pair) }
}

// A note's pitch as it's written, and as it's heard against the other phrase.
data Sound { written: Pitch, heard: Int }

fn sounds(phrase: Phrase, shift: Int) -> List<Sound> {
  phrase.notes().map(note => Sound { written: note.pitch, heard: note.pitch + shift })
}

// The written letter comes first, since that's the one to look for in the grid.
fn Sound.spelled(self) -> Text {
  letter = pitches.letter(@written)
  if @heard == @written { letter } else { "{letter} (as {pitches.letter(@heard)})" }
}
