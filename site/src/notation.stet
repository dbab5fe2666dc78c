// Phrases as text, such as "C4 E4 - . G4", where a dash holds a note and a dot is a rest.
import ./phrases { Phrase, Step, max_steps, min_steps }
import ./pitches

pub type Mistake = unknown_word(Text) | wrong_length(Int)

pub fn Mistake.advice(self) -> Text {
  match self {
    :unknown_word(word) => "“{word}” isn't a note from C4 to C6, a dash or a dot."
    :wrong_length(length) => "A phrase has {min_steps} to {max_steps} steps, and this has {length}."
  }
}

pub fn write(phrase: Phrase) -> Text { phrase.steps.map(write_step).join(" ") }

fn write_step(step: Step) -> Text {
  match step {
    :rest => "."
    :hold => "-"
    :strike(pitch) => pitches.name(pitch)
  }
}

pub fn parse(text: Str) -> Phrase {
  var steps = List<Step>()
  for word in text.words() { steps.push(parse_step(word)) }
  if not min_steps <= steps.size <= max_steps { fail Mistake.wrong_length(steps.size) }
  Phrase { steps }
}

fn parse_step(word: Str) -> Step {
  match word {
    "." => :rest
    "-" => :hold
    else => :strike(pitches.parse(word) else fail Mistake.unknown_word(word))
  }
}

expect parse(" c  F#5 - . ").steps == [:strike(60), :strike(78), :hold, :rest]
expect parse("C4 X4") fails Mistake.unknown_word("X4")
expect parse("C4") fails Mistake.wrong_length(1)
expect parse("C4 ".repeat(17)) fails Mistake.wrong_length(17)

test "a phrase reads back as it was written" (phrase: Phrase) {
  expect parse(write(phrase)) == phrase
}
