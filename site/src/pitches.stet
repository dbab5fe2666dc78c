// Pitches are MIDI numbers, over the two octaves from middle C.
pub const lowest = 60
pub const highest = 84

pub type Pitch = Int where lowest <= it <= highest

const letters: List<Text> = ["C", "C#", "D", "Eb", "E", "F", "F#", "G", "Ab", "A", "Bb", "B"]

// The name without its octave, such as "F#". A key change can take a pitch outside the grid.
pub fn letter(pitch: Int) -> Text { letters[pitch.floor_mod(12)] }

pub fn name(pitch: Pitch) -> Text { "{letter(pitch)}{pitch / 12 - 1}" }

pub fn is_black_key(pitch: Pitch) -> Bool { letter(pitch).size > 1 }

// Reads a name such as "F#4" or "bb5". One with no octave is in the octave of middle C.
pub fn parse(word: Str) -> Pitch? {
  lower = word.lower_ascii()
  natural = try letters.find_where(it => it.size == 1 and lower.starts_with(it.lower_ascii()))
  (shift, octave) = split_accidental(lower[1..])
  match octave {
    "" | "4" => Pitch.of(60 + natural + shift)
    "5" => Pitch.of(72 + natural + shift)
    "6" => Pitch.of(84 + natural + shift)
    else => none
  }
}

fn split_accidental(text: Str) -> (Int, Str) {
  if text.strip_prefix("#") is some(rest) { return (1, rest) }
  if text.strip_prefix("b") is some(rest) { return (-1, rest) }
  (0, text)
}

expect name(60) == "C4" and name(70) == "Bb4" and name(84) == "C6"
expect parse("bb") == 70 and parse("b") == 71 and parse("D#5") == 75
expect parse(each("", "H4", "B3", "C#6", "Cb4", "C44", "é", "Cé")) is none

test "every pitch's name reads back" (pitch: Pitch) { expect parse(name(pitch)) == pitch }
