// Pieces to start from.
import ./notation
import ./pieces { Buoy, CrowdLimit, Flag, Piece }

pub table Preset | title: Str       | mood: Str {
  harbor         | "Morning Harbor" | "Bright, with two pileups and a lull between"
  fog            | "Fog Bank"       | "Long, slow notes that swell and fade"
  squall         | "Squall"         | "Fast, crowded and rough"
  narrows        | "The Narrows"    | "Two crowds in far keys, parted by a lone voice"
  blank          | "Open Water"     | "Three empty buoys for your own phrases"
}

pub fn Preset.piece(self) -> Piece {
  match self {
    :harbor => Piece { buoys: harbor_buoys, lead: 2, patience: 5, tempo: 116, wind: 1 }
    :fog => Piece { buoys: fog_buoys, lead: 2, patience: 2, tempo: 76, wind: 2 }
    :squall => Piece { buoys: squall_buoys, lead: 3, laps: 2, patience: 6, tempo: 160, wind: 3 }
    :narrows => Piece { buoys: narrows_buoys, lead: 2, patience: 4, tempo: 108, wind: 4 }
    :blank => Piece { buoys: blank_buoys, laps: 2 }
  }
}

fn buoy(flag: Flag, tune: Str, limit: CrowdLimit) -> Buoy {
  phrase = notation.parse(tune) catch _ { panic("a preset is misspelled") }
  Buoy { flag, phrase, limit }
}

const harbor_buoys: List<Buoy> = [
  buoy(:a, "C4 . G4 . C5 . G4 .", 3),
  buoy(:b, "E4 G4 A4 G4 E5 .", 7),
  buoy(:c, "C5 - - D5 E5 - G5 E5", 12),
  buoy(:d, "A5 G5 E5 D5 - . .", 1),
  buoy(:e, "A4 - D5 - E5 - - .", 2),
  buoy(:f, "G4 A4 D5 A4 .", 5),
  buoy(:g, "B4 - D5 G5 B4 G4 A4", 12),
  buoy(:h, "C5 - - G4 E4 - C4 -", 4),
]

const fog_buoys: List<Buoy> = [
  buoy(:a, "D4 - - - A4 - - - . .", 3),
  buoy(:b, "F4 - - G4 A4 - - - .", 8),
  buoy(:c, "D5 - - - C5 - A4 - - - . .", 12),
  buoy(:d, "G5 - . D5 - . .", 2),
  buoy(:e, "C5 - G4 - - - F4 - - - .", 7),
  buoy(:f, "A4 - - - D4 - - - - - . .", 3),
]

const squall_buoys: List<Buoy> = [
  buoy(:a, "A4 A4 . A4 E4 .", 4),
  buoy(:b, "A4 C5 E5 C5 D5", 9),
  buoy(:c, "E5 F5 E5 C5", 12),
  buoy(:d, "A5 . G5 E5 . Eb5 D5", 12),
  buoy(:e, "A5 . . E5 . .", 1),
  buoy(:f, "D4 - F4 A4 - .", 2),
  buoy(:g, "E4 Ab4 B4 E5 B4 Ab4", 8),
]

// The fleet is in D major before the solo and B flat after it, which would be harsh if they met.
const narrows_buoys: List<Buoy> = [
  buoy(:a, "D4 . A4 . D5 . A4 .", 2),
  buoy(:b, "F#4 A4 B4 A4 E5 .", 8),
  Buoy { ..buoy(:c, "D5 - E5 F#5 - A5 .", 12), most_repetitions: 3 },
  Buoy { ..buoy(:d, "A5 - G5 F5 D5 - .", 1), is_heard_alone: true, most_repetitions: 1 },
  buoy(:e, "Bb4 - F5 - D5 C5 - .", 12),
  buoy(:f, "G4 Bb4 C5 F4 .", 7),
  Buoy { ..buoy(:g, "F5 D5 - Bb4 - - . .", 3), is_heard_alone: true, most_repetitions: 2 },
]

const blank_buoys: List<Buoy> = [Flag.a, :b, :c].map(flag => buoy(flag, ". . . . . . . .", 6))
