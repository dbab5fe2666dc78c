import ./notation
import ./phrases { Phrase }
import ./pieces {
  Buoy, CrowdLimit, Flag, KeyChange, Laps, Lead, Patience, Piece, Repetitions, Wind, max_buoys,
}
import ./presets { Preset }

// A course with a buoy for each phrase, lettered from A.
pub fn course(tunes: [Str], limit: CrowdLimit = 12) -> Piece {
  var buoys = List<Buoy>()
  for i, tune in tunes {
    buoys.push(Buoy { flag: Flag.all[i], phrase: notation.parse(tune), limit })
  }

  Piece { buoys }
}

// Morning Harbor, with D heard alone and played once by each boat.
pub fn harbor_with_solo() -> Piece {
  var piece = Preset.harbor.piece()
  piece.buoys[3].is_heard_alone = true
  piece.buoys[3].most_repetitions = 1
  piece
}

pub data BuoySketch {
  phrase: Phrase,
  limit: CrowdLimit,
  is_heard_alone: Bool,
  most_repetitions: Repetitions?,
}

// What a test generates in order to get any piece at all.
pub data Sketch {
  first: BuoySketch,
  second: BuoySketch,
  others: List<BuoySketch>,
  // Without this, hardly any long course would have both settings off all the way round.
  has_settings: Bool,
  lead: Lead,
  laps: Laps,
  key_change: KeyChange,
  patience: Patience,
  wind: Wind,
}

pub fn Sketch.piece(self) -> Piece {
  var parts: List<BuoySketch> = [@first, @second]
  parts.extend(@others)
  parts.truncate(max_buoys)
  buoys = List.filled_by(parts.size, i => Buoy {
    flag: Flag.all[i],
    phrase: parts[i].phrase,
    limit: parts[i].limit,
    is_heard_alone: @has_settings and parts[i].is_heard_alone,
    most_repetitions: if @has_settings { parts[i].most_repetitions } else { none },
  })

  Piece {
    buoys,
    lead: min(@lead, parts.size - 1),
    laps: @laps,
    key_change: @key_change,
    patience: @patience,
    wind: @wind,
  }
}
