import ./notation
import ./phrases { Phrase }
import ./pieces { Buoy, CrowdLimit, Flag, Laps, Lead, Patience, Piece, Wind, max_buoys }

// A course with a buoy for each phrase, lettered from A.
pub fn course(tunes: [Str], limit: CrowdLimit = 12) -> Piece {
  var buoys = List<Buoy>()
  for i, tune in tunes {
    buoys.push(Buoy { flag: Flag.all[i], phrase: notation.parse(tune), limit })
  }

  Piece { buoys }
}

// What a test generates in order to get any piece at all.
pub data Sketch {
  first: (Phrase, CrowdLimit),
  second: (Phrase, CrowdLimit),
  others: List<(Phrase, CrowdLimit)>,
  lead: Lead,
  laps: Laps,
  patience: Patience,
  wind: Wind,
}

pub fn Sketch.piece(self) -> Piece {
  var parts: List<(Phrase, CrowdLimit)> = [@first, @second]
  parts.extend(@others)
  parts.truncate(max_buoys)
  buoys = List.filled_by(parts.size, i => Buoy {
    flag: Flag.all[i],
    phrase: parts[i].0,
    limit: parts[i].1,
  })

  Piece { buoys, lead: min(@lead, parts.size - 1), laps: @laps, patience: @patience, wind: @wind }
}
