// A piece as text that fits in a link, such as "a.3.A_H-~b.7.EHJ~1.116.5.1.1".
//
// Each buoy gives its flag, its limit and its steps, with a capital letter for each pitch. Then
// come its settings, if they're on, as in "b.7.EHJ.alone.x4". The conditions come last and end in a
// single digit, so a link that's cut short can't be read. That's why a key change goes before them,
// as in "key-5.1.116.5.3.1", unless it's 0.
import ./phrases { Length, Phrase, Step }
import ./pieces {
  Buoy, CrowdLimit, Flag, KeyChange, Laps, Lead, Patience, Piece, Repetitions, Tempo, Wind,
}
import ./pitches { Pitch, lowest }

const pitch_codes = "ABCDEFGHIJKLMNOPQRSTUVWXY"

pub fn write(piece: Piece) -> Text {
  key_change = if piece.key_change == 0 { "" } else { "key{piece.key_change}." }
  conditions = "{piece.wind}.{piece.tempo}.{piece.patience}.{piece.laps}.{piece.lead}"
  "{piece.buoys.map(write_buoy).join("~")}~{key_change}{conditions}"
}

fn write_buoy(buoy: Buoy) -> Text {
  var text = "{buoy.flag.name}.{buoy.limit}.{buoy.phrase.steps.map(write_step).join("")}"
  if buoy.is_heard_alone { text.add(".alone") }
  if buoy.most_repetitions is some(most) { text.add(".x{most}") }
  text
}

fn write_step(step: Step) -> Text {
  match step {
    :rest => "_"
    :hold => "-"
    :strike(pitch) => pitch_codes[pitch - lowest..pitch - lowest + 1]
  }
}

pub fn parse(text: Str) -> Piece? {
  (course, some(conditions)) = text.cut_last('~') else return none
  var buoys = List<Buoy>()
  for part in course.split('~') { buoys.push(try parse_buoy(part)) }

  var numbers = List<Int>()
  with_key_change = conditions.strip_prefix("key") else "0.{conditions}"
  for part in with_key_change.split('.') { numbers.push(try part.to_int()) }
  [key_change, wind, tempo, patience, laps, lead] = numbers else return none
  if not pieces.is_course(buoys) or lead >= buoys.size { return none }
  Piece {
    buoys,
    lead: try Lead.of(lead),
    laps: try Laps.of(laps),
    key_change: try KeyChange.of(key_change),
    patience: try Patience.of(patience),
    tempo: try Tempo.of(tempo),
    wind: try Wind.of(wind),
  }
}

fn parse_buoy(text: Str) -> Buoy? {
  parts = text.split('.').list()
  [flag, limit, codes, ..] = parts else return none
  is_heard_alone = parts.get(3) == "alone"
  most_repetitions: Repetitions? = match parts[if is_heard_alone { 4 } else { 3 }..] {
    [] => none
    [most] => try Repetitions.of(try most.strip_prefix("x")?.to_int())
    else => return none
  }

  var steps = List<Step>()
  for code in codes.bytes { steps.push(try parse_step(code)) }
  if Length.of(steps.size) is none { return none }
  Buoy {
    flag: try Flag.from_name(flag),
    phrase: Phrase { steps },
    limit: try CrowdLimit.of(try limit.to_int()),
    is_heard_alone,
    most_repetitions,
  }
}

fn parse_step(code: u8) -> Step? {
  match code {
    '_' => Step.rest
    '-' => Step.hold
    else => Step.strike(lowest + (try pitch_codes.find(code)))
  }
}
