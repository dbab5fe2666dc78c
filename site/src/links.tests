import sim
import ./helpers { Sketch }

test "a piece comes back from its link, but not from a part of it" (sketch: Sketch, tempo: Tempo) {
  piece = Piece { ..sketch.piece(), tempo }
  text = write(piece)
  expect parse(text) == piece
  expect parse(text[..Sim.below(text.size)]) is none
}

test "a link that breaks a rule is refused" {
  sound = "a.3.A_H-~b.7.EHJ~1.116.5.1.1"
  expect parse(sound) is not none
  (good, bad) = each(
    ("b.", "a."),
    ("b.", "z."),
    (".7.", ".13."),
    ("EHJ", "E"),
    ("EHJ", "EHZ"),
    ("EHJ", "EHé"),
    ("~b.7.EHJ", ""),
    ("116", "0"),
    ("5.1.1", "5.1.2"),
  )
  expect parse(sound.replace(good, bad)) is none
}
