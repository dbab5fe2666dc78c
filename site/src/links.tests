import sim
import ./helpers { Sketch, harbor_with_solo }

test "a piece comes back from its link, but not from a part of it" (sketch: Sketch, tempo: Tempo) {
  piece = Piece { ..sketch.piece(), tempo }
  text = write(piece)
  expect parse(text) == piece
  expect parse(text[..Sim.below(text.size)]) is none
}

test "a link that breaks a rule is refused" {
  sound = "a.3.A_H-~b.7.EHJ~1.116.5.1.1"
  expect parse(sound) is not none
  (good, bad) = each(
    ("b.", "a."),
    ("b.", "z."),
    (".7.", ".13."),
    ("EHJ", "E"),
    ("EHJ", "EHZ"),
    ("EHJ", "EHé"),
    ("~b.7.EHJ", ""),
    ("EHJ", "EHJ."),
    ("EHJ", "EHJ.4"),
    ("EHJ", "EHJ.x0"),
    ("EHJ", "EHJ.x17"),
    ("EHJ", "EHJ.x4.alone"),
    ("EHJ", "EHJ.alone.alone"),
    ("EHJ", "EHJ.alone.x4.x4"),
    ("116", "0"),
    ("5.1.1", "5.1.2"),
    ("~1.", "~key8.1."),
    ("~1.", "~key+8.1."),
    ("~1.", "~key-8.1."),
    ("~1.", "~key.1."),
    ("~1.", "~key1."),
    ("~1.", "~2.1."),
    ("~1.", "~key2.key2.1."),
  )
  expect parse(sound.replace(good, bad)) is none
}

test "a link with no settings is read and written as it always was" {
  text = "a.6.A_______~b.6.B_______~1.116.5.1.1"
  piece = parse(text) else panic("it wasn't read")
  expect piece.buoys.all(buoy => not buoy.is_heard_alone and buoy.most_repetitions is none)
  expect piece.key_change == 0 and write(piece) == text
}

test "a link has both settings, and is refused wherever it's cut short" {
  text = write(harbor_with_solo())
  expect text.contains("~d.1.VTQO-__.alone.x1~") and parse(text) == harbor_with_solo()
  for size in 0..text.size { expect parse(text[..size]) is none }
}

test "a link has the key change, and is refused wherever it's cut short" {
  text = "a.6.A-~b.6.H-~key-5.1.116.5.3.1"
  plain = parse("a.6.A-~b.6.H-~1.116.5.3.1") else panic("it wasn't read")
  piece = Piece { ..plain, key_change: -5 }
  expect write(piece) == text and parse(text) == piece
  for size in 0..text.size { expect parse(text[..size]) is none }
}
