import ./notation

// Presses on the first cell, and drags through the rest. Each is a step and a pitch.
fn after(tune: Str, path: [(Size, Pitch)]) -> Text {
  cells = path.map(((step, pitch)) => Cell { step, pitch })
  var stroke = Stroke(notation.parse(tune), cells[0])
  for cell in cells { stroke.drag_to(cell) }
  notation.write(stroke.phrase())
}

test "a press adds a note, replaces one or erases one" {
  expect after("C4 . .", [(1, 64)]) == "C4 E4 ."
  expect after("C4 . .", [(0, 64)]) == "E4 . ."
  expect after("C4 - D4", [(1, 60)]) == ". . D4"
}

test "a drag up retunes a note, and keeps its length" {
  expect after("C4 - -", [(1, 60), (1, 62)]) == "D4 - -"
}

test "a drag to the side stretches a note, and keeps its pitch" {
  expect after(". . . .", [(1, 60), (3, 61)]) == ". C4 - -"
  expect after(". C4 - -", [(3, 60), (0, 60)]) == ". C4 . ."
}

test "notes that were dragged over come back when the drag does" {
  expect after("C4 D4 E4", [(0, 60), (2, 60), (0, 60)]) == "C4 D4 E4"
}
