import ./helpers { course }

expect Flag.all.size == max_buoys

test "marks go round the buoys once for each lap" {
  piece = Piece { ..course(["C4 .", "D4 .", "E4 ."]), laps: 2 }
  expect piece.finish() == 6
  expect [0, 2, 3, 5].map(mark => piece.buoy_at(mark).flag) == [:a, :c, :a, :c]
}

test "a new buoy takes the first free letter, until the course is full" {
  var piece = course(["C4 .", "D4 .", "E4 ."])
  piece.remove_buoy(1)
  expect piece.add_buoy(0) == Flag.b
  expect piece.buoys.map(buoy => buoy.flag) == [:b, :a, :c]
  for _ in 0..7 { expect piece.add_buoy(3) is not none }
  expect piece.add_buoy(3) is none and piece.buoys.size == 10
}

test "a shorter course shortens the lead, and keeps two buoys" {
  var piece = Piece { ..course(["C4 .", "D4 .", "E4 ."]), lead: 2 }
  piece.remove_buoy(0)
  piece.remove_buoy(0)
  expect piece.buoys.map(buoy => buoy.flag) == [:b, :c] and piece.lead == 1
}
