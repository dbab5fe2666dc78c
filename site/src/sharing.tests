import test_tabs { css, open_tab }
import ./controls { copy_piece }
import ./readings { let_stream_catch_up, limits, outline }

with test_tabs

test "a friend who opens the link gets the same piece, and the same race" {
  mine = open_tab("/")
  mine.type("Notes", "d e - .")
  mine.click("Change the wind")
  let_stream_catch_up()
  theirs = open_tab("/#{copy_piece(mine)}", browser: "friend")
  expect theirs.value("Notes") == "D4 E4 - ." and theirs.address() == "/"
  expect outline(theirs, 7) == outline(mine, 7)
}

test "a broken link says so, and changes nothing" {
  tab = open_tab("/#a.3.A_H-~b.7")
  expect tab.has_text(css(".toast"), "cut short") and limits(tab) == "3 7 12 1 2 5 12 4"
}
