import test_tabs { BrowserTab, css, open_tab, wait }
import ./controls { copy_piece, jump, open_piece, saved_midi }
import ./helpers { harbor_with_solo }
import ./listener { Listener, keys_heard }
import ./midi
import ./readings { columns, let_stream_catch_up }
import ./speaker { Speaker }

with test_tabs, Speaker = Listener {}

fn settings_of(tab: BrowserTab, letter: Str) -> (Bool, Text) {
  tab.click("Edit phrase {letter}")
  (tab.is_checked("Heard alone"), tab.value("Most repetitions"))
}

fn make_solo_of_d(tab: BrowserTab) {
  tab.click("Edit phrase D")
  tab.click("Heard alone")
  tab.type("Most repetitions", "1")
}

test "each setting is a step to undo, is kept, and reaches other tabs" {
  set_time_limit(120s)
  (tab, other) = (open_tab("/"), open_tab("/"))
  make_solo_of_d(tab)
  expect settings_of(other, "D") == (true, "1") and settings_of(other, "E") == (false, "")
  other.reload()
  expect settings_of(other, "D") == (true, "1")
  tab.click("Undo")
  expect settings_of(tab, "D") == (true, "") and settings_of(other, "D") == (true, "")
  tab.click("Undo")
  expect settings_of(tab, "D") == (false, "") and tab.is_disabled("Undo")
}

test "the settings go with a link, and with a buoy that's moved" {
  set_time_limit(120s)
  mine = open_tab("/")
  make_solo_of_d(mine)
  tab = open_tab("/#{copy_piece(mine)}", browser: "friend")
  tab.press_in(css(".course li:nth-child(4) > button:not(.phrase)"), "space")
  tab.press("left")
  tab.press("space")
  expect tab.texts(css(".course b")).join("") == "ABDCEFGH"
  expect settings_of(tab, "D") == (true, "1") and settings_of(tab, "C") == (false, "")
}

test "a finger or the keys can set them, and the keys come down from the top" {
  tab = open_tab("/")
  tab.tap("Heard alone")
  expect tab.is_checked("Heard alone")
  tab.press_in("Heard alone", "space")
  tab.press_in("Most repetitions", "down")
  expect settings_of(tab, "A") == (false, "16")
  tab.press_in("Most repetitions", "up")
  tab.reload()
  expect settings_of(tab, "A") == (false, "")
}

// D is `A5 G5 E5 D5 - . .`, which each boat plays in its own octave.
test "a solo that's heard alone is one thin band in the stream, and is what's heard and saved" {
  set_time_limit(120s)
  tab = open_piece()
  make_solo_of_d(tab)
  let_stream_catch_up()

  // Its 84 pulses fill 13 columns of six, and share one at each end.
  thin = columns(tab, 4).filter(it => it.boats == 1.0).map(it => it.x)
  expect thin.size == 13
  for band in [1, 2, 3, 5, 6, 7, 8] {
    expect columns(tab, band).all(it => it.boats <= 0.0 or not thin.has(it.x))
  }

  expect saved_midi(tab) == midi.write(harbor_with_solo())
  jump(tab, 150)
  tab.click("Sail on")
  wait(40s)
  letters = keys_heard().map(keys => keys.map(key => "{key % 12}").join("+") + " ").join("")
  expect letters.contains("9 7 4 2    ".repeat(12))
}
