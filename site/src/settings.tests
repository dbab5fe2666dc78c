import test_tabs { BrowserTab, css, open_tab, wait }
import ./controls { copy_piece, harbor_pulse, jump, open_piece, sail, saved_midi }
import ./helpers { harbor_with_solo }
import ./listener { Listener, keys_heard }
import ./midi
import ./readings { columns, doings, let_stream_catch_up, stream, times }
import ./speaker { Speaker }

with test_tabs, Speaker = Listener {}

fn settings_of(tab: BrowserTab, letter: Str) -> (Bool, Text) {
  tab.click("Edit phrase {letter}")
  (tab.is_checked("Heard alone"), tab.value("Most repetitions"))
}

fn make_solo_of_d(tab: BrowserTab) {
  tab.click("Edit phrase D")
  tab.click("Heard alone")
  tab.type("Most repetitions", "1")
}

test "each setting is a step to undo, is kept, and reaches other tabs" {
  set_time_limit(120s)
  (tab, other) = (open_tab("/"), open_tab("/"))
  make_solo_of_d(tab)
  expect settings_of(other, "D") == (true, "1") and settings_of(other, "E") == (false, "")
  other.reload()
  expect settings_of(other, "D") == (true, "1")
  tab.click("Undo")
  expect settings_of(tab, "D") == (true, "") and settings_of(other, "D") == (true, "")
  tab.click("Undo")
  expect settings_of(tab, "D") == (false, "") and tab.is_disabled("Undo")
}

test "the settings go with a link, and with a buoy that's moved" {
  set_time_limit(120s)
  mine = open_tab("/")
  make_solo_of_d(mine)
  tab = open_tab("/#{copy_piece(mine)}", browser: "friend")
  tab.press_in(css(".course li:nth-child(4) > button:not(.phrase)"), "space")
  tab.press("left")
  tab.press("space")
  expect tab.texts(css(".course b")).join("") == "ABDCEFGH"
  expect settings_of(tab, "D") == (true, "1") and settings_of(tab, "C") == (false, "")
}

test "a finger or the keys can set them, and the keys come down from the top" {
  tab = open_tab("/")
  tab.tap("Heard alone")
  expect tab.is_checked("Heard alone")
  tab.press_in("Heard alone", "space")
  tab.press_in("Most repetitions", "down")
  expect settings_of(tab, "A") == (false, "16")
  tab.press_in("Most repetitions", "up")
  tab.reload()
  expect settings_of(tab, "A") == (false, "")
}

// D is `A5 G5 E5 D5 - . .`, which each boat plays in its own octave.
test "a solo that's heard alone is one thin band in the stream, and is what's heard and saved" {
  set_time_limit(120s)
  tab = open_piece()
  make_solo_of_d(tab)
  let_stream_catch_up()

  // Its 84 pulses fill 13 columns of six, and share one at each end.
  thin = columns(tab, 4).filter(it => it.boats == 1.0).map(it => it.x)
  expect thin.size == 13
  for band in [1, 2, 3, 5, 6, 7, 8] {
    expect columns(tab, band).all(it => it.boats <= 0.0 or not thin.has(it.x))
  }

  expect saved_midi(tab) == midi.write(harbor_with_solo())
  jump(tab, 150)
  tab.click("Sail on")
  wait(40s)
  letters = keys_heard().map(keys => keys.map(key => "{key % 12}").join("+") + " ").join("")
  expect letters.contains("9 7 4 2    ".repeat(12))
}

fn count_doing(tab: BrowserTab, start: Str) -> Int {
  doings(tab).count(it => it.starts_with(start))
}

test "the list says who is early for a phrase that's heard alone, and who is beyond it" {
  tab = open_tab("/#a.12.ACEFHJLM~b.12.EHJ.alone~0.120.3.1.1")
  jump(tab, 60)
  expect count_doing(tab, "Early, and keeping quiet for B") > 0
    and count_doing(tab, "Playing B") == 0
}

test "boats rest at F while D is still playing, and others go in" {
  tab = open_tab("/")
  tab.click("Edit phrase F")
  tab.type("Most repetitions", "4")
  let_stream_catch_up()
  jump(tab, 290)
  expect count_doing(tab, "Resting at F, held by the lead") >= 5
  expect count_doing(tab, "Playing F") > 0 and count_doing(tab, "Playing D") == 1
  tab.press_in(stream, "end")
  expect count_doing(tab, "Home") == 12
}

test "the fleet falls quiet for D where it is, and goes in again on the pulse after Undo" {
  set_time_limit(120s)
  tab = open_piece(at: 240)
  expect times(tab).starts_with("1:02")
  tab.click("Edit phrase D")
  tab.click("Heard alone")
  sail(tab, 8)
  expect tab.attribute(stream, "aria-valuetext") == "1:04"
  expect count_doing(tab, "Playing") == 1 and count_doing(tab, "Playing D") == 1
  (at_e, at_f) =
    (count_doing(tab, "At E, keeping quiet for D"), count_doing(tab, "At F, keeping quiet for D"))
  expect at_e >= 2
    and at_f >= 5
    and count_doing(tab, "Waiting") == count_doing(tab, "Waiting for room at D")
  tab.click("Undo")
  expect count_doing(tab, "Waiting for the next pulse") == at_e + at_f
  sail(tab, 1)
  expect count_doing(tab, "Playing E") == 2
    and count_doing(tab, "Playing F") == 5
    and count_doing(tab, "At") == 0
}

test "a waiting boat that has reached a lowered number is shown as done, and then as resting" {
  set_time_limit(120s)
  tab = open_piece(at: 240)
  tab.click("Edit phrase D")
  tab.click("Heard alone")
  sail(tab, 8)
  tab.click("Edit phrase F")
  tab.type("Most repetitions", "1")
  expect count_doing(tab, "Done at F, about to rest") == 4
  sail(tab, 1)
  expect count_doing(tab, "Resting at F") == 4 and count_doing(tab, "Done") == 0
}

test "boats that have been put to rest stay silent, and sail once the last has left D" {
  set_time_limit(120s)
  tab = open_piece(at: 240)
  tab.click("Edit phrase F")
  playing = doings(tab).map(it => it.starts_with("Playing F"))
  expect playing.count(it => it) == 4
  tab.type("Most repetitions", "1")
  sail(tab, 5)
  tab.type("Most repetitions", "Off")
  tab.click("Sail on")
  wait(100ms)
  while doings(tab).any(it => it.contains(" D")) {
    expect all_are(tab, playing, "Resting at F")
    wait(harbor_pulse)
  }

  wait(harbor_pulse)
  expect all_are(tab, playing, "Sailing to G")
}

fn all_are(tab: BrowserTab, are_meant: [Bool], start: Str) -> Bool {
  shown = doings(tab)
  List.filled_by(shown.size, i => shown[i].starts_with(start) or not are_meant[i]).all(it => it)
}

test "the two settings don't run into each other on a small phone" {
  set_time_limit(120s)
  tab = open_tab("/")
  tab.resize(320, 700)
  for i in [1, 2] {
    expect not tab.overflows_horizontally(css(".settings > :nth-child({i}) label"))
  }

  expect not tab.overflows_horizontally(css("html"))
}
