import test_tabs { BrowserTab, css, open_tab, wait }
import ./controls { harbor_pulse, jump, open_piece, sail }
import ./listener { Listener }
import ./readings { count_doing, doings, let_stream_catch_up, stream, times }
import ./speaker { Speaker }

with test_tabs, Speaker = Listener {}

// Boats set out on pulses 1, 6, 11 and so on, and reach A two pulses later. Its phrase has eight
// steps, and it has room for three.
test "the roster says what each boat is doing" {
  tab = open_tab("/")
  jump(tab, 21)
  expect doings(tab)[..6] == [
    "Playing A, repetition 3",
    "Playing A, repetition 2",
    "Playing A, repetition 2",
    "Waiting for room at A",
    "Sailing to A",
    "Moored",
  ]
  expect tab.texts(css(".summary")) == ["3 playing, and the leader is 0 buoys ahead."]
  expect tab.count(css(".grid .playhead")) == 3
}

test "the leaders are held while the last boats get through the solo" {
  tab = open_tab("/")
  jump(tab, 290)
  expect tab.texts(css(".summary")) == ["8 playing, and the leader is 2 buoys ahead."]
  expect tab.count(css(".roster small", text: "Playing F, held for the last boat")) == 5
  expect tab.count(css(".grid .playhead")) == 0
}

test "the list says who is early for a phrase that's heard alone, and who is beyond it" {
  tab = open_tab("/#a.12.ACEFHJLM~b.12.EHJ.alone~0.120.3.1.1")
  jump(tab, 60)
  expect count_doing(tab, "Early, and keeping quiet for B") > 0
    and count_doing(tab, "Playing B") == 0
}

test "boats rest at F while D is still playing, and others go in" {
  tab = open_tab("/")
  tab.click("Edit phrase F")
  tab.type("Most repetitions", "4")
  let_stream_catch_up()
  jump(tab, 290)
  expect count_doing(tab, "Resting at F, held by the lead") >= 5
  expect count_doing(tab, "Playing F") > 0 and count_doing(tab, "Playing D") == 1
  tab.press_in(stream, "end")
  expect count_doing(tab, "Home") == 12
}

test "the fleet falls quiet for D where it is, and goes in again on the pulse after Undo" {
  set_time_limit(120s)
  tab = open_piece(at: 240)
  expect times(tab).starts_with("1:02")
  tab.click("Edit phrase D")
  tab.click("Heard alone")
  sail(tab, 8)
  expect tab.attribute(stream, "aria-valuetext") == "1:04"
  expect count_doing(tab, "Playing") == 1 and count_doing(tab, "Playing D") == 1
  (at_e, at_f) =
    (count_doing(tab, "At E, keeping quiet for D"), count_doing(tab, "At F, keeping quiet for D"))
  expect at_e >= 2
    and at_f >= 5
    and count_doing(tab, "Waiting") == count_doing(tab, "Waiting for room at D")
  tab.click("Undo")
  expect count_doing(tab, "Waiting for the next pulse") == at_e + at_f
  sail(tab, 1)
  expect count_doing(tab, "Playing E") == 2
    and count_doing(tab, "Playing F") == 5
    and count_doing(tab, "At") == 0
}

test "boats that keep quiet for several buoys name the first to be heard" {
  set_time_limit(120s)
  (letters, at_d, at_e) = each(
    ("D", "Early, and keeping quiet for D", "At E, keeping quiet for D"),
    ("DC", "At D, keeping quiet for C", "At E, keeping quiet for C"),
  )

  tab = open_piece(at: 160)
  expect times(tab).starts_with("0:41")
  for letter in letters.chars {
    tab.click("Edit phrase {letter}")
    tab.click("Heard alone")
  }

  sail(tab, 8)
  for i, crew in Crew.all {
    it = doings(tab)[i]
    match crew {
      :heron | :fulmar | :eider => expect it.starts_with("Playing C")
      :tern | :petrel => expect it == at_e
      :dunlin => expect it == "Sailing to E"
      else => expect it == at_d
    }
  }
}

test "a waiting boat that has reached a lowered number is shown as done, and then as resting" {
  set_time_limit(120s)
  tab = open_piece(at: 240)
  tab.click("Edit phrase D")
  tab.click("Heard alone")
  sail(tab, 8)
  tab.click("Edit phrase F")
  tab.type("Most repetitions", "1")
  expect count_doing(tab, "Done at F, about to rest") == 4
  sail(tab, 1)
  expect count_doing(tab, "Resting at F") == 4 and count_doing(tab, "Done") == 0
}

test "boats that have been put to rest stay silent, and sail once the last has left D" {
  set_time_limit(120s)
  tab = open_piece(at: 240)
  tab.click("Edit phrase F")
  playing = doings(tab).map(it => it.starts_with("Playing F"))
  expect playing.count(it => it) == 4
  tab.type("Most repetitions", "1")
  sail(tab, 5)
  tab.type("Most repetitions", "Off")
  tab.click("Sail on")
  wait(100ms)
  while doings(tab).any(it => it.contains(" D")) {
    expect all_are(tab, playing, "Resting at F")
    wait(harbor_pulse)
  }

  wait(harbor_pulse)
  expect all_are(tab, playing, "Sailing to G")
}

fn all_are(tab: BrowserTab, are_meant: [Bool], start: Str) -> Bool {
  shown = doings(tab)
  List.filled_by(shown.size, i => shown[i].starts_with(start) or not are_meant[i]).all(it => it)
}
