import test_tabs { BrowserTab, css, open_tab, wait }
import ./controls { choose_preset, open_piece }
import ./listener { Listener, keys_heard }
import ./readings { count_doing, let_stream_catch_up, times }

with test_tabs, Speaker = Listener {}

fn playing(tab: BrowserTab) -> Int { tab.count(css(".chart .boat.playing")) }

test "the boats come in one at a time, hold still in a pause, and go back to the start" {
  tab = open_tab("/")
  wait(2s)
  expect tab.count(css(".chart .boat")) == 12 and playing(tab) == 0

  // A pulse is 259 ms, and boats come in on pulses 3, 8 and 13.
  tab.click("Set sail")
  wait(1s)
  expect playing(tab) == 1
  wait(1s)
  expect playing(tab) == 2
  tab.click("Pause")
  wait(5s)
  expect playing(tab) == 2
  tab.click("Sail on")
  tab.click("Pause")
  tab.click("Back to the start")
  expect playing(tab) == 0 and tab.is_visible("Set sail")
}

test "the race ends by itself, and can be sailed again" {
  set_time_limit(120s)
  tab = open_piece()
  tab.click("Set sail")
  wait(3m)
  expect playing(tab) == 0
  tab.click("Sail again")
  wait(1s)
  expect playing(tab) == 1
}

test "the first piece in README.md goes as it says" {
  set_time_limit(120s)
  tab = open_piece()
  choose_preset(tab, "Open Water")
  for (letter, notes) in [("A", "C4 E4 G4 ."), ("B", "G4 - A4"), ("C", "B4 - D5 .")] {
    tab.click("Buoy {letter}")
    tab.type("Notes", notes)
  }

  expect tab.texts(css(".harsh-pairings button")) == ["A and C"]
  expect tab.count(css(".discord")) == 1 and tab.texts(css(".culprit")) == ["B"]
  tab.click("1 lap")
  let_stream_catch_up()
  expect tab.count(css(".discord")) == 0 and times(tab) == "0:00 / 0:29"

  tab.click("Set sail")
  wait(12.1s)
  expect keys_heard()[..8] == [[], [], [60], [64], [67], [], [60], [64, 48]]
  expect ["Playing B", "Playing A"].map(it => count_doing(tab, it)) == [5, 4]
  wait(18s)
  expect tab.is_visible("Sail again")
}

test "random use doesn't break the page" {
  set_time_limit(120s)
  tab = open_piece()
  tab.run_random_steps(150)
}
