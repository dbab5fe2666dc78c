import test_tabs { BrowserTab, css, open_tab, wait }
import ./controls { open_piece }
import ./listener { Listener }

with test_tabs, Speaker = Listener {}

fn playing(tab: BrowserTab) -> Int { tab.count(css(".chart .boat.playing")) }

test "the boats come in one at a time, hold still in a pause, and go back to the start" {
  tab = open_tab("/")
  wait(2s)
  expect tab.count(css(".chart .boat")) == 12 and playing(tab) == 0

  // A pulse is 259 ms, and boats come in on pulses 3, 8 and 13.
  tab.click("Set sail")
  wait(1s)
  expect playing(tab) == 1
  wait(1s)
  expect playing(tab) == 2
  tab.click("Pause")
  wait(5s)
  expect playing(tab) == 2
  tab.click("Sail on")
  tab.click("Pause")
  tab.click("Back to the start")
  expect playing(tab) == 0 and tab.is_visible("Set sail")
}

test "the race ends by itself, and can be sailed again" {
  set_time_limit(120s)
  tab = open_piece()
  tab.click("Set sail")
  wait(3m)
  expect playing(tab) == 0
  tab.click("Sail again")
  wait(1s)
  expect playing(tab) == 1
}

test "random use doesn't break the page" {
  set_time_limit(120s)
  tab = open_piece()
  tab.run_random_steps(150)
}
