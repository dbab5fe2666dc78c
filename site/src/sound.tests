import test_tabs { open_tab, wait }
import ./controls { open_piece }
import ./listener { Listener, keys_heard }
import ./speaker { Speaker }

with test_tabs, Speaker = Listener {}

test "the first two boats play the first phrase, five pulses and an octave apart" {
  tab = open_tab("/")
  tab.click("Set sail")
  wait(2.7s)
  expect keys_heard() == [[], [], [60], [], [67], [], [72], [48], [67], [55], [60]]
}

test "the pulse doesn't drift, and a pause silences it" {
  tab = open_piece()
  tab.click("Set sail")
  wait(29.9s)
  expect Speaker.pulse.calls.size == 116
  hushes = Speaker.hush.calls.size
  tab.click("Pause")
  wait(5s)
  expect Speaker.pulse.calls.size == 116 and Speaker.hush.calls.size == hushes + 1
}

test "the knock can be turned off" {
  tab = open_tab("/")
  tab.click("Set sail")
  wait(100ms)
  tab.click("Tap the pulse")
  wait(300ms)
  expect Speaker.pulse.calls.map(call => call.args.has_knock) == [true, false]
}

test "P starts the music, which goes on in a hidden tab" {
  tab = open_tab("/")
  tab.press("p")
  tab.hide()
  wait(2.7s)
  expect Speaker.pulse.calls.size == 11
}

// Tern is on the third of A's eight steps, and Petrel has yet to come in.
test "a boat is heard to finish its old phrase, while one that arrives plays the new one" {
  tab = open_tab("/")
  tab.click("Set sail")
  wait(1.1s)
  expect keys_heard() == [[], [], [60], [], [67]]
  tab.type("Notes", "d e f")
  wait(2.1s)
  expect keys_heard()[5..] == [[], [72], [50], [67, 52], [53], [62, 50], [64, 52], [65, 53, 62]]
}

test "P is one press however long it's held" {
  tab = open_tab("/")
  tab.key_down("p")
  for _ in 0..each(1, 10) {
    wait(20ms)
    tab.key_repeat("p")
  }

  tab.key_up("p")
  expect tab.is_visible("Pause") and Speaker.pulse.calls.size == 1
}
