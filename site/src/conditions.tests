import test_tabs { css, open_tab, wait }
import ./controls { jump }
import ./listener { Listener }
import ./readings { let_stream_catch_up, outline, times }
import ./speaker { Speaker }

with test_tabs, Speaker = Listener {}

test "the lead and the laps decide which phrases could be heard together" {
  tab = open_tab("/")
  expect tab.texts(css(".neighbors b")) == ["Itself", "B", "C"]
  tab.click("1 buoy")
  tab.click("2 laps")
  expect tab.texts(css(".neighbors b")) == ["Itself", "B", "H"]
  expect tab.is_visible("The leader is never more than 1 buoy ahead of the last boat.")
}

test "a longer lead lets the race go on, and one that it's already past recalls it" {
  tab = open_tab("/")
  jump(tab, 240)
  tab.click("3 buoys")
  expect times(tab).starts_with("1:02") and tab.count(css(".toast")) == 0
  tab.click("1 buoy")
  expect times(tab).starts_with("0:00") and tab.has_text(css(".toast"), "back to the start")
}

test "the tempo sets the pulse" {
  tab = open_tab("/")
  tab.type("Tempo", "60")
  expect times(tab) == "0:00 / 4:14"
  tab.click("Set sail")
  wait(1.9s)
  expect Speaker.pulse.calls.map(call => call.args.length) == [500ms, 500ms, 500ms, 500ms]
}

test "less patience shortens the piece, and a new wind changes its shape" {
  tab = open_tab("/")
  tab.type("Patience", "1")
  let_stream_catch_up()
  expect tab.is_visible("about 1 repetition") and times(tab) < "0:00 / 1:30"
  shape = outline(tab, 3)
  tab.click("Change the wind")
  let_stream_catch_up()
  expect outline(tab, 3) != shape
}
