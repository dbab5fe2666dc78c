import test_tabs { BrowserTab, css, open_tab, wait }
import ./controls { open_piece }
import ./listener { Listener }
import ./readings { limits, thickest }
import ./speaker { Speaker }

with test_tabs, Speaker = Listener {}

// Presses on a buoy, and moves up by this many pixels without letting go.
fn pull_up(tab: BrowserTab, buoy: Str, pixels: F64) {
  tab.point_at(buoy, 10.0, 10.0)
  tab.pointer_down()
  tab.point_at(buoy, 10.0, 10.0 - pixels / 2.0)
  tab.point_at(buoy, 10.0, 10.0 - pixels)
}

test "a drag reshapes the ring and the timeline as it goes, and is one step to undo" {
  tab = open_tab("/")
  pull_up(tab, "Buoy C", -90.0)
  expect limits(tab) == "3 7 2 1 2 5 12 4" and thickest(tab, 3) == 2.0
  expect tab.count(css(`.ring[r="52"]`)) == 2
  tab.pointer_up()
  tab.click("Undo")
  expect limits(tab) == "3 7 12 1 2 5 12 4" and thickest(tab, 3) >= 10.0
  expect tab.is_disabled("Undo")
  tab.press("ctrl+shift+z")
  expect limits(tab) == "3 7 2 1 2 5 12 4"
}

test "Escape calls a drag off" {
  tab = open_tab("/")
  pull_up(tab, "Buoy F", 200.0)
  expect limits(tab) == "3 7 12 1 2 12 12 4" and thickest(tab, 6) > 5.0
  tab.press("escape")
  expect thickest(tab, 6) == 5.0
  tab.point_at("Buoy F", 10.0, 40.0)
  tab.pointer_up()
  expect limits(tab) == "3 7 12 1 2 5 12 4" and tab.is_disabled("Undo")
}

test "a touch that's interrupted changes nothing" {
  tab = open_tab("/")
  tab.finger_down("Crowd limit at A", 10.0, 10.0)
  tab.finger_move("Crowd limit at A", 10.0, -17.0)
  expect limits(tab) == "6 7 12 1 2 5 12 4" and thickest(tab, 1) == 6.0
  tab.cancel_touch()
  expect limits(tab) == "3 7 12 1 2 5 12 4" and thickest(tab, 1) == 3.0
}

test "the keys set a limit, and the fleet obeys it without starting over" {
  tab = open_piece()
  tab.click("Set sail")
  wait(1s)
  for _ in 0..3 { tab.press_in("Crowd limit at A", "down") }
  expect limits(tab) == "1 7 12 1 2 5 12 4"
  wait(1s)
  expect tab.count(css(".chart .playing")) == 1 and tab.count(css(".chart .waiting")) == 1
}

test "a key that can't raise a limit any further isn't a step to undo" {
  tab = open_tab("/")
  for (key, limit) in [("end", 12), ("right", 12), ("left", 11), ("ctrl+z", 12), ("ctrl+z", 3)] {
    tab.press_in("Crowd limit at A", key)
    expect limits(tab) == "{limit} 7 12 1 2 5 12 4"
  }

  expect tab.is_disabled("Undo")
}

test "the chart shows each buoy's settings, whichever is chosen" {
  tab = open_tab("/#a.6.A-~b.1.H-.alone~c.6.C-.x16~d.12.E-.alone.x1~0.120.3.1.1")
  expect tab.texts(css(".marker")).map(it => it.words().list().join(""))
    == ["A6", "B1alone", "C6×16", "D12alone×1"]
  expect tab.count(css(".ring.alone")) == 2 and tab.count(css(`.ring.alone[r="48"]`)) == 1
  tab.click("Heard alone")
  expect tab.count(css(".sign")) == 4 and tab.count(css(".ring.alone")) == 3
}
