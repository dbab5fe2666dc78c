import test_tabs { BrowserTab, css, open_tab, wait }
import ./listener { Listener, keys_heard }
import ./readings { thickest }
import ./speaker { Speaker }

with test_tabs, Speaker = Listener {}

test "the clock gives the length of what's then played" {
  set_time_limit(120s)
  tab = open_tab("/")
  tab.set_frame_rate(1)
  expect tab.texts(css(".clock")) == ["0:00 / 2:11"]
  tab.click("Set sail")
  wait(130s)
  expect tab.texts(css(".clock")) == ["2:10 / 2:11"] and tab.is_visible("Pause")
  wait(2s)
  expect tab.is_visible("Sail again")
}

test "a jump either way plays just what sailing there does" {
  tab = open_tab("/")
  tab.set_frame_rate(1)
  tab.click("Set sail")
  wait(30s)
  sailed = keys_heard()
  for place in [40, 100] {
    tab.type("Place in the piece", "{place}")
    so_far = keys_heard().size
    wait(3s)
    expect keys_heard()[so_far..so_far + 10] == sailed[place..place + 10]
  }
}

test "each band is as thick as its buoy's crowd" {
  tab = open_tab("/")
  expect [1, 4, 5, 6, 8].map(band => thickest(tab, band)) == [3.0, 1.0, 2.0, 5.0, 4.0]
  expect thickest(tab, 3) >= 10.0
}

test "the playhead is as far across as the race has got" {
  tab = open_tab("/")
  tab.type("Place in the piece", "127")  // A quarter of the piece's 509 pulses.
  across = tab.attribute(css(".heard"), "width")?.to_float() else panic("it has no width")
  expect across.round() == 250.0
}

test "an edit during a race redraws what's to come, and leaves what's been heard" {
  tab = open_tab("/")
  tab.type("Place in the piece", "240")
  tab.press_in("Crowd limit at C", "home")
  tab.press_in("Crowd limit at G", "home")
  expect thickest(tab, 3) >= 10.0 and thickest(tab, 7) == 1.0
}

// Pulse 270 is in the long stretch where D, E and F are played together.
test "after an edit, a jump back goes to the stretch that was clicked, and not to the finish" {
  tab = open_tab("/")
  tab.type("Place in the piece", "400")
  tab.type("Patience", "1")
  tab.type("Place in the piece", "270")
  expect tab.is_visible("Sail on") and tab.has_text(css(".roster"), "Playing E")
}

// How far round the first piece's one lap the boats are, all together.
fn legs_sailed(tab: BrowserTab) -> Int {
  tab.texts(css(".roster small")).sum(doing => {
    if doing == "Home" { return 8 }
    "ABCDEFGH".find_bytes(doing.cut(',').0.cut_last(' ').1 else "A") else panic("that's no buoy")
  })
}

test "whatever the edit, a jump back finds the fleet as far round as the stream showed it" {
  set_time_limit(120s)
  tab = open_tab("/")
  place = each("120", "330")
  tab.type("Place in the piece", place)
  shown = legs_sailed(tab)
  tab.type("Place in the piece", "400")
  (field, text) = each(("Patience", "1"), ("Patience", "8"), ("Notes", "d e"), ("Tempo", "60"))
  tab.type(field, text)
  tab.type("Place in the piece", place)

  // Several boats may leave on one pulse, and so pass that place without stopping on it.
  expect legs_sailed(tab) >= shown
  tab.press_in("Place in the piece", "left")
  expect legs_sailed(tab) <= shown
}
