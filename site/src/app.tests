import test_tabs { BrowserTab, css, open_tab, wait }
import ./controls { open_piece }
import ./links
import ./listener { Listener }
import ./presets { Preset }
import ./readings { limits }

with test_tabs, Speaker = Listener {}

fn playing(tab: BrowserTab) -> Int { tab.count(css(".chart .boat.playing")) }

test "the boats come in one at a time, hold still in a pause, and go back to the start" {
  tab = open_tab("/")
  wait(2s)
  expect tab.count(css(".chart .boat")) == 12 and playing(tab) == 0

  // A pulse is 259 ms, and boats come in on pulses 3, 8 and 13.
  tab.click("Set sail")
  wait(1s)
  expect playing(tab) == 1
  wait(1s)
  expect playing(tab) == 2
  tab.click("Pause")
  wait(5s)
  expect playing(tab) == 2
  tab.click("Sail on")
  tab.click("Pause")
  tab.click("Back to the start")
  expect playing(tab) == 0 and tab.is_visible("Set sail")
}

test "the race ends by itself, and can be sailed again" {
  set_time_limit(120s)
  tab = open_piece()
  tab.click("Set sail")
  wait(3m)
  expect playing(tab) == 0
  tab.click("Sail again")
  wait(1s)
  expect playing(tab) == 1
}

test "on a phone the page fits, and a tap on a buoy brings its phrase into view" {
  tab = open_tab("/")
  tab.resize(390, 800)
  expect not tab.overflows_horizontally(css("html"))
  expect tab.bounding_box(css(".roll")).y > 800.0
  tab.tap("Buoy B")
  wait(1s)
  expect 0.0 < tab.bounding_box(css(".roll")).y < 400.0
  expect tab.value("Notes") == "E4 G4 A4 G4 E5 ."
}

fn bottom_of(tab: BrowserTab, selector: Str) -> F64 {
  box = tab.bounding_box(css(selector))
  box.y + box.height
}

test "a long list of neighbors leaves no band under the chart, and the harsh pairings in sight" {
  tab = open_tab("/#{links.write(Preset.squall.piece())}")
  tab.resize(1280, 800)
  tab.click("Buoy C")
  expect bottom_of(tab, ".editor") > 800.0 and bottom_of(tab, ".harsh-pairings") <= 800.0
  expect bottom_of(tab, ".stage") - bottom_of(tab, ".chart") < 90.0
  expect tab.bounding_box(css(".lists")).y - bottom_of(tab, ".stage") < 20.0
  expect tab.bounding_box(css(".conditions")).y - bottom_of(tab, ".editor") < 20.0
}

test "random use doesn't break the page" {
  set_time_limit(120s)
  tab = open_piece()
  tab.run_random_steps(150)
}

fn piece_shown(tab: BrowserTab) -> Text { "{limits(tab)} {tab.value("Notes")}" }

fn drag_by_finger(tab: BrowserTab, target: Str, meanwhile: fn()) {
  tab.finger_down(target, 5.0, 5.0)
  meanwhile()
  tab.finger_move(target, 90.0, -22.0)
  tab.finger_up()
}

test "a drag belongs to the finger that began it, whatever another finger does there" {
  set_time_limit(120s)
  target = each(css(".grid"), "Crowd limit at A")
  lifts_first = each(true, false)
  alone = open_tab("/", browser: "alone")
  before = piece_shown(alone)
  drag_by_finger(alone, target, () => {})
  expected = piece_shown(alone)
  expect expected != before

  tab = open_tab("/")
  drag_by_finger(tab, target, () => {
    tab.finger_down(target, 25.0, 18.0, finger: 2)
    if lifts_first { tab.finger_up(finger: 2) }
  })

  if not lifts_first { tab.finger_up(finger: 2) }
  expect piece_shown(tab) == expected
  tab.click("Undo")
  expect piece_shown(tab) == before
}

// C could be heard with five phrases, and H with three, so choosing H shortens the editor.
test "at the foot of the page, a buoy stays under the pointer that presses it" {
  set_time_limit(120s)
  tab = open_tab("/")
  tab.resize(1280, 1000)
  tab.click("Buoy C")
  tab.scroll_by(css("html"), 0.0, 2000.0)
  wait(1s)
  (before, editor) = (tab.bounding_box("Buoy H"), tab.bounding_box(css(".editor")))
  tab.hover("Buoy H")
  tab.pointer_down()
  expect tab.bounding_box(css(".editor")).height < editor.height
  expect tab.bounding_box("Buoy H") == before
  tab.pointer_up()
  expect tab.bounding_box("Buoy H") == before

  // The room that was kept goes once it's out of view, and scrolling down makes no more.
  height = tab.bounding_box(css("html")).height
  for distance in [-2000.0, 2000.0, 2000.0] {
    tab.scroll_by(css("html"), 0.0, distance)
    wait(1s)
    expect tab.bounding_box(css("html")).height < height - 10.0
  }
}
