// How the page fits its window, and the room that it keeps at its foot.
import random
import test_tabs { BrowserTab, css, open_blank_tab, open_tab, wait }
import ./hands { scroll }
import ./links
import ./listener { Listener }
import ./presets { Preset }
import ./speaker { Speaker }

with test_tabs, Speaker = Listener {}

test "on a phone the page fits, and a tap on a buoy brings its phrase into view" {
  tab = open_tab("/")
  tab.resize(390, 800)
  expect not tab.overflows_horizontally(css("html"))
  expect tab.bounding_box(css(".roll")).y > 800.0
  tab.tap("Buoy B")
  wait(1s)
  expect 0.0 < tab.bounding_box(css(".roll")).y < 400.0
  expect tab.value("Notes") == "E4 G4 A4 G4 E5 ."
}

fn bottom_of(tab: BrowserTab, selector: Str) -> F64 {
  box = tab.bounding_box(css(selector))
  box.y + box.height
}

test "a long list of neighbors leaves no band under the chart, and the harsh pairings in sight" {
  tab = open_tab("/#{links.write(Preset.squall.piece())}")
  tab.resize(1280, 800)
  tab.click("Buoy C")
  expect bottom_of(tab, ".editor") > 800.0 and bottom_of(tab, ".harsh-pairings") <= 800.0
  expect bottom_of(tab, ".stage") - bottom_of(tab, ".chart") < 90.0
  expect tab.bounding_box(css(".lists")).y - bottom_of(tab, ".stage") < 20.0
  expect tab.bounding_box(css(".conditions")).y - bottom_of(tab, ".editor") < 20.0
}

test "the two settings don't run into each other on a small phone" {
  set_time_limit(120s)
  tab = open_tab("/")
  tab.resize(320, 700)
  for i in [1, 2] {
    expect not tab.overflows_horizontally(css(".settings > :nth-child({i}) label"))
  }

  expect not tab.overflows_horizontally(css("html"))
}

fn resize(tab: BrowserTab, size: (Int, Int)) {
  tab.resize(size.0, size.1)
  wait(300ms)
}

// The page is as long as one that's opened at this size, and fills the window but for its margin.
fn expect_as_fresh(tab: BrowserTab, size: (Int, Int)) {
  fresh = open_blank_tab()
  fresh.resize(size.0, size.1)
  fresh.visit("/")
  expect (tab.bounding_box(css("html")).height - fresh.bounding_box(css("html")).height).abs() < 1.0
  fresh.close()
  panels = tab.bounding_box(css("main"))
  expect panels.y + panels.height > F64(size.1) - 50.0
}

test "after the window is widened at the foot of the page, the page is in view and no longer" {
  set_time_limit(120s)
  (from, to) = each(((500, 700), (1400, 700)), ((640, 800), (1280, 800)), ((375, 667), (667, 375)))
  tab = open_tab("/")
  resize(tab, from)
  scroll(tab, 9000.0)
  resize(tab, to)
  expect_as_fresh(tab, to)
}

// The widths are on both sides of each change of layout. A run takes seconds, so it's from a seed.
test "whatever scrolls and sizes came before, a resized page is as long as a fresh one" {
  set_time_limit(120s)
  var luck = random.new(each(0..3))
  widths = [320, 599, 600, 999, 1000, 1900]
  tab = open_tab("/")
  for _ in 0..5 {
    scroll(tab, [-700.0, 900.0, 9000.0, 9000.0][luck.below(4)])
    size = (widths[luck.below(widths.size)], 300 + luck.below(700))
    resize(tab, size)
    expect_as_fresh(tab, size)
  }
}

// C could be heard with five phrases, and H with three, so choosing H shortens the editor.
test "at the foot of the page, a buoy stays under the pointer that presses it" {
  set_time_limit(120s)
  tab = open_tab("/")
  tab.resize(1280, 1000)
  tab.click("Buoy C")
  tab.scroll_by(css("html"), 0.0, 2000.0)
  wait(1s)
  (before, editor) = (tab.bounding_box("Buoy H"), tab.bounding_box(css(".editor")))
  tab.hover("Buoy H")
  tab.pointer_down()
  expect tab.bounding_box(css(".editor")).height < editor.height
  expect tab.bounding_box("Buoy H") == before
  tab.pointer_up()
  expect tab.bounding_box("Buoy H") == before

  // The room that was kept goes once it's out of view, and scrolling down makes no more.
  height = tab.bounding_box(css("html")).height
  for distance in [-2000.0, 2000.0, 2000.0] {
    tab.scroll_by(css("html"), 0.0, distance)
    wait(1s)
    expect tab.bounding_box(css("html")).height < height - 10.0
  }
}

test "a buoy at the foot stays under the pointer after a change of size, with no scroll since" {
  set_time_limit(120s)
  tab = open_tab("/")
  resize(tab, each((1280, 1010), (1280, 960), (1600, 1000), (640, 800)))
  tab.click("Buoy C")
  scroll(tab, 9000.0)
  resize(tab, (1280, 1000))
  before = tab.bounding_box("Buoy H")
  expect before.y > 0.0
  tab.hover("Buoy H")
  tab.pointer_down()
  wait(300ms)
  expect tab.bounding_box("Buoy H") == before
}
