import random
import test_tabs { BrowserTab, css, open_blank_tab, open_tab, wait }
import ./hands { scroll }
import ./listener { Listener }
import ./speaker { Speaker }

with test_tabs, Speaker = Listener {}

fn resize(tab: BrowserTab, size: (Int, Int)) {
  tab.resize(size.0, size.1)
  wait(300ms)
}

// The page is as long as one that's opened at this size, and fills the window but for its margin.
fn expect_as_fresh(tab: BrowserTab, size: (Int, Int)) {
  fresh = open_blank_tab()
  fresh.resize(size.0, size.1)
  fresh.visit("/")
  expect (tab.bounding_box(css("html")).height - fresh.bounding_box(css("html")).height).abs() < 1.0
  fresh.close()
  panels = tab.bounding_box(css("main"))
  expect panels.y + panels.height > F64(size.1) - 50.0
}

test "after the window is widened at the foot of the page, the page is in view and no longer" {
  set_time_limit(120s)
  (from, to) = each(((500, 700), (1400, 700)), ((640, 800), (1280, 800)), ((375, 667), (667, 375)))
  tab = open_tab("/")
  resize(tab, from)
  scroll(tab, 9000.0)
  resize(tab, to)
  expect_as_fresh(tab, to)
}

// The widths are on both sides of each change of layout. A run takes seconds, so it's from a seed.
test "whatever scrolls and sizes came before, a resized page is as long as a fresh one" {
  set_time_limit(120s)
  var luck = random.new(each(0..3))
  widths = [320, 599, 600, 999, 1000, 1900]
  tab = open_tab("/")
  for _ in 0..5 {
    scroll(tab, [-700.0, 900.0, 9000.0, 9000.0][luck.below(4)])
    size = (widths[luck.below(widths.size)], 300 + luck.below(700))
    resize(tab, size)
    expect_as_fresh(tab, size)
  }
}

// C could be heard with five phrases, and H with three, so choosing H shortens the editor.
test "a buoy at the foot stays under the pointer after a change of size, with no scroll since" {
  set_time_limit(120s)
  tab = open_tab("/")
  resize(tab, each((1280, 1010), (1280, 960), (1600, 1000), (640, 800)))
  tab.click("Buoy C")
  scroll(tab, 9000.0)
  resize(tab, (1280, 1000))
  before = tab.bounding_box("Buoy H")
  expect before.y > 0.0
  tab.hover("Buoy H")
  tab.pointer_down()
  wait(300ms)
  expect tab.bounding_box("Buoy H") == before
}
