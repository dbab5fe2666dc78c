import test_tabs { BrowserTab, css, open_blank_tab, open_tab, wait }
import ./listener { Listener }
import ./speaker { Speaker }

with test_tabs, Speaker = Listener {}

fn resize(tab: BrowserTab, size: (Int, Int)) {
  tab.resize(size.0, size.1)
  wait(300ms)
}

fn scroll(tab: BrowserTab, pixels: F64) {
  tab.scroll_by(css("html"), 0.0, pixels)
  wait(300ms)
}

// The page is as long as one that's opened at this size, and fills the window but for its margin.
fn expect_as_fresh(tab: BrowserTab, size: (Int, Int)) {
  fresh = open_blank_tab()
  fresh.resize(size.0, size.1)
  fresh.visit("/")
  expect (tab.bounding_box(css("html")).height - fresh.bounding_box(css("html")).height).abs() < 1.0
  fresh.close()
  panels = tab.bounding_box(css("main"))
  expect panels.y + panels.height > F64(size.1) - 50.0
}

test "after the window is widened at the foot of the page, the page is in view and no longer" {
  set_time_limit(120s)
  (from, to) = each(((500, 700), (1400, 700)), ((640, 800), (1280, 800)), ((375, 667), (667, 375)))
  tab = open_tab("/")
  resize(tab, from)
  scroll(tab, 9000.0)
  resize(tab, to)
  expect_as_fresh(tab, to)
}
