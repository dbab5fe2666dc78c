// Ways for page tests to move a mouse or a finger. A hand doesn't follow the page when that moves,
// so these go by places in the window.
import test_tabs { BrowserTab, css, open_blank_tab, wait }
import ./notation

pub data Spot { x: F64, y: F64 }

pub fn Spot.plus(self, x: F64, y: F64) -> Spot { Spot { x: @x + x, y: @y + y } }

pub fn open_phone() -> BrowserTab {
  tab = open_blank_tab()
  tab.add_touch_screen()
  tab.resize(390, 844)
  tab.visit("/")
  tab.set_frame_rate(4)
  tab
}

pub fn scroll(tab: BrowserTab, pixels: F64) {
  tab.scroll_by(css("html"), 0.0, pixels)
  wait(300ms)
}

// Scrolls until the target's lower edge is this far from the top of the window, if it can.
pub fn scroll_foot_to(tab: BrowserTab, target: Str, y: F64) {
  box = tab.bounding_box(target)
  tab.scroll_by(css("html"), 0.0, box.y + box.height - y)
  wait(500ms)
}

// Brings a control just into view, and gives the spot that's this far along it.
pub fn along(tab: BrowserTab, control: Str, share: F64) -> Spot {
  scroll_foot_to(tab, control, 830.0)
  box = tab.bounding_box(control)
  Spot { x: box.x + share * box.width, y: box.y + box.height / 2.0 }
}

// The middle of a cell, where the grid now is. Steps count from 1, and C6 is the top of 25 rows.
pub fn cell(tab: BrowserTab, step: Int, pitch: Int) -> Spot {
  box = tab.bounding_box(css(".grid"))
  steps = notation.parse(tab.value("Notes")).length()
  Spot {
    x: box.x + box.width * (F64(step) - 0.5) / F64(steps),
    y: box.y + box.height * (F64(84 - pitch) + 0.5) / 25.0,
  }
}

fn on_page(tab: BrowserTab, spot: Spot) -> Spot {
  page = tab.bounding_box(css("html"))
  spot.plus(-page.x, -page.y)
}

pub fn point(tab: BrowserTab, spot: Spot) {
  it = on_page(tab, spot)
  tab.point_at(css("html"), it.x, it.y)
}

pub fn click_mouse(tab: BrowserTab, spot: Spot) {
  point(tab, spot)
  tab.pointer_down()
  tab.pointer_up()
}

pub fn drag_mouse(tab: BrowserTab, from: Spot, to: Spot) {
  point(tab, from)
  tab.pointer_down()
  point(tab, to)
  tab.pointer_up()
}

pub fn touch(tab: BrowserTab, spot: Spot) {
  it = on_page(tab, spot)
  tab.finger_down(css("html"), it.x, it.y)
}

pub fn slide(tab: BrowserTab, spot: Spot) {
  it = on_page(tab, spot)
  tab.finger_move(css("html"), it.x, it.y)
}

// Puts a finger on the first spot, slides it through the rest, and lifts it.
pub fn trace_path(tab: BrowserTab, path: [Spot]) {
  touch(tab, path[0])
  for spot in path[1..] { slide(tab, spot) }
  tab.finger_up()
}
