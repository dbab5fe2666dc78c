import test_tabs { BrowserTab, css, open_tab, wait }

with test_tabs

fn number(tab: BrowserTab, target: Str, name: Str) -> F64 {
  tab.attribute(target, name)?.to_float() else panic("there's no such number")
}

// How far a boat is outside the first buoy's ring. It's negative for one that's inside.
fn beyond_ring(tab: BrowserTab, boat: Str) -> F64 {
  transform = tab.attribute(css("[data-boat={boat}]"), "transform") else panic("it isn't placed")
  numbers =
    transform["translate(".size..transform.size - 1].words().list().filter_map(it => it.to_float())
  ring = css(`.ring[r="56"]`)
  center = Point { x: number(tab, ring, "cx"), y: number(tab, ring, "cy") }
  center.distance_to(Point { x: numbers[0], y: numbers[1] }) - 56.0
}

test "a boat plays inside its buoy's ring, waits just outside it, and is moored far off" {
  tab = open_tab("/")
  tab.set_frame_rate(10)
  tab.type("Place in the piece", "21")
  wait(5s)
  expect beyond_ring(tab, "tern") < 0.0
  expect 0.0 < beyond_ring(tab, "gannet") < 30.0
  expect beyond_ring(tab, "eider") > 100.0
}
