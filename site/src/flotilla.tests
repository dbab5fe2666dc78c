import test_tabs { BoundingBox, BrowserTab, css, open_tab, wait }
import ./controls { jump, open_piece }

with test_tabs

fn number(tab: BrowserTab, target: Str, name: Str) -> F64 {
  tab.attribute(target, name)?.to_float() else panic("there's no such number")
}

// How far a boat is outside the first buoy's ring. It's negative for one that's inside.
fn beyond_ring(tab: BrowserTab, boat: Str) -> F64 {
  transform = tab.attribute(css("[data-boat={boat}]"), "transform") else panic("it isn't placed")
  numbers =
    transform["translate(".size..transform.size - 1].words().list().filter_map(it => it.to_float())
  ring = css(`.ring[r="56"]`)
  center = Point { x: number(tab, ring, "cx"), y: number(tab, ring, "cy") }
  center.distance_to(Point { x: numbers[0], y: numbers[1] }) - 56.0
}

test "a boat plays inside its buoy's ring, waits just outside it, and is moored far off" {
  tab = open_tab("/")
  tab.set_frame_rate(10)
  jump(tab, 21)
  wait(5s)
  expect beyond_ring(tab, "tern") < 0.0
  expect 0.0 < beyond_ring(tab, "gannet") < 30.0
  expect beyond_ring(tab, "eider") > 100.0
}

fn let_boats_glide(tab: BrowserTab) {
  tab.set_frame_rate(5)
  wait(6s)
}

// Tern is alone at B by then, whose ring is the one with a limit of 3.
test "a boat that's resting, or keeping quiet, lies outside a ring that has room for it" {
  (setting, look) = each(("x1", "resting"), ("alone", "waiting"))
  tab = open_piece(link: "a.1.ACEFHJLMACEFHJLM.x1~b.3.HJ.{setting}~0.120.3.1.1", at: 33)
  let_boats_glide(tab)
  expect tab.count(css("[data-boat=tern] .{look}")) == 1 and 0.0 < beyond_ring(tab, "tern") < 30.0
}

// The whole fleet is at A, or else at B, with some boats inside the ring and the rest outside.
test "no boat lies under a tag or a sign, or off the chart" {
  set_time_limit(120s)
  (width, height) = each((1280, 800), (390, 800))
  (link, pulse) = each(
    ("a.1.ACEFHJLMACEFHJLM~b.1.HJ~0.120.8.1.1", 60),
    ("a.1.ACEFHJLMACEFHJLM.alone.x16~b.1.HJ~0.120.8.1.1", 60),
    ("a.12.ACEFHJLMACEFHJLM.x16~b.1.HJ~0.120.8.1.1", 60),
    ("a.1.ACEFHJLM.alone.x1~b.12.HJ.x1~0.120.8.1.1", 95),
  )

  tab = open_piece(link: link, at: pulse)
  let_boats_glide(tab)
  tab.resize(width, height)
  wait(1s)
  chart = tab.bounding_box(css(".chart"))
  var covers = List<BoundingBox>()
  for part in [
    ":nth-of-type(1) .tag",
    ":nth-of-type(1) .sign",
    ":nth-of-type(2) .tag",
    ":nth-of-type(2) .sign",
  ] {
    if tab.count(css(".marker{part}")) > 0 { covers.push(tab.bounding_box(css(".marker{part}"))) }
  }

  for crew in Crew.all {
    boat = tab.bounding_box(css("[data-boat={crew.name}] .boat"))
    expect covers.size >= 2 and covers.all(it => overlap(it, boat) == 0.0)
    expect overlap(chart, boat) > 0.99 * boat.width * boat.height
  }
}

fn overlap(a: BoundingBox, b: BoundingBox) -> F64 {
  across = min(a.x + a.width, b.x + b.width) - max(a.x, b.x)
  down = min(a.y + a.height, b.y + b.height) - max(a.y, b.y)
  max(across, 0.0) * max(down, 0.0)
}
