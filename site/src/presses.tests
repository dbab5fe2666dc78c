// How a press is told from a scroll, and which pointer a drag belongs to.
import random
import test_tabs { BrowserTab, css, open_tab, wait }
import ./hands {
  Spot, along, cell, open_phone, point, scroll, scroll_foot_to, slide, touch, trace_path,
}
import ./listener { Listener, keys_heard }
import ./presets { Preset }
import ./races { Race }
import ./readings { limits, stream, times }
import ./speaker { Speaker }
import ./tones

with test_tabs, Speaker = Listener {}

fn by_finger(id: Int, x: F64 = 0.0, y: F64 = 0.0) -> PointerEvent {
  PointerEvent { id, touch: true, client_x: x, client_y: y }
}

test "a finger on a slider is in doubt until it has gone 16 pixels, and more across than down" {
  var press = Press(:slider)
  expect press.land(by_finger(1)) is :nothing
  expect press.move(each(by_finger(1, x: 15.0), by_finger(1, x: 20.0, y: 20.0))) is :nothing
  expect press.move(by_finger(1, x: -16.0)) is :accepted(_) and press.lift(by_finger(1)) is :let_go
}

test "a finger that has scrolled does nothing more until it's forgotten" {
  var press = Press(:slider)
  press.land(by_finger(1))
  expect press.give_up() is :nothing
  expect press.move(by_finger(1, x: 99.0)) is :nothing and press.lift(by_finger(1)) is :nothing
  expect press.may_be_a_scroll()
  press.forget()
  expect not press.may_be_a_scroll()
}

test "a second finger takes over a slider, but not a buoy" {
  var slider = Press(:slider), buoy = Press(:buoy)
  for id in [1, 2] {
    slider.land(by_finger(id))
    buoy.land(by_finger(id))
  }

  expect slider.lift(by_finger(2)) is :tapped(drag) and drag.start.id == 2
  expect buoy.lift(by_finger(2)) is :nothing and buoy.lift(by_finger(1)) is :let_go
}

fn scrolled(tab: BrowserTab) -> F64 { -tab.bounding_box(css("html")).y }

// Tempo is so near the foot that the page stops short of the whole swipe.
fn scroll_from(tab: BrowserTab, spot: Spot) {
  before = scrolled(tab)
  trace_path(tab, [spot, spot.plus(0.0, -150.0)])
  expect scrolled(tab) > before + 40.0
}

fn scroll_from_all_four(tab: BrowserTab) {
  for control in ["Tempo", "Patience", stream] { scroll_from(tab, along(tab, control, 0.9)) }
  scroll_foot_to(tab, css(".grid"), 700.0)
  scroll_from(tab, cell(tab, 2, 78))
}

fn slider_readings(tab: BrowserTab) -> Text { tab.texts(css(".reading")).join(", ") }

test "a scroll from a slider, the stream or the grid changes nothing, and sounds no note" {
  set_time_limit(120s)
  tab = open_phone()
  scroll_from_all_four(tab)
  expect slider_readings(tab) == "about 5 repetitions, 116 beats a minute"
  expect ["Tempo", "Patience", stream].map(it => tab.value(it)) == ["116", "5", "0"]
  expect times(tab) == "0:00 / 2:11" and tab.value("Notes") == "C4 . G4 . C5 . G4 ."
  expect tab.is_disabled("Undo") and Speaker.sample.calls.is_empty()

  // The slider still takes a key afterward.
  tab.press_in("Tempo", "right")
  tab.reload()
  expect tab.value("Tempo") == "117"
}

test "a race plays on through those scrolls, from where it was" {
  set_time_limit(120s)
  tab = open_phone()
  tab.tap("Set sail")
  scroll_from_all_four(tab)
  wait(1s)
  expect tab.is_visible("Pause") and tab.value(stream) == "{Speaker.pulse.calls.size}"
  expect slider_readings(tab) == "about 5 repetitions, 116 beats a minute"
    and tab.is_disabled("Undo")
}

test "a second finger that lands on a slider during a scroll leaves it alone" {
  set_time_limit(120s)
  tab = open_phone()
  margin = along(tab, "Tempo", 0.0).plus(-20.0, -300.0)
  touch(tab, margin)
  slide(tab, margin.plus(0.0, -40.0))
  tab.finger_down("Tempo", 300.0, 8.0, finger: 2)
  for finger in [2, 1] { tab.finger_up(finger: finger) }
  expect tab.value("Tempo") == "116" and tab.is_disabled("Undo")
}

test "a tap and a sideways drag set a slider, and each is one step to undo" {
  set_time_limit(120s)
  (slider, first, tapped, dragged) =
    each(("Tempo", "116", "170", "82"), ("Patience", "5", "7", "2"))
  tab = open_phone()
  trace_path(tab, [along(tab, slider, 0.9)])
  expect tab.value(slider) == tapped
  trace_path(tab, [along(tab, slider, 0.9), along(tab, slider, 0.2)])
  expect tab.value(slider) == dragged
  for earlier in [tapped, first] {
    tab.click("Undo")
    expect tab.value(slider) == earlier
  }

  expect tab.is_disabled("Undo")
}

test "a mouse sets a slider as it's pressed, and its whole drag is one step to undo" {
  set_time_limit(120s)
  tab = open_tab("/")
  tab.resize(1280, 844)
  point(tab, along(tab, "Tempo", 0.9))
  tab.pointer_down()
  expect slider_readings(tab) == "about 5 repetitions, 171 beats a minute"
  point(tab, along(tab, "Tempo", 0.2))
  tab.pointer_up()
  expect slider_readings(tab) == "about 5 repetitions, 82 beats a minute"
  tab.press("ctrl+z")
  expect tab.value("Tempo") == "116" and tab.is_disabled("Undo")
}

// A page test can only right-click the middle of the grid, where A has its C5.
test "a right click erases no note, and chooses no buoy" {
  set_time_limit(120s)
  tab = open_tab("/")
  tab.right_click(css(".grid"))
  tab.right_click("Buoy C")
  expect tab.is_visible("Remove A") and tab.value("Notes") == "C4 . G4 . C5 . G4 ."
  expect tab.is_disabled("Undo")
}

test "a finger still jumps along the stream, writes a note and raises a limit" {
  set_time_limit(120s)
  tab = open_phone()
  trace_path(tab, [along(tab, stream, 0.9)])
  expect times(tab) == "1:58 / 2:11"
  trace_path(tab, [along(tab, stream, 0.5), along(tab, stream, 0.2)])
  expect times(tab) == "0:26 / 2:11"

  scroll_foot_to(tab, css(".grid"), 700.0)
  trace_path(tab, [cell(tab, 2, 72)])
  expect tab.value("Notes") == "C4 C5 G4 . C5 . G4 ."
  expect Speaker.sample.calls.map(call => call.args.tone.key) == [72]

  buoy = along(tab, "Buoy D", 0.5)
  trace_path(tab, [buoy, buoy.plus(0.0, -45.0)])
  expect limits(tab) == "3 7 12 6 2 5 12 4"
}

// Scrolls from somewhere on each match, and calls `check` after each. A real finger may rest and
// waver before it sets off, and may go at a slant.
fn scroll_from_each(tab: BrowserTab, controls: Str, seed: Int, check: fn()) {
  var luck = random.new(seed)
  for i in 0..tab.count(controls) {
    scroll(tab, tab.bounding_boxes(controls)[i].y - 250.0)
    box = tab.bounding_boxes(controls)[i]
    start = Spot { x: box.x + box.width * luck.float(), y: box.y + box.height * luck.float() }
    inward = if start.x < 195.0 { 1.0 } else { -1.0 }
    rise = if start.y < 422.0 { 120.0 } else { -120.0 }
    touch(tab, start)
    wait(100ms * luck.below(5))
    slide(tab, start.plus(inward * F64(luck.below(8)), 0.0))
    slide(tab, start.plus(inward * F64(luck.below(50)), rise))
    tab.finger_up()
    check()
  }
}

// A buoy and a phrase's grip are left out, since a finger drags those up and down. After the finish
// any edit lines the fleet up, so even one that's taken back would show.
test "no scroll changes what the page shows or keeps, whichever control it starts on" {
  set_time_limit(120s)
  controls = each("input", "select, .grid", "header button", ":is(.controls, .segmented) button")
  tab = open_phone()
  tab.press_in(stream, "end")
  before = tab.screen()
  scroll_from_each(tab, css(controls), 1, () => {
    expect tab.screen() == before and tab.stored(:local, "piece") is none
    expect Speaker.sample.calls.is_empty()
  })
}

test "no scroll changes a note of the race that's playing" {
  set_time_limit(120s)
  tab = open_phone()
  tab.tap("Set sail")
  hushes = Speaker.hush.calls.size
  var untouched = Race(Preset.harbor.piece())
  scroll_from_each(tab, css("[type=range], .grid"), each(0..3), () => {
    for keys in keys_heard()[untouched.pulse..] {
      untouched.advance()
      expect keys == tones.struck(untouched).map(tone => tone.key)
    }

    expect Speaker.pulse.calls.all(call => call.args.length == untouched.piece.pulse_length())
    expect tab.value(stream) == "{untouched.pulse}" and Speaker.hush.calls.size == hushes
  })
}

test "scrolling past the grid with two fingers leaves the phrase alone" {
  tab = open_tab("/")
  tab.finger_down(css(".grid"), 2.0, 2.0)
  tab.finger_down(css(".grid"), 100.0, 2.0, finger: 2)
  tab.cancel_touch()  // The browser takes over to scroll.
  expect tab.value("Notes") == "C4 . G4 . C5 . G4 ."
}

fn piece_shown(tab: BrowserTab) -> Text { "{limits(tab)} {tab.value("Notes")}" }

fn drag_by_finger(tab: BrowserTab, target: Str, meanwhile: fn()) {
  tab.finger_down(target, 5.0, 5.0)
  meanwhile()
  tab.finger_move(target, 90.0, -22.0)
  tab.finger_up()
}

test "a drag belongs to the finger that began it, whatever another finger does there" {
  set_time_limit(120s)
  target = each(css(".grid"), "Crowd limit at A")
  lifts_first = each(true, false)
  alone = open_tab("/", browser: "alone")
  before = piece_shown(alone)
  drag_by_finger(alone, target, () => {})
  expected = piece_shown(alone)
  expect expected != before

  tab = open_tab("/")
  drag_by_finger(tab, target, () => {
    tab.finger_down(target, 25.0, 18.0, finger: 2)
    if lifts_first { tab.finger_up(finger: 2) }
  })

  if not lifts_first { tab.finger_up(finger: 2) }
  expect piece_shown(tab) == expected
  tab.click("Undo")
  expect piece_shown(tab) == before
}
