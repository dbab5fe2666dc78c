import random
import test_tabs { BrowserTab, css, open_tab, wait }
import ./controls { jump, open_piece }
import ./hands { cell, click_mouse, drag_mouse, open_phone, point, scroll_foot_to, trace_path }
import ./listener { Listener, keys_heard }
import ./notation
import ./readings { doings }
import ./speaker { Speaker }
import ./strokes { Cell, Stroke }

with test_tabs, Speaker = Listener {}

test "a note is drawn where it's dragged, is heard, and goes at a click" {
  tab = open_tab("/")
  drag_mouse(tab, cell(tab, 2, 64), cell(tab, 4, 65))
  expect tab.value("Notes") == "C4 E4 - - C5 . G4 ."
  (grid, note) = (tab.bounding_box(css(".grid")), tab.bounding_box(css(".note", text: "E")))
  expect ((note.x - grid.x) * 8.0 / grid.width).round() == 1.0
  expect (note.width * 8.0 / grid.width).round() == 3.0
  expect ((note.y - grid.y) * 25.0 / grid.height).round() == 20.0
  expect (tab.bounding_box(css(".keyboard div", text: "E4")).y - note.y).abs() < 1.0

  click_mouse(tab, cell(tab, 3, 64))
  expect tab.value("Notes") == "C4 . . . C5 . G4 ."
  expect Speaker.sample.calls.map(call => call.args.tone.key) == [64]
}

test "a note that's drawn is silent during a race, and sounds once in a pause" {
  set_time_limit(120s)
  tab = open_piece(link: "a.12.________~b.12.________~1.120.4.1.1")
  tab.click("Tap the pulse")
  tab.click("Set sail")
  wait(1s)
  tab.click("Buoy B")
  click_mouse(tab, cell(tab, 2, 72))
  expect tab.value("Notes") == ". C5 . . . . . ." and doings(tab)[0].starts_with("Playing A")
  wait(1s)
  expect tab.is_visible("Pause") and keys_heard() == List.filled(9, List<Int>())
  expect Speaker.sample.calls.is_empty()
  tab.click("Pause")
  click_mouse(tab, cell(tab, 4, 67))
  expect Speaker.sample.calls.map(call => call.args.tone.key) == [67]
}

test "a note whose touch is interrupted is neither kept nor played" {
  tab = open_tab("/")
  tab.finger_down(css(".grid"), 2.0, 2.0)
  expect tab.value("Notes") == "C6 . G4 . C5 . G4 ."
  tab.cancel_touch()
  expect tab.value("Notes") == "C4 . G4 . C5 . G4 ."
  tab.click("Set sail")
  wait(1.1s)
  expect keys_heard() == [[], [], [60], [], [67]]
}

// The first three boats begin on pulses 3, 8 and 13.
test "the grid shows the step that each boat has reached" {
  tab = open_tab("/")
  jump(tab, 14)
  grid = tab.bounding_box(css(".grid"))
  stripes = tab.bounding_boxes(css(".grid .playhead"))
  expect stripes.map(it => ((it.x - grid.x) * 8.0 / grid.width).round()) == [3.0, 6.0, 1.0]
}

fn harsh(tab: BrowserTab) -> Text { tab.texts(css(".harsh-pairings")).join("") }

// Under 1,000 pixels the grid is below "Harsh together", which these notes can give another line.
test "a click that slips sideways writes and erases the note that was pressed" {
  set_time_limit(120s)
  (tab, typed) = (open_tab("/"), open_tab("/", browser: "typist"))
  tab.resize(each(390, 800, 960, 1400), 1000)
  scroll_foot_to(tab, css(".grid"), 1000.0)
  clicks = [
    (2, 73, "C4 C#5 G4 . C5 . G4 ."),
    (4, 66, "C4 C#5 G4 F#4 C5 . G4 ."),
    (4, 66, "C4 C#5 G4 . C5 . G4 ."),
  ]

  for (step, pitch, notes) in clicks {
    before = harsh(tab)
    spot = cell(tab, step, pitch)
    drag_mouse(tab, spot, spot.plus(1.0, 0.0))
    typed.type("Notes", notes)
    expect tab.value("Notes") == notes
    expect harsh(tab) == harsh(typed) and harsh(tab) != before
  }
}

test "a finger that's dragged straight sideways stretches the note that it pressed" {
  set_time_limit(120s)
  tab = open_phone()
  scroll_foot_to(tab, css(".grid"), 844.0)
  trace_path(tab, [cell(tab, 2, 73)])
  trace_path(tab, [cell(tab, 4, 66), cell(tab, 5, 66)])
  expect tab.value("Notes") == "C4 C#5 G4 F#4 - . G4 ."
  tab.click("Undo")
  expect tab.value("Notes") == "C4 C#5 G4 . C5 . G4 ."
}

// A note may move the grid by itself, and a turn of the wheel always does. A run takes seconds, so
// the strokes are drawn from seeds.
test "a stroke goes by where the hand moves, however the page moves under it" {
  set_time_limit(120s)
  width = each(320, 500, 640, 800, 990, 1300)
  var luck = random.new(width)
  tab = open_tab("/")
  tab.resize(width, 800)
  tab.set_frame_rate(4)
  for _ in 0..6 {
    scroll_foot_to(tab, css(".grid"), 700.0)
    pressed = Cell { step: luck.below(7), pitch: 62 + luck.below(21) }
    reached = Cell { step: pressed.step + luck.below(2), pitch: pressed.pitch + luck.below(3) - 1 }
    var stroke = Stroke(notation.parse(tab.value("Notes")), pressed)
    stroke.drag_to(reached)

    end = cell(tab, reached.step + 1, reached.pitch)
    point(tab, cell(tab, pressed.step + 1, pressed.pitch))
    tab.pointer_down()
    if luck.below(2) == 0 { scroll_foot_to(tab, css(".grid"), 740.0) }
    point(tab, end.plus(1.0, 0.0))
    tab.pointer_up()
    expect tab.value("Notes") == notation.write(stroke.phrase())
  }
}

test "a press in any corner of a cell keeps to it, whichever way the hand slips" {
  set_time_limit(120s)
  is_finger = each(false, true)
  tab = if is_finger { open_phone() } else { open_tab("/") }
  slip = if is_finger { 6.0 } else { 2.0 }
  for (x, y) in [(1.0, 1.0), (1.0, -1.0), (-1.0, 1.0), (-1.0, -1.0)] {
    for notes in ["C4 . G4 F#4 C5 . G4 .", "C4 . G4 . C5 . G4 ."] {
      scroll_foot_to(tab, css(".grid"), 700.0)
      grid = tab.bounding_box(css(".grid"))
      corner = cell(tab, 4, 66).plus(x * (grid.width / 16.0 - 1.0), y * (grid.height / 50.0 - 1.0))
      path = [corner, corner.plus(x * slip, y * slip)]
      if is_finger { trace_path(tab, path) } else { drag_mouse(tab, path[0], path[1]) }
      expect tab.value("Notes") == notes
    }
  }
}
