import test_tabs { css, open_tab, role, wait }
import ./controls { jump }
import ./hands { cell, drag_mouse, point }
import ./listener { Listener, keys_heard }
import ./speaker { Speaker }

with test_tabs, Speaker = Listener {}

test "a note is drawn where it's dragged, is heard, and goes at a click" {
  tab = open_tab("/")
  drag_mouse(tab, cell(tab, 2, 64), cell(tab, 4, 65))
  expect tab.value("Notes") == "C4 E4 - - C5 . G4 ."
  (grid, note) = (tab.bounding_box(css(".grid")), tab.bounding_box(css(".note", text: "E")))
  expect ((note.x - grid.x) * 8.0 / grid.width).round() == 1.0
  expect (note.width * 8.0 / grid.width).round() == 3.0
  expect ((note.y - grid.y) * 25.0 / grid.height).round() == 20.0
  expect (tab.bounding_box(css(".keyboard div", text: "E4")).y - note.y).abs() < 1.0

  point(tab, cell(tab, 3, 64))
  tab.pointer_down()
  tab.pointer_up()
  expect tab.value("Notes") == "C4 . . . C5 . G4 ."
  expect Speaker.sample.calls.map(call => call.args.tone.key) == [64]
}

test "a phrase that's typed is drawn and played" {
  tab = open_tab("/")
  tab.type("Notes", "d f#5 -")
  expect tab.texts(css(".note")) == ["D", "F#"] and tab.is_visible("3 steps")
  tab.click("Set sail")
  wait(1.5s)
  expect keys_heard() == [[], [], [62], [78], [], [62]]
  expect Speaker.pulse.calls[3].args.struck[0].pulses == 2
}

test "a misspelling is explained, and leaves the phrase as it last read" {
  tab = open_tab("/")
  tab.type("Notes", "d e")
  tab.type("Notes", "d e x")
  expect tab.texts(css(".notation .danger")) == ["“x” isn't a note from C4 to C6, a dash or a dot."]
  expect tab.texts(css(".note")) == ["D", "E"]
  tab.click("Longer")
  expect tab.value("Notes") == "D4 E4 ." and tab.count(css(".notation .danger")) == 0
}

test "after a misspelling, the phrase that's played is the one that's drawn" {
  tab = open_tab("/")
  tab.type("Notes", "d e x")
  tab.click("Set sail")
  wait(1.1s)
  expect tab.texts(css(".note")) == ["D", "E"] and keys_heard() == [[], [], [62], [64], [62]]
}

test "a note whose touch is interrupted is neither kept nor played" {
  tab = open_tab("/")
  tab.finger_down(css(".grid"), 2.0, 2.0)
  expect tab.value("Notes") == "C6 . G4 . C5 . G4 ."
  tab.cancel_touch()
  expect tab.value("Notes") == "C4 . G4 . C5 . G4 ."
  tab.click("Set sail")
  wait(1.1s)
  expect keys_heard() == [[], [], [60], [], [67]]
}

test "typing stays with its own buoy when another is chosen" {
  tab = open_tab("/")
  tab.type("Notes", "d e")
  tab.click(role(:button, "Buoy B"))
  expect tab.value("Notes") == "E4 G4 A4 G4 E5 ."
  tab.click(role(:button, "Buoy A"))
  expect tab.value("Notes") == "D4 E4" and tab.is_disabled("Shorter")
  tab.click("Longer")
  tab.click("Clear")
  expect tab.value("Notes") == ". . ."
  tab.click("Undo")
  expect tab.value("Notes") == "D4 E4 ."
}

// The first three boats begin on pulses 3, 8 and 13.
test "the grid shows the step that each boat has reached" {
  tab = open_tab("/")
  jump(tab, 14)
  grid = tab.bounding_box(css(".grid"))
  stripes = tab.bounding_boxes(css(".grid .playhead"))
  expect stripes.map(it => ((it.x - grid.x) * 8.0 / grid.width).round()) == [3.0, 6.0, 1.0]
}

test "one slip of the finger doesn't throw away the notes that were typed before it" {
  tab = open_tab("/")
  tab.type("Notes", "c d e f g a b")
  tab.type("Notes", "c d e f g a b h")
  tab.click(role(:button, "Buoy B"))
  tab.click(role(:button, "Buoy A"))
  expect tab.value("Notes") == "C4 D4 E4 F4 G4 A4 B4"
}

type Leaving = to_another_buoy | by_reloading | by_an_edit_that_is_undone

test "whatever the mistake, the notes that were last drawn are kept, and can be undone" {
  set_time_limit(120s)
  tab = open_tab("/")
  tab.type("Notes", "d e - f")
  tab.type("Notes", each("d e - f x", "d e - f7", "d", ""))
  expect tab.count(css(".notation .danger")) == 1 and tab.texts(css(".note")) == ["D", "E", "F"]
  leaving = Leaving.all[each(0..Leaving.all.size)]
  match leaving {
    :to_another_buoy => for it in ["Buoy B", "Buoy A"] { tab.click(role(:button, it)) }
    :by_reloading => tab.reload()
    :by_an_edit_that_is_undone => for it in ["Longer", "Undo"] { tab.click(it) }
  }

  expect tab.value("Notes") == "D4 E4 - F4"
  if leaving is :by_reloading { return }
  tab.click("Undo")
  expect tab.value("Notes") == "C4 . G4 . C5 . G4 ."
}

test "a phrase that's typed too long keeps its first sixteen steps" {
  tab = open_tab("/")
  tab.type("Notes", "d e ".repeat(9))
  expect tab.is_visible("A phrase has 2 to 16 steps, and this has 18.")
  tab.reload()
  expect tab.value("Notes") == "D4 E4 ".repeat(8).trim()
}

test "scrolling past the grid with two fingers leaves the phrase alone" {
  tab = open_tab("/")
  tab.finger_down(css(".grid"), 2.0, 2.0)
  tab.finger_down(css(".grid"), 100.0, 2.0, finger: 2)
  tab.cancel_touch()  // The browser takes over to scroll.
  expect tab.value("Notes") == "C4 . G4 . C5 . G4 ."
}
