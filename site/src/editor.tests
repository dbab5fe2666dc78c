import test_tabs { css, open_tab, role, wait }
import ./listener { Listener, keys_heard }
import ./speaker { Speaker }

with test_tabs, Speaker = Listener {}

test "a phrase that's typed is drawn and played" {
  tab = open_tab("/")
  tab.type("Notes", "d f#5 -")
  expect tab.texts(css(".note")) == ["D", "F#"] and tab.is_visible("3 steps")
  tab.click("Set sail")
  wait(1.5s)
  expect keys_heard() == [[], [], [62], [78], [], [62]]
  expect Speaker.pulse.calls[3].args.struck[0].pulses == 2
}

test "a misspelling is explained, and leaves the phrase as it last read" {
  tab = open_tab("/")
  tab.type("Notes", "d e")
  tab.type("Notes", "d e x")
  expect tab.texts(css(".notation .danger")) == ["“x” isn't a note from C4 to C6, a dash or a dot."]
  expect tab.texts(css(".note")) == ["D", "E"]
  tab.click("Longer")
  expect tab.value("Notes") == "D4 E4 ." and tab.count(css(".notation .danger")) == 0
}

test "after a misspelling, the phrase that's played is the one that's drawn" {
  tab = open_tab("/")
  tab.type("Notes", "d e x")
  tab.click("Set sail")
  wait(1.1s)
  expect tab.texts(css(".note")) == ["D", "E"] and keys_heard() == [[], [], [62], [64], [62]]
}

test "typing stays with its own buoy when another is chosen" {
  tab = open_tab("/")
  tab.type("Notes", "d e")
  tab.click(role(:button, "Buoy B"))
  expect tab.value("Notes") == "E4 G4 A4 G4 E5 ."
  tab.click(role(:button, "Buoy A"))
  expect tab.value("Notes") == "D4 E4" and tab.is_disabled("Shorter")
  tab.click("Longer")
  tab.click("Clear")
  expect tab.value("Notes") == ". . ."
  tab.click("Undo")
  expect tab.value("Notes") == "D4 E4 ."
}

test "one slip of the finger doesn't throw away the notes that were typed before it" {
  tab = open_tab("/")
  tab.type("Notes", "c d e f g a b")
  tab.type("Notes", "c d e f g a b h")
  tab.click(role(:button, "Buoy B"))
  tab.click(role(:button, "Buoy A"))
  expect tab.value("Notes") == "C4 D4 E4 F4 G4 A4 B4"
}

type Leaving = to_another_buoy | by_reloading | by_an_edit_that_is_undone

test "whatever the mistake, the notes that were last drawn are kept, and can be undone" {
  set_time_limit(120s)
  tab = open_tab("/")
  tab.type("Notes", "d e - f")
  tab.type("Notes", each("d e - f x", "d e - f7", "d", ""))
  expect tab.count(css(".notation .danger")) == 1 and tab.texts(css(".note")) == ["D", "E", "F"]
  leaving = Leaving.all[each(0..Leaving.all.size)]
  match leaving {
    :to_another_buoy => for it in ["Buoy B", "Buoy A"] { tab.click(role(:button, it)) }
    :by_reloading => tab.reload()
    :by_an_edit_that_is_undone => for it in ["Longer", "Undo"] { tab.click(it) }
  }

  expect tab.value("Notes") == "D4 E4 - F4"
  if leaving is :by_reloading { return }
  tab.click("Undo")
  expect tab.value("Notes") == "C4 . G4 . C5 . G4 ."
}

test "a phrase that's typed too long keeps its first sixteen steps" {
  tab = open_tab("/")
  tab.type("Notes", "d e ".repeat(9))
  expect tab.is_visible("A phrase has 2 to 16 steps, and this has 18.")
  tab.reload()
  expect tab.value("Notes") == "D4 E4 ".repeat(8).trim()
}
