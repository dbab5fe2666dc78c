import test_tabs { BrowserTab, css, open_tab, wait }
import ./controls { jump }
import ./listener { Listener, keys_heard }
import ./speaker { Speaker }

with test_tabs, Speaker = Listener {}

// The buoys in their order, on which the chart and the cards have to agree.
fn order(tab: BrowserTab) -> Text {
  expect tab.texts(css(".course b")) == tab.texts(css(".buoy"))
  tab.texts(css(".buoy")).join("")
}

test "a new buoy follows the chosen one, and is ready to write" {
  tab = open_tab("/")
  tab.click("Edit phrase C")
  tab.click("Add a buoy")
  expect order(tab) == "ABCIDEFGH" and tab.value("Notes") == ". . . . . . . ."
  tab.click("Add a buoy")
  expect order(tab) == "ABCIJDEFGH" and tab.is_disabled("Add a buoy")
  tab.click("Undo")
  expect order(tab) == "ABCIDEFGH"
}

test "buoys can be taken from under a racing fleet, down to the last two" {
  set_time_limit(120s)
  tab = open_tab("/")
  jump(tab, 420)
  tab.click("Sail on")
  tab.click("Edit phrase H")
  for letter in "HGFEDC".chars { tab.click("Remove {letter}") }
  expect order(tab) == "AB" and tab.is_disabled("Remove B")
  expect tab.is_visible("The leader is never more than 1 buoy ahead of the last boat.")
  wait(1s)
  expect tab.count(css(".chart .playing")) == 1
}

test "a phrase that's moved to the front is played first" {
  tab = open_tab("/")
  tab.press_in(css(".course li:nth-child(2) > button:not(.phrase)"), "space")
  tab.press("left")
  tab.press("space")
  expect order(tab) == "BACDEFGH"
  tab.click("Set sail")
  wait(1s)
  expect keys_heard() == [[], [], [64], [67]]
}

test "a card has its phrase's notes, with the high ones at the top" {
  tab = open_tab("/")
  tab.type("Notes", "C6 . C4")
  notes = ".course li:first-child .phrase rect"
  expect tab.count(css(notes)) == 2
  expect tab.attribute(css("{notes}[x='0']"), "y") == "0"
  expect tab.attribute(css("{notes}[x='2']"), "y") == "24"
}

fn move_first_phrase_along(tab: BrowserTab) {
  tab.press_in(css(".course li:first-child > button:not(.phrase)"), "space")
  tab.press("right")
  tab.press("space")
}

test "after a new buoy is undone, moving a phrase doesn't change which is chosen" {
  tab = open_tab("/")
  tab.click("Add a buoy")
  tab.click("Undo")
  expect tab.is_visible("Remove A")
  move_first_phrase_along(tab)
  expect order(tab) == "BACDEFGH" and tab.is_visible("Remove A")
}

type Loss = by_undo | by_redo | in_another_tab

test "however the chosen buoy goes, the one in its place stays chosen" {
  set_time_limit(120s)
  tab = open_tab("/")
  tab.click("Add a buoy")
  match Loss.all[each(0..Loss.all.size)] {
    :by_undo => tab.click("Undo")
    :by_redo => for it in ["Remove I", "Undo", "Edit phrase I", "Redo"] { tab.click(it) }
    :in_another_tab => {
      other = open_tab("/")
      for it in ["Edit phrase I", "Remove I"] { other.click(it) }
    }
  }

  expect tab.is_visible("Remove A")
  move_first_phrase_along(tab)
  expect tab.is_visible("Remove A")
}
