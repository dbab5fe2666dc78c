import test_tabs { css, open_tab }
import ./readings { limits, thickest }

with test_tabs

test "the piece is still there after a reload" {
  tab = open_tab("/")
  tab.type("Notes", "d e -")
  tab.press_in("Crowd limit at C", "home")
  tab.reload()
  expect tab.value("Notes") == "D4 E4 -" and limits(tab) == "3 7 1 1 2 5 12 4"
  expect thickest(tab, 3) == 1.0
}

test "notes that were still being typed are kept too" {
  tab = open_tab("/")
  tab.type("Notes", "d e -")
  tab.reload()
  expect tab.value("Notes") == "D4 E4 -"
}

test "a second tab takes up an edit, and can't undo over it" {
  (first, second) = (open_tab("/"), open_tab("/"))
  second.press_in("Crowd limit at A", "up")
  first.press_in("Crowd limit at C", "home")
  expect limits(second) == "4 7 1 1 2 5 12 4" and thickest(second, 3) == 1.0
  expect second.is_disabled("Undo")
}

test "a saved piece that breaks the rules isn't played" {
  tab = open_tab("/")
  tab.press_in("Crowd limit at A", "up")
  text = tab.stored(:local, "piece") else panic("nothing was saved")
  (good, bad) =
    each((`"limit":7`, `"limit":0`), (`"flag":"b"`, `"flag":"a"`), (`"lead":2`, `"lead":9`))
  tab.store(:local, "piece", text.replace(good, bad))
  tab.reload()
  expect limits(tab) == "3 7 12 1 2 5 12 4"
}

test "what's played matches what's shown even if it can't be saved" {
  tab = open_tab("/")
  tab.set_storage_full(true)
  tab.press_in("Crowd limit at C", "home")
  expect limits(tab) == "3 7 1 1 2 5 12 4" and thickest(tab, 3) == 1.0
}

test "a preset replaces the piece, and Undo brings that back" {
  tab = open_tab("/")
  tab.type("Notes", "d e")
  tab.type("Place in the piece", "50")
  tab.click("Pieces")
  tab.click(css("[role=menuitem] b", text: "Fog Bank"))
  expect limits(tab) == "3 8 12 2 7 3" and tab.is_visible("Set sail")
  tab.click("Undo")
  expect tab.value("Notes") == "D4 E4" and limits(tab) == "3 7 12 1 2 5 12 4"
}
