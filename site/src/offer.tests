import test_tabs { BrowserTab, css, open_tab }
import ./controls { choose_preset, copy_piece, jump }
import ./presets { Preset }
import ./readings { limits }

with test_tabs

test "one preset follows another without a question" {
  tab = open_tab("/")
  choose_preset(tab, "Fog Bank")
  expect limits(tab) == "3 8 12 2 7 3" and tab.count(css(".confirm")) == 0
}

test "a preset replaces the piece, and Undo brings that back" {
  tab = open_tab("/")
  tab.type("Notes", "d e")
  jump(tab, 50)
  choose_preset(tab, "Fog Bank")
  expect tab.is_visible("Open Fog Bank?")
  tab.click("Open it")
  expect limits(tab) == "3 8 12 2 7 3" and tab.is_visible("Set sail")
  tab.click("Undo")
  expect tab.value("Notes") == "D4 E4" and limits(tab) == "3 7 12 1 2 5 12 4"
}

test "a link asks before it replaces a person's own piece" {
  tab = open_tab("/")
  tab.press_in("Crowd limit at A", "up")
  tab.visit("/#a.3.A_H-~b.7.EHJ~1.116.5.1.1")
  tab.click("Keep mine")
  expect limits(tab) == "4 7 12 1 2 5 12 4"
  tab.visit("/#a.3.A_H-~b.7.EHJ~1.116.5.1.1")
  tab.click("Open it")
  expect limits(tab) == "3 7"
  tab.click("Undo")
  expect limits(tab) == "4 7 12 1 2 5 12 4"
}

test "Undo brings a person's own piece back after a link, even if another tab has edited since" {
  first = open_tab("/")
  first.press_in("Crowd limit at A", "up")
  second = open_tab("/#a.3.A_H-~b.7.EHJ~1.116.5.1.1")
  second.click("Open it")
  first.press_in("Crowd limit at B", "up")
  expect limits(second) == "3 8" and not second.is_disabled("Undo")
  second.click("Undo")
  second.click("Undo")
  expect limits(second) == "4 7 12 1 2 5 12 4" and limits(first) == "4 7 12 1 2 5 12 4"
}

test "a look at a preset doesn't cost a person their own piece at the next visit" {
  tab = open_tab("/")
  tab.type("Notes", "d e f")
  choose_preset(tab, "Fog Bank")
  tab.reload()
  expect tab.value("Notes") == "D4 E4 F4"
}

// Every way to open another piece: each of the presets, and then a link.
fn open_another(tab: BrowserTab, way: Int) {
  preset = Preset.all.get(way) else return tab.visit("/#a.3.A_H-~b.7.EHJ~1.116.5.1.1")
  choose_preset(tab, preset.title)
}

test "nothing replaces a person's own piece until they've been warned, and have agreed" {
  tab = open_tab("/")
  tab.type("Notes", "d e f")
  open_another(tab, each(0..Preset.all.size + 1))
  expect tab.value("Notes") == "d e f" and limits(tab) == "3 7 12 1 2 5 12 4"
  expect tab.has_text(css(".confirm"), "until you leave this page")
  answer = each("Keep mine", "Open it")
  tab.click(answer)
  tab.reload()
  expect (tab.value("Notes") == "D4 E4 F4") == (answer == "Keep mine")
}

test "Escape keeps a person's own piece, and a link to that same piece asks nothing" {
  tab = open_tab("/")
  tab.type("Notes", "d e f")
  choose_preset(tab, "Fog Bank")
  expect tab.is_visible("Open Fog Bank?")
  tab.press("escape")
  expect tab.count(css(".confirm")) == 0 and tab.texts(css(".note")) == ["D", "E", "F"]
  tab.visit("/#{copy_piece(tab)}")
  expect tab.count(css(".confirm")) == 0 and tab.texts(css(".note")) == ["D", "E", "F"]
  expect tab.address() == "/"
}
