import test_tabs { BrowserTab, css, open_tab }
import ./pieces
import ./readings { limits, thickest }

with test_tabs

test "the piece is still there after a reload" {
  tab = open_tab("/")
  tab.type("Notes", "d e -")
  tab.press_in("Crowd limit at C", "home")
  tab.reload()
  expect tab.value("Notes") == "D4 E4 -" and limits(tab) == "3 7 1 1 2 5 12 4"
  expect thickest(tab, 3) == 1.0
}

test "notes that were still being typed are kept too" {
  tab = open_tab("/")
  tab.type("Notes", "d e -")
  tab.reload()
  expect tab.value("Notes") == "D4 E4 -"
}

test "a second tab takes up an edit, and can't undo over it" {
  (first, second) = (open_tab("/"), open_tab("/"))
  second.press_in("Crowd limit at A", "up")
  first.press_in("Crowd limit at C", "home")
  expect limits(second) == "4 7 1 1 2 5 12 4" and thickest(second, 3) == 1.0
  expect second.is_disabled("Undo")
}

test "a saved piece that breaks the rules isn't played" {
  tab = open_tab("/")
  tab.press_in("Crowd limit at A", "up")
  text = tab.stored(:local, "piece") else panic("nothing was saved")
  (good, bad) =
    each((`"limit":7`, `"limit":0`), (`"flag":"b"`, `"flag":"a"`), (`"lead":2`, `"lead":9`))
  tab.store(:local, "piece", text.replace(good, bad))
  tab.reload()
  expect limits(tab) == "3 7 12 1 2 5 12 4"
}

test "what's played matches what's shown even if it can't be saved" {
  tab = open_tab("/")
  tab.set_storage_full(true)
  tab.press_in("Crowd limit at C", "home")
  expect limits(tab) == "3 7 1 1 2 5 12 4" and thickest(tab, 3) == 1.0
}

test "a preset replaces the piece, and Undo brings that back" {
  tab = open_tab("/")
  tab.type("Notes", "d e")
  tab.type("Place in the piece", "50")
  tab.click("Pieces")
  tab.click(css("[role=menuitem] b", text: "Fog Bank"))
  expect limits(tab) == "3 8 12 2 7 3" and tab.is_visible("Set sail")
  tab.click("Undo")
  expect tab.value("Notes") == "D4 E4" and limits(tab) == "3 7 12 1 2 5 12 4"
}

type Work = raise_limit | set_laps(pieces.Laps) | begin_typing

fn showing(tab: BrowserTab) -> Text {
  "{limits(tab)} {tab.texts(css(".segmented [aria-pressed=true]")).join(" ")} {tab.value("Notes")}"
}

test "Undo can reach each piece that a tab has shown, whichever tab made it" (
  steps: [(Bool, Work); 4],
  is_undone_in_first: Bool,
) {
  set_time_limit(120s)
  tabs = [open_tab("/"), open_tab("/")]
  undoer = tabs[if is_undone_in_first { 0 } else { 1 }]
  var shown: List<Text> = [showing(undoer)]
  for i, (is_in_first, work) in steps {
    tab = tabs[if is_in_first { 0 } else { 1 }]
    match work {
      :raise_limit => tab.press_in("Crowd limit at D", "up")
      :set_laps(laps) => tab.click(laps.with_noun("lap", "laps"))
      :begin_typing => {
        tab.press_in("Notes", "enter")
        tab.type("Notes", "D4 E4{" .".repeat(i)}")
      }
    }

    shown.push(showing(undoer))
  }

  for tab in tabs { tab.press_in("Notes", "enter") }
  var reached: List<Text> = [showing(undoer)]
  while not undoer.is_disabled("Undo") {
    undoer.click("Undo")
    reached.push(showing(undoer))
  }

  expect shown.filter(it => not reached.has(it)) == []
  expect reached.last() == shown[0] and showing(tabs[0]) == showing(tabs[1])
}
