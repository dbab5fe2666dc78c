import random
import test_tabs { BrowserTab, css, open_tab }
import ./controls { copy_piece }
import ./readings { limits, thickest }

with test_tabs

test "the piece is still there after a reload" {
  tab = open_tab("/")
  tab.type("Notes", "d e -")
  tab.press_in("Crowd limit at C", "home")
  tab.reload()
  expect tab.value("Notes") == "D4 E4 -" and limits(tab) == "3 7 1 1 2 5 12 4"
  expect thickest(tab, 3) == 1.0
}

test "notes that were still being typed are kept too" {
  tab = open_tab("/")
  tab.type("Notes", "d e -")
  tab.reload()
  expect tab.value("Notes") == "D4 E4 -"
}

test "a second tab takes up an edit as a step of its own, which neither tab loses to Undo" {
  (first, second) = (open_tab("/"), open_tab("/"))
  second.press_in("Crowd limit at A", "up")
  first.press_in("Crowd limit at C", "home")
  expect limits(second) == "4 7 1 1 2 5 12 4" and thickest(second, 3) == 1.0
  second.click("Undo")
  expect limits(first) == "4 7 12 1 2 5 12 4" and thickest(first, 3) >= 10.0
  (tab, button) = each((first, "Undo"), (second, "Redo"))
  tab.click(button)
  expect limits(first) == "4 7 1 1 2 5 12 4" and limits(second) == "4 7 1 1 2 5 12 4"
}

test "a piece that was kept before buoys had settings opens with both off, and no key change" {
  tab = open_tab("/")
  first = `{"flag":"a","phrase":{"steps":[{"strike":60},"rest",{"strike":67},"hold"]},"limit":3}`
  second = `{"flag":"b","phrase":{"steps":[{"strike":64},{"strike":67},{"strike":69}]},"limit":7}`
  conditions = `"lead":1,"laps":1,"patience":5,"tempo":116,"wind":1`
  tab.store(:local, "piece", "\{\"buoys\":[{first},{second}],{conditions}\}")
  tab.reload()
  expect tab.value("Key change") == "0"
  expect copy_piece(tab) == "a.3.A_H-~b.7.EHJ~1.116.5.1.1"
}

test "a saved piece that breaks the rules isn't played" {
  tab = open_tab("/")
  tab.press_in("Crowd limit at A", "up")
  text = tab.stored(:local, "piece") else panic("nothing was saved")
  (good, bad) = each(
    (`"limit":7`, `"limit":0`),
    (`"flag":"b"`, `"flag":"a"`),
    (`"lead":2`, `"lead":9`),
    (`"key_change":0`, `"key_change":8`),
  )
  tab.store(:local, "piece", text.replace(good, bad))
  tab.reload()
  expect limits(tab) == "3 7 12 1 2 5 12 4"
}

test "what's played matches what's shown even if it can't be saved" {
  tab = open_tab("/")
  tab.set_storage_full(true)
  tab.press_in("Crowd limit at C", "home")
  expect limits(tab) == "3 7 1 1 2 5 12 4" and thickest(tab, 3) == 1.0
}

type Work = raise_limit | set_laps | begin_typing

fn showing(tab: BrowserTab) -> Text {
  "{limits(tab)} {tab.texts(css(".segmented [aria-pressed=true]")).join(" ")} {tab.value("Notes")}"
}

// A run takes seconds, so this has a few long ones, drawn from seeds.
test "Undo can reach each piece that a tab has shown, whichever tab made it" {
  set_time_limit(120s)
  var luck = random.new(each(0..6))
  tabs = [open_tab("/"), open_tab("/")]
  undoer = tabs[0]
  var shown: List<Text> = [showing(undoer)]
  for i in 0..10 {
    tab = tabs[luck.below(2)]
    match Work.all[luck.below(Work.all.size)] {
      :raise_limit => tab.press_in("Crowd limit at D", "up")
      :set_laps => tab.click((1 + luck.below(3)).with_noun("lap", "laps"))
      :begin_typing => {
        tab.press_in("Notes", "enter")
        tab.type("Notes", "D4 E4{" .".repeat(i)}")
      }
    }

    shown.push(showing(undoer))
  }

  for tab in tabs { tab.press_in("Notes", "enter") }
  var reached: List<Text> = [showing(undoer)]
  while not undoer.is_disabled("Undo") {
    undoer.click("Undo")
    reached.push(showing(undoer))
  }

  expect shown.filter(it => not reached.has(it)) == []
  expect reached.last() == shown[0] and showing(tabs[0]) == showing(tabs[1])
}
