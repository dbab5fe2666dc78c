// How a race ends. Morning Harbor has 509 pulses, of 259 ms each.
import test_tabs { BrowserTab, css, open_tab, wait }
import ./controls { choose_preset, open_piece }
import ./listener { Listener }
import ./readings { limits, stream }
import ./speaker { Speaker }

with test_tabs, Speaker = Listener {}

fn expect_lined_up_in_silence(tab: BrowserTab) {
  pulses = Speaker.pulse.calls.size
  wait(2s)
  expect tab.is_visible("Set sail") and tab.value(stream) == "0"
  expect Speaker.pulse.calls.size == pulses and tab.count(css(".toast")) == 0
}

test "the music stops at the finish while a buoy or the tempo is being dragged" {
  set_time_limit(120s)
  tab = open_piece(at: 497)
  tab.click("Sail on")
  control = each("Buoy A", "Tempo")
  tab.point_at(control, 10.0, 10.0)
  tab.pointer_down()
  for turn in 0..40 {
    reach = if turn % 2 == 0 { 9.0 } else { 18.0 }
    tab.point_at(control, 150.0 + reach, 10.0 - reach)
    wait(150ms)
  }

  tempo = tab.value("Tempo")
  tab.pointer_up()
  expect_lined_up_in_silence(tab)
  expect Speaker.pulse.calls.size == 12
  tab.reload()
  expect if control == "Tempo" {
    tab.value("Tempo") == tempo and tempo != "116"
  } else {
    limits(tab) == "5 7 12 1 2 5 12 4"
  }
}

test "an up arrow within a pulse of the finish is kept, and only lines the fleet up" {
  tab = open_piece(at: 507)
  tab.click("Sail on")
  wait(300ms)
  expect tab.value(stream) == "509"
  tab.press_in("Crowd limit at A", "up")
  expect_lined_up_in_silence(tab)
  expect limits(tab) == "4 7 12 1 2 5 12 4"
}

test "a buoy that's added halfway sends the fleet back, which says so and plays on" {
  tab = open_piece(at: 254)
  tab.click("Sail on")
  tab.click("Add a buoy")
  expect tab.value(stream) == "0" and tab.has_text(css(".toast"), "went back to the start")
  wait(1.1s)
  expect tab.is_visible("Pause") and tab.value(stream) == "4"
}

type Edit = limit | notes | laps | new_buoy | undo | preset | in_another_tab

fn make(change: Edit, tab: BrowserTab) {
  match change {
    :limit => tab.press_in("Crowd limit at A", "up")
    :notes => tab.type("Notes", "d e")
    :laps => tab.click("2 laps")
    :new_buoy => tab.click("Add a buoy")
    :undo => tab.click("Undo")
    :preset => {
      choose_preset(tab, "Fog Bank")
      tab.click("Open it")
    }
    :in_another_tab => open_tab("/").press_in("Crowd limit at A", "up")
  }
}

test "however the finish is reached, no edit starts the music again, however soon it comes" {
  set_time_limit(120s)
  change = Edit.all[each(0..Edit.all.size)]
  (is_by_a_jump, delay) = each((true, 0ms), (false, 0ms), (false, 200ms))
  tab = open_piece(at: 506)
  tab.click("Sail on")
  tab.press_in("Tempo", "right")
  if is_by_a_jump { tab.press_in(stream, "end") }
  while tab.value(stream) != "509" { wait(20ms) }
  wait(delay)
  before = tab.stored(:local, "piece")
  make(change, tab)
  expect_lined_up_in_silence(tab)
  tab.reload()
  expect tab.stored(:local, "piece") != before
}
