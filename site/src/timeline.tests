import test_tabs { BrowserTab, css, open_tab, wait }
import ./controls { jump, open_piece }
import ./helpers { course }
import ./links
import ./listener { Listener, keys_heard }
import ./pieces { Piece }
import ./races { Race }
import ./readings { doings, let_stream_catch_up, stream, thickest, times, total_pulses }
import ./speaker { Speaker }
import ./tones

with test_tabs, Speaker = Listener {}

test "the clock gives the length of what's then played" {
  set_time_limit(120s)
  tab = open_piece()
  expect times(tab) == "0:00 / 2:11"
  tab.click("Set sail")
  wait(130s)
  expect times(tab) == "2:10 / 2:11" and tab.is_visible("Pause")
  wait(2s)
  expect tab.is_visible("Sail again")
}

test "a jump either way plays just what sailing there does" {
  tab = open_piece()
  tab.click("Set sail")
  wait(30s)
  sailed = keys_heard()
  for place in [40, 100] {
    jump(tab, place)
    so_far = keys_heard().size
    wait(3s)
    expect keys_heard()[so_far..so_far + 10] == sailed[place..place + 10]
  }
}

test "each band is as thick as its buoy's crowd" {
  tab = open_tab("/")
  expect [1, 4, 5, 6, 8].map(band => thickest(tab, band)) == [3.0, 1.0, 2.0, 5.0, 4.0]
  expect thickest(tab, 3) >= 10.0
}

test "the playhead is as far across as the race has got" {
  tab = open_tab("/")
  jump(tab, 127)  // A quarter of the piece's 509 pulses.
  across = tab.attribute(css(".heard"), "width")?.to_float() else panic("it has no width")
  expect across.round() == 250.0
}

test "an edit during a race redraws what's to come, and leaves what's been heard" {
  tab = open_tab("/")
  jump(tab, 240)
  tab.press_in("Crowd limit at C", "home")
  tab.press_in("Crowd limit at G", "home")
  expect thickest(tab, 3) >= 10.0 and thickest(tab, 7) == 1.0
}

// Pulse 270 is in the long stretch where D, E and F are played together.
test "after an edit, a jump back goes to the stretch that was clicked, and not to the finish" {
  tab = open_tab("/")
  jump(tab, 400)
  tab.type("Patience", "1")
  let_stream_catch_up()
  jump(tab, 270)
  expect tab.is_visible("Sail on") and tab.has_text(css(".roster"), "Playing E")
}

// How far round the first piece's one lap the boats are, all together.
fn legs_sailed(tab: BrowserTab) -> Int {
  doings(tab).sum(doing => {
    if doing == "Home" { return 8 }
    "ABCDEFGH".find_bytes(doing.cut(',').0.cut_last(' ').1 else "A") else panic("that's no buoy")
  })
}

test "whatever the edit, a jump back finds the fleet as far round as the stream showed it" {
  set_time_limit(120s)
  tab = open_tab("/")
  place = each(120, 330)
  jump(tab, place)
  shown = legs_sailed(tab)
  jump(tab, 400)
  (field, text) = each(("Patience", "1"), ("Patience", "8"), ("Notes", "d e"), ("Tempo", "60"))
  tab.type(field, text)
  if each(true, false) { let_stream_catch_up() }
  jump(tab, place)

  // Several boats may leave on one pulse, and so pass that place without stopping on it.
  expect legs_sailed(tab) >= shown
  tab.press_in(stream, "left")
  expect legs_sailed(tab) <= shown
}

// With less patience the race is over before pulse 400, and with more it's far from there by then.
test "a click ahead on a stream that hasn't caught up goes to the place that it shows" {
  tab = open_tab("/")
  jump(tab, 400)
  shown = legs_sailed(tab)
  jump(tab, 100)
  tab.type("Patience", each("1", "8"))
  expect times(tab) == "0:25 / 2:11"
  jump(tab, 400)
  expect legs_sailed(tab) >= shown
  tab.press_in(stream, "left")
  expect legs_sailed(tab) <= shown
}

// Ten solos of 16 steps, for three laps, at the most patience.
fn marathon() -> Piece {
  tunes = List.filled(10, "C4 D4 E4 F4 G4 A4 B4 C5 ".repeat(2))
  Piece { ..course(tunes.map(tune => tune[..]), limit: 1), laps: 3, patience: 8 }
}

test "the total time catches up with an edit in a pause, and the race ends at just that time" {
  set_time_limit(120s)
  tab = open_piece(link: links.write(marathon()))
  expect times(tab) == "0:00 / 97:40"
  tab.click("Set sail")
  wait(2.1s)
  tab.type("Patience", "1")
  tab.click("Pause")
  wait(5s)
  expect times(tab) == "0:02 / 25:36"
  length = total_pulses(tab)

  // Sailing all of it would be slow, so this skips to ten seconds before the time that's shown.
  jump(tab, length - 40)
  so_far = Speaker.pulse.calls.size
  tab.click("Sail on")
  wait(11s)
  expect tab.is_visible("Sail again") and Speaker.pulse.calls.size == so_far + 40
  expect times(tab) == "25:36 / 25:36"
}

// The piece takes a quarter of a second to work out, so no edit's forecast is done before the next.
test "edits in quick succession are heard from the next pulse, and the stream ends up exact" {
  set_time_limit(120s)
  tab = open_piece(link: links.write(marathon()))
  var piece = marathon(), race = Race(marathon())
  var expected = List<List<Int>>()
  tab.click("Set sail")
  for turn in 0..40 {
    wait(100ms)
    while race.pulse < keys_heard().size {
      race.advance()
      expected.push(tones.struck(race).map(tone => tone.key))
    }

    is_up = turn % 12 < 11
    tab.press_in("Crowd limit at A", if is_up { "up" } else { "home" })
    piece.buoys[0].limit = if is_up { piece.buoys[0].limit + 1 } else { 1 }
    expect race.amend(piece) and times(tab).ends_with("/ 97:40")
  }

  expect keys_heard() == expected and expected.any(keys => keys.size > 2)
  wait(5s)
  while not race.is_over() { race.advance() }
  expect total_pulses(tab) == race.pulse
}

// The stream still shows every boat at A on pulse 30, though the first has left by pulse 20.
test "a click ahead of the playhead goes back, if the fleet has passed the place that it shows" {
  set_time_limit(120s)
  tab = open_piece(link: links.write(marathon()))
  tab.type("Patience", "1")
  tab.click("Set sail")
  for turn in 0..80 {
    tab.type("Tempo", "{180 - turn % 2}")
    wait(50ms)
  }

  expect legs_sailed(tab) > 0
  jump(tab, 30)
  expect legs_sailed(tab) == 0 and tab.has_text(css(".roster"), "Playing A")
}
