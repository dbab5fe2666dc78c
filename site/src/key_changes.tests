import test_tabs { BrowserTab, becomes_true, css, open_tab, wait }
import ./controls { copy_piece, jump, open_piece, saved_midi }
import ./fleet { Crew }
import ./links
import ./listener { Listener }
import ./midi
import ./pieces { Piece }
import ./presets { Preset }
import ./readings { doings, let_stream_catch_up, outline, times, total_pulses }
import ./speaker { Speaker }

with test_tabs, Speaker = Listener {}

// A has `C4 -` and B has `G4 -`, for three laps.
const fifths = "a.6.A-~b.6.H-~1.116.5.3.1"

fn choose(tab: BrowserTab, key_change: Str) {
  tab.type("Key change", key_change)
  let_stream_catch_up()
}

fn struck_by(crew: Crew, since: Size = 0) -> List<Int> {
  tones = Speaker.pulse.calls[since..].flat_map(call => call.args.struck)
  tones.filter(it => it.crew == crew).map(it => it.key)
}

fn without_repeats(keys: [Int]) -> List<Int> {
  var changes = List<Int>()
  for key in keys {
    if changes.last() != key { changes.push(key) }
  }

  changes
}

fn sail_home(tab: BrowserTab, button: Str) {
  tab.click(button)
  expect becomes_true(5m, () => tab.is_visible("Sail again"))
}

test "each lap is heard and saved in its own key, and Gannet is two octaves below Tern" {
  set_time_limit(120s)
  (label, key_change, keys) =
    each(("+2", 2, [60, 67, 62, 69, 64, 71]), ("−5", -5, [60, 67, 55, 62, 50, 57]))
  tab = open_piece(link: fifths)
  expect tab.value("Key change") == "0"
  choose(tab, label)
  sail_home(tab, "Set sail")
  expect without_repeats(struck_by(:tern)) == keys
  expect without_repeats(struck_by(:gannet)) == keys.map(key => key - 24)
  piece = links.parse(fifths) else panic("it wasn't read")
  expect saved_midi(tab) == midi.write(Piece { ..piece, key_change })
}

fn jump_into_third_lap(tab: BrowserTab) { jump(tab, total_pulses(tab) * 3 / 4) }

test "a jump into the third lap is in its key, and one back to the start is as written" {
  set_time_limit(120s)
  tab = open_piece(link: fifths)
  choose(tab, "+2")
  jump_into_third_lap(tab)
  sail_home(tab, "Sail on")
  expect without_repeats(struck_by(:tern)) == [64, 71]
  expect without_repeats(struck_by(:gannet)) == [40, 47]
  since = Speaker.pulse.calls.size
  jump(tab, 1)
  tab.click("Sail on")
  wait(1s)
  expect without_repeats(struck_by(:tern, since: since)) == [60]
}

test "a key change is a step to undo, is kept, and reaches other tabs and a link" {
  set_time_limit(120s)
  (tab, other) = (open_piece(link: fifths), open_tab("/"))
  choose(tab, "+2")
  choose(tab, "−5")
  expect other.value("Key change") == "-5"
  other.reload()
  expect other.value("Key change") == "-5"
  theirs = open_tab("/#{copy_piece(tab)}", browser: "friend")
  expect theirs.value("Key change") == "-5"
  tab.click("Undo")
  expect tab.value("Key change") == "2" and other.value("Key change") == "2"
}

test "with one lap it keeps its number, does nothing and says so" {
  tab = open_piece(link: links.write(Preset.narrows.piece()))
  choose(tab, "+3")
  expect tab.is_visible("This needs a second lap.")
  expect saved_midi(tab) == midi.write(Preset.narrows.piece())
  tab.click("2 laps")
  expect tab.value("Key change") == "3" and not tab.is_visible("This needs a second lap.")
  tab.click("1 lap")
  expect tab.value("Key change") == "3" and tab.is_visible("This needs a second lap.")
}

fn seven_outlines(tab: BrowserTab) -> List<Text> { List.filled_by(7, i => outline(tab, i + 1)) }

test "The Narrows has the same stream with +3, and Tern's second solo is lifted but not rewritten" {
  set_time_limit(120s)
  tab = open_piece(link: links.write(Piece { ..Preset.narrows.piece(), laps: 2 }))
  before = seven_outlines(tab)
  choose(tab, "+3")
  expect times(tab) == "0:00 / 3:24" and seven_outlines(tab) == before
  tab.click("Edit phrase D")
  jump(tab, 400)
  tab.click("Sail on")
  expect becomes_true(2m, () => doings(tab)[0].starts_with("Playing D"))
  wait(2s)
  expect struck_by(:tern).reversed()[..4].reversed() == [84, 82, 80, 77]
  expect tab.value("Notes") == "A5 - G5 F5 D5 - ." and tab.texts(css(".note")).join("") == "AGFD"
}

test "a note that's drawn sounds as written, whatever lap the fleet is on" {
  set_time_limit(120s)
  tab = open_piece(link: fifths)
  choose(tab, "+7")
  jump_into_third_lap(tab)
  tab.point_at(css(".grid"), 2.0, 2.0)
  tab.pointer_down()
  tab.pointer_up()
  expect Speaker.sample.calls.map(call => call.args.tone.key) == [84]
}

test "in a race, a boat finishes its repetition in the old key, and the fleet stays where it is" {
  set_time_limit(120s)
  tab = open_piece(link: "a.6.AHMH~b.6.__~key2.1.116.5.2.1")
  tab.click("Set sail")
  while not struck_by(:tern).has(62) { wait(200ms) }
  (since, hushes) = (Speaker.pulse.calls.size, Speaker.hush.calls.size)
  fleet = doings(tab)
  tab.type("Key change", "+7")
  expect doings(tab) == fleet
  expect becomes_true(5m, () => tab.is_visible("Sail again"))
  rest = struck_by(:tern, since: since)
  expect rest[..3] == [69, 74, 69] and rest.size > 3
  expect rest[3..].chunks(4).all(it => it == [67, 74, 79, 74])
  expect Speaker.hush.calls.size == hushes
}

test "it goes from +7 to −7, fits a small phone, and the up arrow lifts it" {
  set_time_limit(120s)
  tab = open_tab("/")
  tab.resize(320, 700)
  expect tab.texts(css(".key-change option")).join(" ")
    == "+7 +6 +5 +4 +3 +2 +1 0 −1 −2 −3 −4 −5 −6 −7"
  expect not tab.overflows_horizontally(css(".conditions"))
  tab.press_in("Key change", "up")
  expect tab.value("Key change") == "1"
}
