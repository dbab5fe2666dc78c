import test_tabs { css, open_tab, role }
import ./helpers { harbor_with_solo }
import ./links
import ./presets { Preset }
import ./seas { Sea }

with test_tabs

// G sounds a B on 3 of its 7 pulses, and H sounds a C on 5 of its 8. That's 15 pulses in 56,
// and G has no rests.
test "a harsh pairing is marked on the chart, explained, and traced to its notes" {
  tab = open_tab("/")
  expect tab.texts(css(".harsh-pairings button")) == ["G and H"] and tab.count(css(".discord")) == 1
  line = tab.attribute(css(".discord"), "d") else panic("the mark isn't a line")
  expect line.starts_with("M{Sea.wide.buoy(6, 8).text()}")
    and line.ends_with(Sea.wide.buoy(7, 8).text())
  expect tab.count(css(".culprit")) == 0
  tab.click("G and H")
  expect tab.texts(css(".neighbors li")) == [
    "E sweet",
    "F sweet",
    "Itself sweet",
    "H harsh B against C, on up to 26% of the pulses with a note",
  ]
  expect tab.texts(css(".culprit")) == ["B", "B"]
  tab.click("G and H")
  expect tab.texts(css(".culprit")) == ["C", "C"]
}

test "the mark goes when the clash is made rare" {
  tab = open_tab("/")
  tab.click(role(:button, "Buoy G"))
  tab.type("Notes", "B4 D5 D5 G5 D5 G4 A4")
  expect tab.texts(css(".neighbors li")).last()
    == "H tangy B against C, on up to 8% of the pulses with a note"
  expect tab.is_visible("No harsh pairings") and tab.count(css(".discord")) == 0
}

test "a phrase is harsh against itself until it's made a solo" {
  tab = open_tab("/")
  tab.type("Notes", "G4 Ab4 . .")
  expect tab.is_visible("A and itself") and tab.count(css("circle.discord")) == 1
  tab.press_in("Crowd limit at A", "home")
  expect not tab.is_visible("A and itself") and tab.count(css("circle.discord")) == 0
}

test "rests don't hide a semitone that's the only thing two phrases play" {
  tab = open_tab("/#a.6.A_______~b.6.B_______~0.120.3.1.1")
  expect tab.texts(css(".harsh-pairings button")) == ["A and B"]
  expect tab.count(css("path.discord")) == 1 and tab.texts(css(".culprit")) == ["C"]
  expect tab.texts(css(".neighbors li"))
    == ["Itself sweet", "B harsh C against C#, on up to 100% of the pulses with a note"]
  tab.click("A and B")
  expect tab.texts(css(".culprit")) == ["C#"]
}

test "a sparse phrase can be harsh with itself, unless it's a solo" {
  tab = open_tab("/#a.2.AB______~b.6.________~0.120.3.1.1")
  expect tab.texts(css(".neighbors li"))
    == ["Itself harsh C against C#, on up to 33% of the pulses with a note", "B sweet"]
  tab.press_in("Crowd limit at A", "down")
  expect tab.texts(css(".neighbors li")) == ["B sweet"]
}

test "the presets have their marks" {
  (preset, marks) = each(
    (Preset.harbor, "G and H"),
    (Preset.fog, ""),
    (Preset.squall, "A and G, B and G, C and itself, C and G, D and itself, F and G"),
    (Preset.narrows, ""),
    (Preset.blank, ""),
  )

  tab = open_tab("/#{links.write(preset.piece())}")
  expect tab.texts(css(".harsh-pairings button")).join(", ") == marks
}

test "a phrase that's heard alone is paired with nothing, and parts its neighbors" {
  tab = open_tab("/#{links.write(harbor_with_solo())}")
  tab.click("Edit phrase D")
  expect tab.count(css(".neighbors li")) == 0 and tab.is_visible("Nothing")
  tab.click("Edit phrase C")
  expect tab.texts(css(".neighbors b")) == ["A", "B", "Itself"] and not tab.is_visible("Nothing")
  tab.click("Edit phrase E")
  expect tab.texts(css(".neighbors b")) == ["Itself", "F", "G"]
}

test "a harsh phrase loses its marks if it's heard alone, and the others keep theirs" {
  (start, index, marks) =
    each((harbor_with_solo(), 7, ""), (Preset.squall.piece(), 6, "C and itself, D and itself"))
  var piece = start
  piece.buoys[index].is_heard_alone = true
  tab = open_tab("/#{links.write(piece)}")
  expect tab.texts(css(".harsh-pairings button")).join(", ") == marks
}

test "phrases on either side of one that's heard alone can still meet across the start" {
  tab = open_tab("/#a.6.A-~b.6.H-.alone~c.6.B-~0.120.3.1.2")
  expect tab.is_visible("No harsh pairings")
  tab.click("2 laps")
  expect tab.texts(css(".harsh-pairings button")) == ["A and C"]
}

test "the chosen buoy's marks stand out, over the others" {
  tab = open_tab("/#{links.write(Preset.squall.piece())}")
  tab.click("Edit phrase C")
  expect tab.count(css(".discord")) == 6 and tab.count(css(".discord.chosen")) == 2
  expect tab.count(css(".chosen ~ .discord:not(.chosen)")) == 0
  line = tab.attribute(css("path.discord.chosen"), "d") else panic("the mark isn't a line")
  expect line.starts_with("M{Sea.wide.buoy(2, 7).text()}")
  tab.click("Edit phrase G")
  expect tab.count(css("path.discord.chosen")) == 4 and tab.count(css("circle.chosen")) == 0
  tab.click("Edit phrase E")
  expect tab.count(css(".discord.chosen")) == 0
}

// A has C and B has G. With +1, a boat on its second lap plays C# at A while one is still at B.
test "a key change can make two phrases harsh across the start, if there's a second lap" {
  tab = open_tab("/#a.6.A-~b.6.H-~1.116.5.3.1")
  expect tab.texts(css(".neighbors li")) == ["Itself sweet", "B sweet"]
  tab.type("Key change", "+1")
  expect tab.texts(css(".harsh-pairings button")) == ["A and B"] and tab.count(css(".discord")) == 1
  expect tab.texts(css(".culprit")) == ["C"]
  expect tab.texts(css(".neighbors li")) == [
    "Itself sweet",
    "B sweet",
    "B harsh C (as C#) against G across the start, on up to 100% of the pulses with a note",
  ]
  tab.click("A and B")
  expect tab.texts(css(".culprit")) == ["G"]
  expect tab.texts(css(".neighbors li"))[1].starts_with("A harsh G against C (as C#) across")
  tab.type("Key change", "−1")
  expect tab.texts(css(".neighbors li")) == ["A sweet", "A sweet Across the start", "Itself sweet"]
  tab.type("Key change", "+1")
  tab.click("1 lap")
  expect tab.is_visible("No harsh pairings") and tab.count(css(".culprit")) == 0
}

test "a key change can take the mark from two phrases that meet only across the start" {
  tab = open_tab("/#a.6.A-~b.6.__~c.6.B-~0.120.3.2.1")
  expect tab.texts(css(".harsh-pairings button")) == ["A and C"]
  tab.type("Key change", "+1")
  expect tab.is_visible("No harsh pairings") and tab.count(css(".discord")) == 0
}

// Against F, E clashes as it's written, and D once it's moved up to E. G never does.
test "two phrases that are harsh both ways round have one mark, and the notes of both are blamed" {
  tab = open_tab("/#a.1.CEH~b.1.F-~key2.0.120.3.2.1")
  expect tab.texts(css(".harsh-pairings button")) == ["A and B"] and tab.count(css(".discord")) == 1
  expect tab.texts(css(".neighbors .harsh")).size == 2 and tab.texts(css(".culprit")) == ["D", "E"]
}
