import test_tabs { css, open_tab }
import ./controls { jump }
import ./readings { doings }

with test_tabs

// Boats set out on pulses 1, 6, 11 and so on, and reach A two pulses later. Its phrase has eight
// steps, and it has room for three.
test "the roster says what each boat is doing" {
  tab = open_tab("/")
  jump(tab, 21)
  expect doings(tab)[..6] == [
    "Playing A, repetition 3",
    "Playing A, repetition 2",
    "Playing A, repetition 2",
    "Waiting for room at A",
    "Sailing to A",
    "Moored",
  ]
  expect tab.texts(css(".summary")) == ["3 playing, and the leader is 0 buoys ahead."]
  expect tab.count(css(".grid .playhead")) == 3
}

test "the leaders are held while the last boats get through the solo" {
  tab = open_tab("/")
  jump(tab, 290)
  expect tab.texts(css(".summary")) == ["8 playing, and the leader is 2 buoys ahead."]
  expect tab.count(css(".roster small", text: "Playing F, held for the last boat")) == 5
  expect tab.count(css(".grid .playhead")) == 0
}
