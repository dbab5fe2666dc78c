const calm = Outlook {
  repeats: 0,
  patience: 8,
  temper: 100,
  room: 0,
  followers: 0,
  is_next_full: false,
  behind: 0,
  gust: 0,
}

// How many times a boat with this outlook plays a phrase.
fn stay(outlook: Outlook) -> Int {
  var repeats = 1
  while not wants_to_sail(Outlook { ..outlook, repeats }) { repeats += 1 }
  repeats
}

test "a boat that nothing hurries stays for as long as its patience lasts" {
  expect stay(calm) == 8
  expect stay(Outlook { ..calm, patience: 3 }) == 3
  expect stay(Outlook { ..calm, temper: 50 }) == 4
}

test "room for company holds a boat, a crush moves it on, and a full buoy ahead holds it" {
  expect stay(Outlook { ..calm, room: 4, followers: 2 }) == 20
  expect stay(Outlook { ..calm, room: 4 }) == 8
  expect stay(Outlook { ..calm, room: -4 }) == 5
  expect stay(Outlook { ..calm, is_next_full: true }) == 11
}

test "a boat hurries when it's behind" {
  expect stay(Outlook { ..calm, behind: 2 }) == 4
  expect stay(Outlook { ..calm, behind: 4 }) == 1
}
