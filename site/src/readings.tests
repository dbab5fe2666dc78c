// Ways for page tests to read back what the page shows.
import test_tabs { BrowserTab, css, wait }

// The label of the slider that lies over the stream.
pub const stream = "Place in the piece"

pub fn limits(tab: BrowserTab) -> Text { tab.texts(css(".tag")).join(" ") }

// The time so far and the total, as in "0:26 / 2:11".
pub fn times(tab: BrowserTab) -> Text { tab.texts(css(".clock")).join("") }

pub fn total_pulses(tab: BrowserTab) -> Int {
  tab.attribute(stream, "max")?.to_int() else panic("the stream has no end")
}

// What the fleet's list says of each boat, from Tern to Eider.
pub fn doings(tab: BrowserTab) -> List<Text> { tab.texts(css(".roster small")) }

pub fn count_doing(tab: BrowserTab, start: Str) -> Int {
  doings(tab).count(it => it.starts_with(start))
}

// The stream lags behind an edit, but for no longer than this in a piece of a preset's length.
pub fn let_stream_catch_up() { wait(100ms) }

// The stream's bands count from 1.
pub fn outline(tab: BrowserTab, band: Int) -> Text {
  tab.attribute(css(".band:nth-child({band})"), "d") else panic("there's no such band")
}

pub data Column { x: Text, boats: F64 }

// An outline goes along the band's top, and back along its bottom.
pub fn columns(tab: BrowserTab, band: Int) -> List<Column> {
  path = outline(tab, band).replace("Z", "")
  points = path.split('L').list()
  heights = points.map(it => it.cut(' ').1?.to_float() else panic("that's no point"))
  List.filled_by(points.size / 2 - 1, i => Column {
    x: points[i + 1].cut(' ').0,
    boats: heights[points.size - 1 - i] - heights[i + 1],
  })
}

// The most boats that a band stands for, once the stream has caught up.
pub fn thickest(tab: BrowserTab, band: Int) -> F64 {
  let_stream_catch_up()
  var most = 0.0
  for column in columns(tab, band) { most = max(most, column.boats) }
  most.round()
}
