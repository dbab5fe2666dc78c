// Ways for page tests to read back what the page shows.
import test_tabs { BrowserTab, css, wait }

pub fn limits(tab: BrowserTab) -> Text { tab.texts(css(".tag")).join(" ") }

// The stream lags behind an edit, but for no longer than this in a piece of a preset's length.
pub fn let_stream_catch_up() { wait(100ms) }

// The most boats that a band's outline stands for.
pub fn thickest(tab: BrowserTab, band: Int) -> F64 {
  let_stream_catch_up()
  outline = tab.attribute(css(".band:nth-child({band})"), "d") else panic("there's no such band")
  heights =
    outline.replace("Z", "").split('L').list().filter_map(point => point.cut(' ').1?.to_float())
  var most = 0.0
  for i in 1..heights.size / 2 { most = max(most, heights[heights.size - i] - heights[i]) }
  most.round()
}
