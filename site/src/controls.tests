// Ways for page tests to work the page's controls.
import test_tabs { BrowserTab, css, open_tab, wait }
import ./readings { stream }

// Opens Morning Harbor, or the piece in a link, with the fleet at this pulse. Every frame has to be
// run, so there are few of them, which makes a long wait quick.
pub fn open_piece(link: Str = "", at: Int = 0) -> BrowserTab {
  tab = open_tab(if link.is_empty() { "/" } else { "/#{link}" })
  tab.set_frame_rate(1)
  if at > 0 { jump(tab, at) }
  tab
}

pub fn jump(tab: BrowserTab, pulse: Int) { tab.type(stream, "{pulse}") }

pub const harbor_pulse: Duration = 30s / 116

// Plays on at Morning Harbor's tempo, and pauses. The first pulse comes as the button is pressed.
pub fn sail(tab: BrowserTab, pulses: Int) {
  tab.click("Sail on")
  wait(harbor_pulse * (pulses - 1) + 100ms)
  tab.click("Pause")
}

pub fn choose_preset(tab: BrowserTab, title: Str) {
  tab.click("Pieces")
  tab.click(css("[role=menuitem] b", text: title))
}

// Gives the part of the link that follows its "#".
pub fn copy_piece(tab: BrowserTab) -> Text {
  tab.click("Copy link")
  tab.copied()?.cut('#').1 else panic("no link was copied")
}

pub fn saved_midi(tab: BrowserTab) -> List<u8> {
  tab.click("Save MIDI")
  tab.downloads().last()?.body else panic("nothing was saved")
}
