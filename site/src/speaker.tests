import test_tabs { wait }
import ./controls { open_piece }

// This runs in Chromium, where a call that Web Audio refuses would panic.
test "the real loudspeaker plays, pauses and plays again" with test_tabs {
  set_time_limit(120s)
  tab = open_piece()
  tab.click("Set sail")
  wait(12s)
  tab.click("Pause")
  tab.click("Sail on")
  wait(1s)
  expect tab.is_visible("Pause") and tab.browser_messages().is_empty()
}
