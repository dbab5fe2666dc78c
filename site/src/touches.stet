// Tells a finger that's using a control from one that's scrolling the page. They land alike, so a
// control waits until the finger lifts or goes sideways. A scroll sends a pointercancel first.
import browser

// A browser makes up its mind once a finger has gone 15 pixels, or sooner.
const least_drag = 16.0

pub fn can_scroll(press: PointerEvent) -> Bool { press.touch or press.pen }

pub fn has_gone_sideways(event: PointerEvent, start: PointerEvent) -> Bool {
  across = (event.client_x - start.client_x).abs()
  across >= least_drag and across > (event.client_y - start.client_y).abs()
}

// A finger that lands on a page that's still coasting stops it, and gets no pointercancel. The only
// sign is that the page isn't allowed to cancel its touchstart.
pub fn stops_a_scroll(touchstart: EventHandle) -> Bool {
  browser.event_of(touchstart) is some(it) and not it.cancelable
}
