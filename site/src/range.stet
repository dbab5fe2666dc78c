// A range input that a scroll leaves alone. The browser's own takes a new value as a finger lands.
import browser
import ./touches

// `wanted` is the value that's under a finger, while it isn't known what that finger is doing.
type Touch = in_doubt(start: PointerEvent, wanted: Int?) | scrolling

pub view Range(amount: Int, on.slide: Int, on.let_go, ...input) {
  var touch: Touch? = none

  // A second finger that lands during a scroll has had no pointerdown.
  fn land(touchstart: EventHandle) {
    if @touch is none or touches.stops_a_scroll(touchstart) { @touch = :scrolling }
  }

  fn take_in(wanted: Int, handle: EventHandle) {
    it = @touch else return on.slide(wanted)
    if it is :in_doubt(start, _) { @touch = :in_doubt(start, wanted) }

    // The browser has already moved the thumb.
    field = browser.event_of(handle)?.target?.as<HTMLInputElement>() else return
    field.value = "{amount}"
  }

  fn settle_doubt() {
    some(:in_doubt(_, wanted)) = copy @touch else return
    @touch = none
    if wanted is some(it) { on.slide(it) }
  }

  fn finish() {
    settle_doubt()
    if @touch is none { on.let_go() }
  }

  <input
    type="range"
    value={amount}
    on.pointerdown={@touch = if touches.can_scroll(event) { :in_doubt(event, none) } else { none }}
    on.touchstart={land(event.handle)}
    on.input={take_in(value, event.handle)}
    on.pointermove={
      if @touch is some(:in_doubt(start, _)) and touches.has_gone_sideways(event, start) {
        settle_doubt()
      }
    }
    on.pointercancel={if @touch is not none { @touch = :scrolling }}
    on.pointerup={finish()}
    on.change={if @touch is none { on.let_go() }}
    on.touchend={@touch = none}
    on.touchcancel={@touch = none}
    ...
  />
}
