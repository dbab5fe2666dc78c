// A range input that a scroll leaves alone. The browser's own takes a new value as a finger lands.
import browser
import ./presses { Outcome, Press }

pub view Range(amount: Int, on.slide: Int, on.let_go, ...input) {
  var press = Press(:slider)

  // The value that's under a finger, which is held back until its press is accepted.
  var wanted: Int? = none

  fn respond(outcome: Outcome) {
    if outcome is :accepted(_) | :tapped(_) and @wanted is some(it) { on.slide(it) }
  }

  fn land(event: PointerEvent) {
    @wanted = none
    @press.land(event)
  }

  fn take_in(value: Int, handle: EventHandle) {
    if not @press.may_be_a_scroll() { return on.slide(value) }
    @wanted = value

    // The browser has already moved the thumb.
    field = browser.event_of(handle)?.target?.as<HTMLInputElement>() else return
    field.value = "{amount}"
  }

  // This follows both a pointerup and a change, since a key has only the second.
  fn let_go() {
    if not @press.may_be_a_scroll() { on.let_go() }
  }

  <input
    type="range"
    value={amount}
    on.pointerdown={land(event)}
    on.touchstart={@press.check_landing(event.handle)}
    on.input={take_in(value, event.handle)}
    on.pointermove={respond(@press.move(event))}
    on.pointerup={
      respond(@press.lift(event))
      let_go()
    }
    on.pointercancel={@press.give_up()}
    on.touchend={@press.forget()}
    on.touchcancel={@press.forget()}
    on.change={let_go()}
    ...
  />
}
