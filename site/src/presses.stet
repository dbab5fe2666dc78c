// Follows a press on a buoy, the grid or a slider from landing to lifting, and tells it from a
// scroll. A finger lands alike for both, so it's in doubt until it lifts or goes sideways.
//
// These are the events that Chromium sends for one finger, in order. A mouse has no touch events.
//
//   pointerdown    `land`           One that lands during another's scroll doesn't get this.
//   touchstart     `check_landing`
//   input                           A slider's thumb jumps to the finger, and then follows it.
//   pointermove    `move`
//   pointerup      `lift`           Or else pointercancel, `give_up`, if the browser takes over.
//   touchend       `forget`         Or else touchcancel.
//   change                          A slider has a new value.
import browser

// A browser makes up its mind once a finger has gone 15 pixels, or sooner.
const least_drag = 16.0

// A hand that means to hold still slips a little, which mustn't take it over the edge of a cell.
const mouse_slip = 3.0
const finger_slip = 7.0

pub type Control = buoy | grid | slider

type Stage = idle | in_doubt(start: PointerEvent) | accepted(start: PointerEvent) | scrolling

pub type Press { control: Control, stage: Stage = :idle }

// What an event has done. A press that's accepted may be dragged, and is then let go or given up.
// A tap is accepted and let go at once, and a scroll never does anything.
pub type Outcome = nothing | accepted(Drag) | dragged(Drag) | let_go | given_up | tapped(Drag)

pub fn Press.new(control: Control) -> Press { Press { control } }

pub fn Press.land(edit self, event: PointerEvent) -> ignorable Outcome {
  is_other_button = event.button != 0 and @control is not :slider
  if is_other_button or @is_bystander(event) { return :nothing }
  if not may_scroll(event, @control) { return @accept(event, event) }
  @stage = :in_doubt(event)
  :nothing
}

// Two kinds of finger belong to a scroll, but get no pointercancel to say so. One has stopped the
// page coasting, and the other has landed during a scroll, with no pointerdown.
pub fn Press.check_landing(edit self, touchstart: EventHandle) {
  is_scrolling = match @stage {
    :in_doubt(_) => stops_the_coasting(touchstart)
    // A slider's finger is never accepted this soon, so the touchstart is another's.
    :accepted(_) => @control is :slider
    :idle | :scrolling => true
  }

  if is_scrolling { @stage = :scrolling }
}

pub fn Press.move(edit self, event: PointerEvent) -> Outcome {
  if @is_bystander(event) { return :nothing }
  match copy @stage {
    :in_doubt(start) if has_gone_sideways(start, event) => @accept(start, event)
    :accepted(start) => :dragged(Drag { start, latest: event })
    else => :nothing
  }
}

pub fn Press.lift(edit self, event: PointerEvent) -> Outcome {
  if @is_bystander(event) or @stage is :scrolling { return :nothing }
  match replace(edit @stage, :idle) {
    :in_doubt(start) => :tapped(Drag { start, latest: event })
    :accepted(_) => :let_go
    else => :nothing
  }
}

pub fn Press.give_up(edit self) -> ignorable Outcome {
  if @stage is :in_doubt(_) { @stage = :scrolling }
  if @stage is not :accepted(_) { return :nothing }
  @stage = :idle
  :given_up
}

// Only a slider needs this, so that it takes keys again after a scroll.
pub fn Press.forget(edit self) { @stage = :idle }

pub fn Press.may_be_a_scroll(self) -> Bool { @stage is :in_doubt(_) | :scrolling }

fn Press.accept(edit self, start: PointerEvent, latest: PointerEvent) -> Outcome {
  @stage = :accepted(start)
  :accepted(Drag { start, latest })
}

// A press belongs to the pointer that began it, except on a slider, whose thumb the browser moves
// for any.
fn Press.is_bystander(self, event: PointerEvent) -> Bool {
  :in_doubt(start) | :accepted(start) = @stage else return false
  event.id != start.id and @control is not :slider
}

// This agrees with the controls' `touch-action`, in marker.css and roll.css.
fn may_scroll(landing: PointerEvent, control: Control) -> Bool {
  if not (landing.touch or landing.pen) { return false }
  match control {
    :buoy => false
    :grid => Window.matches_media("(pointer: coarse)")
    :slider => true
  }
}

// The only sign is that the page isn't allowed to cancel the touchstart.
fn stops_the_coasting(touchstart: EventHandle) -> Bool {
  browser.event_of(touchstart) is some(it) and not it.cancelable
}

fn has_gone_sideways(start: PointerEvent, latest: PointerEvent) -> Bool {
  across = (latest.client_x - start.client_x).abs()
  across >= least_drag and across > (latest.client_y - start.client_y).abs()
}

// An edit can move a control under the pointer, so a drag goes by where the control was as it was
// pressed, and how far the pointer has moved in the window since.
pub type Drag { start: PointerEvent, latest: PointerEvent }

// How far across and down its control a pointer is, each from 0 to 1 unless it has left.
pub data Place { across: F64, down: F64 }

pub fn Drag.pixels_up(self) -> F64 { @start.client_y - @latest.client_y }

pub fn Drag.pressed(self) -> Place { @place_after(0.0, 0.0) }

pub fn Drag.reached(self) -> Place {
  @place_after(@latest.client_x - @start.client_x, @latest.client_y - @start.client_y)
}

fn Drag.place_after(self, right: F64, down: F64) -> Place {
  Place {
    across: (@start.x + @beyond_slip(right)) / @start.width,
    down: (@start.y + @beyond_slip(down)) / @start.height,
  }
}

fn Drag.beyond_slip(self, pixels: F64) -> F64 {
  slip = if @start.touch { finger_slip } else { mouse_slip }
  if pixels.abs() <= slip { 0.0 } else { pixels }
}
