// The grid in which a phrase is drawn, with a row for each pitch and a column for each pulse.
import ./fleet { Crew }
import ./harmony
import ./phrases { Note, Phrase }
import ./pieces { Buoy }
import ./pitches { highest, lowest }
import ./player
import ./strokes { Cell, Stroke }
import ./studio
import ./touches

const rows = highest - lowest + 1

// A hand that means to hold still slips a little, which mustn't take it over the edge of a cell.
fn beyond_slip(pixels: F64, start: PointerEvent) -> F64 {
  slip = if start.touch { 7.0 } else { 3.0 }
  if pixels.abs() <= slip { 0.0 } else { pixels }
}

// A stroke can move the grid, by changing the harsh pairings above it. So this goes by where the
// grid was at the stroke's start, and how far the pointer has moved since.
fn cell_at(event: PointerEvent, start: PointerEvent, phrase: Phrase) -> Cell {
  x = start.x + beyond_slip(event.client_x - start.client_x, start)
  y = start.y + beyond_slip(event.client_y - start.client_y, start)
  column = (x / start.width * F64(phrase.length())).floor()
  row = (y / start.height * F64(rows)).floor()
  Cell {
    step: column.to_int_clamped(0, phrase.length() - 1),
    pitch: highest - row.to_int_clamped(0, rows - 1),
  }
}

// This is where roll.css lets a finger scroll past the grid.
fn may_be_a_scroll(press: PointerEvent) -> Bool {
  touches.can_scroll(press) and Window.matches_media("(pointer: coarse)")
}

pub view Roll(buoy: Buoy) {
  var start: PointerEvent? = none

  // A press has no stroke until it's known not to be a scroll.
  var stroke: Stroke? = none

  // A stroke belongs to the finger that began it.
  fn is_bystander(event: PointerEvent) -> Bool { @start is some(it) and event.id != it.id }

  fn draw_to(event: PointerEvent, pressed: PointerEvent) {
    if @stroke is none { studio.commit() }
    var next = copy @stroke else Stroke(buoy.phrase, cell_at(pressed, pressed, buoy.phrase))
    next.drag_to(cell_at(event, pressed, next.phrase()))
    if not next.is_erasing and @stroke?.note.pitch != next.note.pitch {
      player.audition(next.note.pitch)
    }

    @stroke = next
    studio.preview_phrase(buoy.flag, next.phrase())
  }

  fn press(event: PointerEvent) {
    if event.button != 0 or is_bystander(event) { return }
    @start = event
    @stroke = none
    if not may_be_a_scroll(event) { draw_to(event, event) }
  }

  fn drag(event: PointerEvent) {
    pressed = @start else return
    if is_bystander(event) { return }
    if @stroke is not none or touches.has_gone_sideways(event, pressed) { draw_to(event, pressed) }
  }

  fn let_go(event: PointerEvent) {
    if is_bystander(event) { return }
    pressed = @start.take() else return
    if @stroke is none { draw_to(event, pressed) }
    @stroke = none
    studio.commit()
  }

  fn give_up() {
    @start = none
    if @stroke.take() is not none { studio.cancel() }
  }

  <div class="roll" style.color={buoy.flag.color}>
    <Keyboard/>
    <div
      class="grid"
      role="img"
      aria-label="The notes of phrase {buoy.flag.letter}"
      style.background-size="{200.0 / F64(buoy.phrase.length())}%"
      on.pointerdown={press(event)}
      on.pointermove={drag(event)}
      on.pointerup={let_go(event)}
      on.pointercancel={give_up()}
      on.touchstart={if @stroke is none and touches.stops_a_scroll(event.handle) { give_up() }}
    >
      <Playheads buoy={buoy}/>
      for note in buoy.phrase.notes() key note.start {
        <NoteBar note={note} steps={buoy.phrase.length()}/>
      }
    </div>
  </div>
}

view Keyboard() {
  <div class="keyboard" aria-hidden="true">
    for row in 0..rows {
      is_black = pitches.is_black_key(highest - row)
      <div class.black={is_black}>
        if not is_black { {pitches.name(highest - row)} }
      </div>
    }
  </div>
}

view NoteBar(note: Note, steps: Size) {
  <div
    class="note"
    class.culprit={harmony.is_culprit(note.pitch)}
    style.left="{100.0 * F64(note.start) / F64(steps)}%"
    style.width="{100.0 * F64(note.length) / F64(steps)}%"
    style.top="{100.0 * F64(highest - note.pitch) / F64(rows)}%"
  >
    <span>{pitches.letter(note.pitch)}</span>
  </div>
}

// A stripe for each boat that's playing this phrase, at the step that it has reached.
view Playheads(buoy: Buoy) {
  width = 100.0 / F64(buoy.phrase.length())

  for i, boat in player.race.boats key i {
    :playing(it) = boat.activity else continue
    if player.race.piece.buoy_at(boat.mark).flag != buoy.flag { continue }
    <div
      class="playhead"
      style.left="{width * F64(it.step)}%"
      style.width="{width}%"
      style.color="hsl({Crew.all[i].hue()} 85% 68%)"
    ></div>
  }
}
