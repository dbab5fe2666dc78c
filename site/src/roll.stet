// The grid in which a phrase is drawn, with a row for each pitch and a column for each pulse.
import ./fleet { Crew }
import ./harmony
import ./phrases { Note, Phrase }
import ./pieces { Buoy }
import ./pitches { highest, lowest }
import ./player
import ./strokes { Cell, Stroke }
import ./studio

const rows = highest - lowest + 1

// A stroke can move the grid, by changing the harsh pairings above it. So this goes by where the
// grid was at the stroke's start, and how far the pointer has moved since.
fn cell_at(event: PointerEvent, start: PointerEvent, phrase: Phrase) -> Cell {
  x = start.x + (event.client_x - start.client_x)
  y = start.y + (event.client_y - start.client_y)
  column = (x / start.width * F64(phrase.length())).floor()
  row = (y / start.height * F64(rows)).floor()
  Cell {
    step: column.to_int_clamped(0, phrase.length() - 1),
    pitch: highest - row.to_int_clamped(0, rows - 1),
  }
}

pub view Roll(buoy: Buoy) {
  var stroke: Stroke? = none
  var start = PointerEvent {}

  // A stroke belongs to the finger that began it.
  fn is_bystander(event: PointerEvent) -> Bool { @stroke is not none and event.id != @start.id }

  fn show(next: Stroke) {
    if not next.is_erasing and @stroke?.note.pitch != next.note.pitch {
      player.audition(next.note.pitch)
    }

    @stroke = next
    studio.preview_phrase(buoy.flag, next.phrase())
  }

  fn press(event: PointerEvent) {
    if event.button != 0 or is_bystander(event) { return }
    studio.commit()
    @start = event
    show(Stroke(buoy.phrase, cell_at(event, @start, buoy.phrase)))
  }

  fn drag(event: PointerEvent) {
    if is_bystander(event) { return }
    var next = copy @stroke else return
    next.drag_to(cell_at(event, @start, next.phrase()))
    show(next)
  }

  fn let_go(event: PointerEvent) {
    if not is_bystander(event) and @stroke.take() is not none { studio.commit() }
  }

  <div class="roll" style.color={buoy.flag.color}>
    <Keyboard/>
    <div
      class="grid"
      role="img"
      aria-label="The notes of phrase {buoy.flag.letter}"
      style.background-size="{200.0 / F64(buoy.phrase.length())}%"
      on.pointerdown={press(event)}
      on.pointermove={drag(event)}
      on.pointerup={let_go(event)}
      on.pointercancel={if @stroke.take() is not none { studio.cancel() }}
    >
      <Playheads buoy={buoy}/>
      for note in buoy.phrase.notes() key note.start {
        <NoteBar note={note} steps={buoy.phrase.length()}/>
      }
    </div>
  </div>
}

view Keyboard() {
  <div class="keyboard" aria-hidden="true">
    for row in 0..rows {
      is_black = pitches.is_black_key(highest - row)
      <div class.black={is_black}>
        if not is_black { {pitches.name(highest - row)} }
      </div>
    }
  </div>
}

view NoteBar(note: Note, steps: Size) {
  <div
    class="note"
    class.culprit={harmony.is_culprit(note.pitch)}
    style.left="{100.0 * F64(note.start) / F64(steps)}%"
    style.width="{100.0 * F64(note.length) / F64(steps)}%"
    style.top="{100.0 * F64(highest - note.pitch) / F64(rows)}%"
  >
    <span>{pitches.letter(note.pitch)}</span>
  </div>
}

// A stripe for each boat that's playing this phrase, at the step that it has reached.
view Playheads(buoy: Buoy) {
  width = 100.0 / F64(buoy.phrase.length())

  for i, boat in player.race.boats key i {
    :playing(it) = boat.activity else continue
    if player.race.piece.buoy_at(boat.mark).flag != buoy.flag { continue }
    <div
      class="playhead"
      style.left="{width * F64(it.step)}%"
      style.width="{width}%"
      style.color="hsl({Crew.all[i].hue()} 85% 68%)"
    ></div>
  }
}
