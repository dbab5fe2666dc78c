// The grid in which a phrase is drawn, with a row for each pitch and a column for each pulse.
import ./fleet { Crew }
import ./harmony
import ./phrases { Note, Phrase }
import ./pieces { Buoy }
import ./pitches { highest, lowest }
import ./player
import ./presses { Drag, Outcome, Place, Press }
import ./strokes { Cell, Stroke }
import ./studio

const rows = highest - lowest + 1

fn cell_at(place: Place, phrase: Phrase) -> Cell {
  column = (place.across * F64(phrase.length())).floor()
  row = (place.down * F64(rows)).floor()
  Cell {
    step: column.to_int_clamped(0, phrase.length() - 1),
    pitch: highest - row.to_int_clamped(0, rows - 1),
  }
}

pub view Roll(buoy: Buoy) {
  var press = Press(:grid)

  // What the latest press has drawn.
  var stroke: Stroke? = none

  fn respond(outcome: Outcome) {
    match outcome {
      :accepted(drag) => begin_stroke(drag)
      :dragged(drag) => draw(drag)
      :let_go => studio.commit()
      :given_up => studio.cancel()
      :tapped(drag) => {
        begin_stroke(drag)
        studio.commit()
      }
      :nothing => {}
    }
  }

  fn begin_stroke(drag: Drag) {
    studio.commit()
    @stroke = none
    draw(drag)
  }

  fn draw(drag: Drag) {
    var next = copy @stroke else Stroke(buoy.phrase, cell_at(drag.pressed(), buoy.phrase))
    next.drag_to(cell_at(drag.reached(), next.phrase()))
    if not next.is_erasing and @stroke?.note.pitch != next.note.pitch {
      player.audition(next.note.pitch)
    }

    @stroke = next
    studio.preview_phrase(buoy.flag, next.phrase())
  }

  <div class="roll" style.color={buoy.flag.color}>
    <Keyboard/>
    <div
      class="grid"
      role="img"
      aria-label="The notes of phrase {buoy.flag.letter}"
      style.background-size="{200.0 / F64(buoy.phrase.length())}%"
      on.pointerdown={respond(@press.land(event))}
      on.touchstart={@press.check_landing(event.handle)}
      on.pointermove={respond(@press.move(event))}
      on.pointerup={respond(@press.lift(event))}
      on.pointercancel={respond(@press.give_up())}
    >
      <Playheads buoy={buoy}/>
      for note in buoy.phrase.notes() key note.start {
        <NoteBar note={note} steps={buoy.phrase.length()}/>
      }
    </div>
  </div>
}

view Keyboard() {
  <div class="keyboard" aria-hidden="true">
    for row in 0..rows {
      is_black = pitches.is_black_key(highest - row)
      <div class.black={is_black}>
        if not is_black { {pitches.name(highest - row)} }
      </div>
    }
  </div>
}

view NoteBar(note: Note, steps: Size) {
  <div
    class="note"
    class.culprit={harmony.is_culprit(note.pitch)}
    style.left="{100.0 * F64(note.start) / F64(steps)}%"
    style.width="{100.0 * F64(note.length) / F64(steps)}%"
    style.top="{100.0 * F64(highest - note.pitch) / F64(rows)}%"
  >
    <span>{pitches.letter(note.pitch)}</span>
  </div>
}

// A stripe for each boat that's playing this phrase, at the step that it has reached.
view Playheads(buoy: Buoy) {
  width = 100.0 / F64(buoy.phrase.length())

  for i, boat in player.race.boats key i {
    :playing(it) = boat.activity else continue
    if player.race.piece.buoy_at(boat.mark).flag != buoy.flag { continue }
    <div
      class="playhead"
      style.left="{width * F64(it.step)}%"
      style.width="{width}%"
      style.color="hsl({Crew.all[i].hue()} 85% 68%)"
    ></div>
  }
}
