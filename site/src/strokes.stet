// What a press or a drag in the grid does to a phrase.
import ./phrases { Note, Phrase }
import ./pitches { Pitch }

pub data Cell { step: Size, pitch: Pitch }

// `others` is the phrase without the note that's in hand.
pub type Stroke {
  others: Phrase,
  pressed: Cell,
  pub readonly note: Note,
  pub readonly is_erasing: Bool,
  is_stretching: Bool = false,
}

// A press on an empty cell adds a note. One on a note erases it, unless it turns into a drag.
pub fn Stroke.new(take phrase: Phrase, pressed: Cell) -> Stroke {
  found = phrase.notes().first_where(it => it.pitch == pressed.pitch and it.covers(pressed.step))
  if found is some(it) { phrase.erase(it.start) }
  note = found else Note { pitch: pressed.pitch, start: pressed.step, length: 1 }
  Stroke { others: phrase, pressed, note, is_erasing: found is not none }
}

// A drag up or down retunes the note. One to the side only moves its end, even if the hand wavers.
pub fn Stroke.drag_to(edit self, cell: Cell) {
  if cell != @pressed { @is_erasing = false }
  if cell.step != @pressed.step { @is_stretching = true }
  if @is_stretching {
    @note.length = max(1, cell.step + 1 - @note.start)
  } else {
    @note.pitch = cell.pitch
  }
}

pub fn Stroke.phrase(self) -> Phrase {
  var phrase = @others
  if not @is_erasing { phrase.write(@note) }
  phrase
}
