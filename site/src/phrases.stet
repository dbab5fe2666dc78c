// A phrase is a short tune, with one step for each pulse.
import ./pitches { Pitch }

pub const min_steps = 2
pub const max_steps = 16

pub type Length = Int where min_steps <= it <= max_steps

// A hold carries on whatever came before it, be that a note or silence.
pub type Step = rest | strike(Pitch) | hold

pub data Phrase { steps: List<Step> } where min_steps <= steps.size <= max_steps

// A struck step together with its holds. `start` and `length` count pulses.
pub data Note { pitch: Pitch, start: Size, length: Size } where length >= 1

pub fn Note.covers(self, step: Int) -> Bool { @start <= step < @start + @length }

pub fn Phrase.silent(length: Length) -> Phrase { Phrase { steps: List.filled(length, Step.rest) } }

pub fn Phrase.length(self) -> Length { @steps.size }

pub fn Phrase.note_struck_at(self, start: Size) -> Note? {
  claim if result is some(note) { @is_held_for(start, note.length) }

  some(:strike(pitch)) = @steps.get(start) else return none
  Note { pitch, start, length: 1 + @holds_from(start + 1) }
}

// A note lasts through all the holds that follow it, and never past the end of its phrase.
pub spec fn Phrase.is_held_for(self, start: Size, pulses: Size) -> Bool {
  end = start + pulses
  start < end <= @steps.size
    and (every step in start + 1..end { @steps[step] == :hold })
    and (end == @steps.size or @steps[end] != :hold)
}

fn Phrase.holds_from(self, start: Size) -> Size {
  @steps[start..].find_where(step => step != :hold) else (@steps.size - start)
}

pub fn Phrase.notes(self) -> List<Note> {
  var notes = List<Note>()
  for step in 0..@steps.size {
    if @note_struck_at(step) is some(note) { notes.push(note) }
  }

  notes
}

// The pitch that's heard on each pulse, whether it's struck there or held.
pub fn Phrase.sounding(self) -> List<Pitch?> {
  notes = @notes()
  List.filled_by(@steps.size, step => notes.first_where(note => note.covers(step))?.pitch)
}

// Writes a note over whatever is there. An earlier note that runs into it is cut short.
pub fn Phrase.write(edit self, note: Note) {
  require note.start + note.length <= @steps.size

  for step in note.start..note.start + note.length {
    @erase(step)
    @steps[step] = if step == note.start { :strike(note.pitch) } else { :hold }
  }
}

// Silences a step, and the holds that follow it.
pub fn Phrase.erase(edit self, start: Size) {
  require start < @steps.size

  end = start + 1 + @holds_from(start + 1)
  for step in start..end { @steps[step] = :rest }
}

// Cuts the phrase short, or pads it with rests.
pub fn Phrase.resized(self, length: Length) -> Phrase {
  Phrase { steps: List.filled_by(length, step => @steps.get(step) else Step.rest) }
}
