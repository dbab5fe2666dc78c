// The panel for the buoy that's chosen.
import icons { Icon }
import ./harmony { Neighbors }
import ./notation
import ./phrases { Length, Phrase, max_steps, min_steps }
import ./pieces { Buoy }
import ./roll { Roll }
import ./settings { Settings }
import ./studio

pub view Editor(buoy: Buoy) {
  <section id="editor" class="panel editor stack" aria-label="The chosen buoy">
    <header class="row">
      <h2>"Phrase " <span style.color={buoy.flag.color}>{buoy.flag.letter}</span></h2>
      <LengthStepper buoy={buoy}/>
      <button class="ghost small" on.click={rewrite(buoy, Phrase.silent(buoy.phrase.length()))}>
        "Clear"
      </button>
    </header>
    <Roll buoy={buoy}/>
    <NotesField buoy={buoy}/>
    <Settings buoy={buoy}/>
    <Neighbors/>
  </section>
}

fn rewrite(buoy: Buoy, phrase: Phrase) {
  studio.preview_phrase(buoy.flag, phrase)
  studio.commit()
}

view LengthStepper(buoy: Buoy) {
  fn lengthen(steps: Int) {
    length = Length.of(buoy.phrase.length() + steps) else return
    rewrite(buoy, buoy.phrase.resized(length))
  }

  <div class="row end">
    <button
      class="icon small"
      aria-label="Shorter"
      disabled={buoy.phrase.length() == min_steps}
      on.click={lengthen(-1)}
    >
      <Icon name={icons.minus}/>
    </button>
    <span class="length">"{buoy.phrase.length()} steps"</span>
    <button
      class="icon small"
      aria-label="Longer"
      disabled={buoy.phrase.length() == max_steps}
      on.click={lengthen(1)}
    >
      <Icon name={icons.plus}/>
    </button>
  </div>
}

// What's been typed, and the phrase that the buoy was left with. The field keeps the person's own
// spelling until something else changes that phrase.
data Typing { text: Text, phrase: Phrase, advice: Text? }

view NotesField(buoy: Buoy) {
  var typing: Typing? = none

  task follow_phrase {
    restart on buoy.phrase

    if @typing?.phrase != buoy.phrase { @typing = none }
  }

  // Text with a mistake leaves the phrase as it last read, so a slip loses nothing before it.
  fn take_in(text: Str) {
    var advice: Text? = none
    studio.preview_phrase(buoy.flag, notation.parse(text)) catch mistake {
      advice = mistake.advice()
    }

    @typing = Typing { text, phrase: studio.chosen.phrase, advice }
  }

  <div class="notation">
    <input
      aria-label="Notes"
      aria-describedby="notes-hint"
      aria-invalid={@typing?.advice is not none}
      autocomplete="off"
      spellcheck="false"
      value={@typing?.text else notation.write(buoy.phrase)}
      on.input={take_in(value)}
      on.keydown.enter={studio.commit()}
      on.blur={studio.commit()}
    />
    if @typing?.advice is some(advice) {
      <small id="notes-hint" class="danger" role="alert">{advice}</small>
    } else {
      <small id="notes-hint" class="muted">
        "Click to add or erase a note, and drag to stretch it. Or type, with - to hold and . to rest."
      </small>
    }
  </div>
}
