// The settings that apply to the whole fleet.
import icons { Icon }
import ./pieces {
  KeyChange, max_key_change, max_laps, max_lead, max_patience, max_tempo, min_tempo, winds,
}
import ./range { Range }
import ./studio

fn change_wind() {
  wind = (studio.piece.wind + 1 + Random.below(winds - 1)) % winds
  studio.change(it => it.wind = wind)
}

fn signed(number: Int) -> Text {
  if number > 0 { "+{number}" } else if number < 0 { "−{-number}" } else { "0" }
}

pub view Conditions() {
  piece = studio.piece

  <section class="panel conditions stack" aria-label="Conditions">
    <header class="row">
      <h2>"Conditions"</h2>
      <button
        class="small end"
        data-tip="The same piece, with different luck"
        on.click={change_wind()}
      >
        <Icon name={icons.wind}/>
        "Change the wind"
      </button>
    </header>
    <Choice
      label="Longest lead"
      noun="buoy"
      most={min(max_lead, piece.buoys.size - 1)}
      chosen={piece.lead}
      on.choose={studio.change(it => it.lead = value)}
    />
    <small class="muted">
      "The leader is never more than {piece.lead.with_noun("buoy", "buoys")} ahead of the last boat."
    </small>
    <Choice
      label="Laps"
      noun="lap"
      most={max_laps}
      chosen={piece.laps}
      on.choose={studio.change(it => it.laps = value)}
    />
    <KeyChoice chosen={piece.key_change} has_one_lap={piece.laps == 1}/>
    <Slider
      label="Patience"
      reading="about {piece.patience.with_noun("repetition", "repetitions")}"
      least={1}
      most={max_patience}
      amount={piece.patience}
      on.slide={studio.preview(it => it.patience = value)}
    />
    <Slider
      label="Tempo"
      reading="{piece.tempo} beats a minute"
      least={min_tempo}
      most={max_tempo}
      amount={piece.tempo}
      on.slide={studio.preview(it => it.tempo = value)}
    />
  </section>
}

// A number from 1 to `most`.
view Choice(label: Str, noun: Str, most: Int, chosen: Int, on.choose: Int) {
  <div class="row">
    {label}
    <div class="segmented end" role="group" aria-label={label}>
      for number in 1..=most {
        <button
          aria-label={number.with_noun(noun, "{noun}s")}
          aria-pressed={number == chosen}
          on.click={on.choose(number)}
        >
          "{number}"
        </button>
      }
    </div>
  </div>
}

view KeyChoice(chosen: KeyChange, has_one_lap: Bool) {
  <label class="key-change">
    <span>
      "Key change"
      <small id="key-hint" class="muted">
        if has_one_lap { "This needs a second lap." } else { "Semitones, each time round." }
      </small>
    </span>
    <select
      aria-label="Key change"
      aria-describedby="key-hint"
      value={chosen}
      on.change={studio.change(it => it.key_change = value)}
    >
      // These count down, so that the up arrow lifts the key.
      for semitones in reverse -max_key_change..=max_key_change {
        <option value="{semitones}">{signed(semitones)}</option>
      }
    </select>
  </label>
}

view Slider(label: Str, reading: Str, least: Int, most: Int, amount: Int, on.slide: Int) {
  <label>
    <span class="row">{label} <span class="reading muted end">{reading}</span></span>
    <Range
      aria-label={label}
      aria-valuetext={reading}
      min={least}
      max={most}
      amount={amount}
      on.slide={on.slide(value)}
      on.let_go={studio.commit()}
    />
  </label>
}
