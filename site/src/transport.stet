// The buttons that start and stop the race, beside its timeline.
import icons { Icon }
import ./player
import ./timeline { Timeline, clock }

live play_label = if player.is_playing {
  "Pause"
} else if player.race.is_over() {
  "Sail again"
} else if player.race.pulse > 0 {
  "Sail on"
} else {
  "Set sail"
}

pub view Transport() {
  <div class="transport">
    <Controls/>
    <div>
      <Timeline/>
      <p class="caption muted">
        <span>
          "The whole piece. It's thicker where more boats play, and each color is a phrase."
        </span>
        <span class="clock">"{clock(player.race.pulse)} / {clock(timeline.pulses)}"</span>
      </p>
    </div>
  </div>
}

view Controls() {
  <div class="controls stack">
    <div class="row">
      <button class="primary" data-tip="Play or pause" data-tip-keys="P" on.click={player.toggle()}>
        <Icon name={if player.is_playing { icons.pause } else { icons.play }}/>
        {@play_label}
      </button>
      <button
        class="ghost icon"
        aria-label="Back to the start"
        data-tip="Back to the start"
        on.click={player.rewind()}
      >
        <Icon name={icons.skip_back}/>
      </button>
    </div>
    <label>
      <input
        type="checkbox"
        role="switch"
        checked={player.has_knock}
        on.change={player.set_knock(checked)}
      />
      "Tap the pulse"
    </label>
  </div>
}
