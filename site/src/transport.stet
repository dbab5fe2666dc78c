// The buttons that start and stop the race.
import icons { Icon }
import ./player

live play_label = if player.is_playing {
  "Pause"
} else if player.race.is_over() {
  "Sail again"
} else if player.race.pulse > 0 {
  "Sail on"
} else {
  "Set sail"
}

pub view Transport() {
  <div class="transport row">
    <button class="primary" on.click={player.toggle()}>
      <Icon name={if player.is_playing { icons.pause } else { icons.play }}/>
      {@play_label}
    </button>
    <button
      class="ghost icon"
      aria-label="Back to the start"
      data-tip="Back to the start"
      on.click={player.rewind()}
    >
      <Icon name={icons.skip_back}/>
    </button>
    <label class="end">
      <input
        type="checkbox"
        role="switch"
        checked={player.has_knock}
        on.change={player.set_knock(checked)}
      />
      "Tap the pulse"
    </label>
  </div>
}
