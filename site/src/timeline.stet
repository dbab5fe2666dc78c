// The shape of the whole piece, which is also the control for moving about in it.
import ./forecast
import ./player
import ./range { Range }
import ./streams

live outlines = forecast.stream.bands.map(band => band.outline())

pub live pulses = forecast.stream.pulses

// How long this many pulses last, as in "2:05".
pub fn clock(pulses: Size) -> Text {
  seconds = (player.race.piece.pulse_length() * pulses).seconds()
  "{seconds / 60}:{(seconds % 60).zero_pad(2)}"
}

pub view Timeline() {
  // The race can run past the end of a stream that hasn't caught up.
  live pulse = min(player.race.pulse, @pulses)
  live now = streams.width * F64(@pulse) / F64(@pulses)

  <div class="timeline">
    <svg viewBox="0 -6.5 {streams.width} 13" preserveAspectRatio="none" aria-hidden="true">
      for i, outline in @outlines key i {
        <path class="band" d={outline} fill={player.race.piece.buoys[i].flag.color}/>
      }
      <rect class="heard" y="-6.5" width={@now} height="13"/>
      <path class="playhead" d="M{@now} -6.5v13"/>
    </svg>
    <Range
      class="place"
      aria-label="Place in the piece"
      aria-valuetext={clock(player.race.pulse)}
      min="0"
      max={@pulses}
      amount={@pulse}
      on.slide={player.seek(value)}
    />
  </div>
}
