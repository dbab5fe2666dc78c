// The chosen buoy's two settings, which make a clear stretch or a short stay.
import ./pieces { Buoy, Repetitions, max_visit_cap }
import ./studio

fn set_heard_alone(is_on: Bool) {
  index = studio.chosen_index
  studio.change(it => it.buoys[index].is_heard_alone = is_on)
}

fn set_most_repetitions(most: Repetitions?) {
  index = studio.chosen_index
  studio.change(it => it.buoys[index].most_repetitions = most)
}

pub view Settings(buoy: Buoy) {
  <div class="settings">
    <div>
      <label>
        <input
          type="checkbox"
          role="switch"
          aria-describedby="alone-hint"
          checked={buoy.is_heard_alone}
          on.change={set_heard_alone(checked)}
        />
        "Heard alone"
      </label>
      <small id="alone-hint" class="muted">
        "No other phrase plays with it. Early boats wait."
      </small>
    </div>
    <div>
      <label>
        "Most repetitions"
        <select
          aria-label="Most repetitions"
          aria-describedby="most-hint"
          value={buoy.most_repetitions}
          on.change={set_most_repetitions(value)}
        >
          <option value="">"Off"</option>

          // These count down, so the arrow keys don't pass through 1 and put racing boats to rest.
          for most in reverse 1..=max_visit_cap { <option value="{most}">"{most}"</option> }
        </select>
      </label>
      <small id="most-hint" class="muted">
        "After that many, a boat sails on, or rests if it's held."
      </small>
    </div>
  </div>
}
