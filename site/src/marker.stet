// A buoy on the chart, with the tag on its ring that sets its crowd limit. Either can be dragged.
import icons { Icon }
import ./pieces { Buoy, CrowdLimit, fleet_size }
import ./presses { Drag, Outcome, Press }
import ./seas { Point, Sea, ring_radius }
import ./studio

const pixels_per_boat = 9.0

pub view Marker(buoy: Buoy, at: Point, sea: Sea) {
  var press = Press(:buoy)
  var limit_when_grabbed: CrowdLimit = 1

  fn respond(outcome: Outcome) {
    match outcome {
      :accepted(_) => grab()
      :dragged(drag) => pull(drag)
      :let_go => studio.commit()
      :given_up => studio.cancel()
      // A buoy doesn't scroll, so its press is accepted as it lands, and is never a tap.
      :tapped(_) | :nothing => {}
    }
  }

  fn grab() {
    studio.choose(buoy.flag)
    @limit_when_grabbed = buoy.limit
  }

  fn pull(drag: Drag) {
    wanted = F64(@limit_when_grabbed) + drag.pixels_up() / pixels_per_boat
    studio.preview_limit(buoy.flag, wanted.round().to_int_clamped(1, fleet_size))
  }

  fn open_phrase() {
    studio.choose(buoy.flag)

    // On a phone the editor is below the chart, where a tap would seem to do nothing.
    if sea is :tall { Window.scroll_into_view("editor") }
  }

  left = 100.0 * at.x / sea.width
  ring_top = 100.0 * (at.y - ring_radius(buoy.limit)) / sea.height

  <div
    class="marker"
    style.color={buoy.flag.color}
    on.pointerdown={respond(@press.land(event))}
    on.pointermove={respond(@press.move(event))}
    on.pointerup={respond(@press.lift(event))}
    on.pointercancel={respond(@press.give_up())}
    on.keydown.escape={respond(@press.give_up())}
  >
    <button
      class="plain buoy"
      aria-label="Buoy {buoy.flag.letter}"
      aria-pressed={studio.chosen.flag == buoy.flag}
      style.left="{left}%"
      style.top="{100.0 * at.y / sea.height}%"
      on.click={open_phrase()}
    >
      <span>{buoy.flag.letter}</span>
    </button>
    <LimitTag buoy={buoy} left={left} top={ring_top}/>
    if buoy.has_settings() { <Sign buoy={buoy} left={left} top={ring_top}/> }
  </div>
}

// A buoy's settings hang under its tag.
view Sign(buoy: Buoy, left: F64, top: F64) {
  <div class="sign" style.left="{left}%" style.top="{top}%">
    if buoy.is_heard_alone { <span>"alone"</span> }
    if buoy.most_repetitions is some(most) { <span>"×{most}"</span> }
  </div>
}

view LimitTag(buoy: Buoy, left: F64, top: F64) {
  <div
    class="tag"
    role="slider"
    tabindex="0"
    aria-label="Crowd limit at {buoy.flag.letter}"
    aria-orientation="vertical"
    aria-valuemin="1"
    aria-valuemax={fleet_size}
    aria-valuenow={buoy.limit}
    style.left="{left}%"
    style.top="{top}%"
    on.keydown={nudge(buoy, event)}
  >
    <Icon name={icons.chevrons_up_down}/>
    "{buoy.limit}"
  </div>
}

fn nudge(buoy: Buoy, event: KeyEvent) {
  wanted: Int = match event.key {
    "ArrowUp" | "ArrowRight" => buoy.limit + 1
    "ArrowDown" | "ArrowLeft" => buoy.limit - 1
    "Home" => 1
    "End" => fleet_size
    else => return
  }

  event.prevent_default()
  studio.preview_limit(buoy.flag, wanted.clamp(1, fleet_size))
  studio.commit()
}
