// The boats on the chart. The race says where each belongs, and here it glides there.
import ./boats { Boat }
import ./fleet { Crew }
import ./pieces { fleet_size }
import ./player
import ./seas { Point, Sea }

const drift_per_second = 0.8
const top_speed = 260.0

// `facing` goes from -1, for left, to 1, for right.
data Hull { at: Point, facing: F64 = 1.0 }

fn Hull.glide(edit self, berth: Point, seconds: F64) {
  speed = min(@at.distance_to(berth) * 4.0, top_speed)
  heading = @at.angle_to(berth)
  @at = @at.moved(heading, speed * seconds)
  is_rightward = if speed > 2.0 { heading.cos() > 0.0 } else { @facing > 0.0 }
  @facing = (@facing + (if is_rightward { 6.0 } else { -6.0 }) * seconds).clamp(-1.0, 1.0)
}

pub view Flotilla(sea: Sea) {
  var drift = 0.0
  live berths = List.filled_by(fleet_size, i => sea.berth(player.race, i, @drift.sin()))
  var hulls = @berths.map(at => Hull { at })
  live gaps = List.filled_by(fleet_size, i => @hulls[i].at.distance_to(@berths[i]))

  task sail {
    run while player.is_playing or @gaps.any(gap => gap > 0.5)

    var last_frame = await Window.next_frame()
    loop {
      now = await Window.next_frame()
      seconds = min(now - last_frame, 200.0) / 1000.0
      last_frame = now
      if player.is_playing and not Window.matches_media("(prefers-reduced-motion: reduce)") {
        @drift += drift_per_second * seconds
      }

      for i, berth in @berths { @hulls[i].glide(berth, seconds) }
    }
  }

  for i, hull in @hulls key i {
    <g data-boat={Crew.all[i].name} transform="translate({hull.at.text()})">
      <Ripple boat={player.race.boats[i]}/>
      <g transform="scale({hull.facing.to_fixed(2)} 1)">
        <Sailboat crew={Crew.all[i]} boat={player.race.boats[i]}/>
      </g>
    </g>
  }
}

pub view Sailboat(crew: Crew, boat: Boat) {
  <g
    class="boat"
    class.playing={boat.activity is :playing(_)}
    class.waiting={boat.activity is :waiting(_)}
    class.resting={boat.activity is :resting}
  >
    <path class="mast" d="M0 5V-18"/>
    <path class="sail mainsail" d="M-1.5 -18Q-5 -5 -12 3H-1.5Z"/>
    <path class="sail" d="M1.5 -16Q14 -8 12 3H1.5Z" fill="hsl({crew.hue()} 85% 68%)"/>
    <path class="hull" d="M-13 5H15Q11 11 7 11H-9Q-12 9 -13 5Z"/>
  </g>
}

// Each note sends out a ripple, whose key is the pulse on which it was struck.
view Ripple(boat: Boat) {
  :playing(it) = boat.activity else return
  struck = it.phrase.steps[..=it.step].find_last_where(step => step is :strike(_)) else return

  <circle
    class="ripple"
    key={player.race.pulse - it.step + struck}
    r="26"
    fill={player.race.piece.buoy_at(boat.mark).flag.color}
  />
}
