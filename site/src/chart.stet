// The racecourse, seen from above.
import math { pi }
import ./flotilla { Flotilla }
import ./harmony
import ./marker { Marker }
import ./pieces { Buoy }
import ./player
import ./seas { Point, Sea, ring_radius }
import ./studio

var sea = fitting_sea()

live piece = studio.piece
live places = List.filled_by(@piece.buoys.size, i => @sea.buoy(i, @piece.buoys.size))

fn fitting_sea() -> Sea {
  if Window.size().0 < 600 { :tall } else { :wide }
}

task fit_window {
  loop {
    await Window.wait_for(["resize"])
    @sea = fitting_sea()
  }
}

pub view Chart() {
  <div class="chart">
    <svg viewBox="0 0 {@sea.width} {@sea.height}" role="img" aria-label="The racecourse">
      <Water/>
      <Route/>
      <Island/>
      for i, buoy in @piece.buoys { <Ring buoy={buoy} at={@places[i]}/> }
      <Discords/>
    </svg>
    for i, buoy in @piece.buoys { <Marker buoy={buoy} at={@places[i]} sea={@sea}/> }

    // A boat that passes a tag goes over it.
    <svg class="afloat" viewBox="0 0 {@sea.width} {@sea.height}" aria-hidden="true">
      <Flotilla sea={@sea} key={@sea}/>
    </svg>
  </div>
}

view Water() {
  <pattern id="waves" width="150" height="110" patternUnits="userSpaceOnUse">
    <path class="wave" d="M12 24q5 5 10 0q5 5 10 0M90 78q5 5 10 0q5 5 10 0q5 5 10 0"/>
  </pattern>
  <rect width={@sea.width} height={@sea.height} fill="url(#waves)"/>
}

// The fleet sails out from the island, round the buoys, and back.
view Route() {
  last = @places.size - 1

  <Leg from={@sea.island()} to={@places[0]}/>
  for i in 0..last { <Leg from={@places[i]} to={@places[i + 1]}/> }
  if @piece.laps > 1 { <Leg from={@places[last]} to={@places[0]}/> }
  <Leg from={@places[last]} to={@sea.island()}/>
}

view Leg(from: Point, to: Point) {
  <path class="leg" d="M{from.text()}L{to.text()}"/>
  <path
    class="arrow"
    d="M-3 -5L3 0L-3 5"
    transform="translate({from.toward(to, 0.5).text()}) rotate({from.angle_to(to) * 180.0 / pi})"
  />
}

// The lighthouse flashes on every beat, which is every other pulse.
view Island() {
  <g transform="translate({@sea.island().text()})">
    <ellipse class="shoal" cy="14" rx="66" ry="28"/>
    <path class="sand" d="M-46 16C-44 2 -20 -2 2 -1S48 4 47 16S14 30 -8 29S-47 26 -46 16Z"/>
    <path class="grass" d="M-31 13C-26 0 -8 -4 4 -3S32 4 31 13S4 21 -8 21S-33 19 -31 13Z"/>
    <path class="tower" d="M-8 12L-5 -26H5L8 12Z"/>
    <path
      class="stripes"
      d="M-7.4 4L-6.7 -4H6.7L7.4 4ZM-6.1 -12L-5.5 -20H5.5L6.1 -12ZM-7 -33L0 -41L7 -33Z"
    />
    <rect class="lamp" x="-4" y="-33" width="8" height="7"/>
    if player.is_playing {
      <circle class="lamp flash" key={(player.race.pulse + 1) / 2} cy="-30" r="15"/>
    }
  </g>
}

view Ring(buoy: Buoy, at: Point) {
  <circle
    class="ring"
    class.alone={buoy.is_heard_alone}
    cx={at.x}
    cy={at.y}
    r={ring_radius(buoy.limit)}
    style.color={buoy.flag.color}
  />
}

// A harsh pairing is a jagged line between its buoys, or a broken circle round a lone one. The
// chosen buoy's are drawn last, over the others.
view Discords() {
  for it in harmony.discords.sorted_by(pair => pair.has(studio.chosen_index))
      key (it.first, it.second) {
    (from, to) = (@places[it.first], @places[it.second])
    is_chosen = it.has(studio.chosen_index)
    if it.first == it.second {
      <circle
        class="discord"
        class.chosen={is_chosen}
        cx={from.x}
        cy={from.y}
        r="30"
        stroke-dasharray="5 5"
      />
    } else {
      <path class="discord" class.chosen={is_chosen} d={@sea.zigzag(from, to)}/>
    }
  }
}
