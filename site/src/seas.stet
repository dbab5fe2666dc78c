// Where things are on the chart.
import math { pi, tau }
import ./pieces { Buoy, CrowdLimit, fleet_size }
import ./races { Race }

pub data Point { x: F64, y: F64 }

pub fn Point.distance_to(self, other: Point) -> F64 { (other.x - @x).hypot(other.y - @y) }

pub fn Point.angle_to(self, other: Point) -> F64 { (other.y - @y).atan2(other.x - @x) }

pub fn Point.moved(self, angle: F64, distance: F64) -> Point {
  Point { x: @x + distance * angle.cos(), y: @y + distance * angle.sin() }
}

pub fn Point.toward(self, other: Point, share: F64) -> Point {
  Point { x: @x + (other.x - @x) * share, y: @y + (other.y - @y) * share }
}

// As an SVG path or transform has it.
pub fn Point.text(self) -> Text { "{@x.to_fixed(1)} {@y.to_fixed(1)}" }

// The chart lies on its side on a phone.
pub table Sea | width: F64 | height: F64 {
  wide        | 1060.0     | 580.0
  tall        | 580.0      | 1060.0
}

// The course is shaped like a running track.
const bend_radius = 175.0
const straight = 470.0
const half_lap: F64 = straight + pi * bend_radius

pub fn Sea.island(self) -> Point { Point { x: @width / 2.0, y: @height / 2.0 } }

// The buoys are evenly spaced, clockwise from the top left.
pub fn Sea.buoy(self, index: Size, count: Size) -> Point {
  start = if self is :wide { 0.0 } else { 2.0 * half_lap - 0.5 * pi * bend_radius }
  offset = along_track(start + 2.0 * half_lap * F64(index) / F64(count))
  (x, y) = if self is :wide { (offset.x, offset.y) } else { (-offset.y, offset.x) }
  Point { x: @island().x + x, y: @island().y + y }
}

fn along_track(distance: F64) -> Point {
  if distance >= half_lap {
    opposite = along_track(distance - half_lap)
    return Point { x: -opposite.x, y: -opposite.y }
  }

  if distance < straight {
    return Point { x: distance - straight / 2.0, y: -bend_radius }
  }

  Point { x: straight / 2.0, y: 0.0 }.moved(
    (distance - straight) / bend_radius - pi / 2.0,
    bend_radius,
  )
}

pub fn ring_radius(limit: CrowdLimit) -> F64 { 44.0 + 4.0 * F64(limit) }

// How far a boat's middle keeps from the top of its ring, to the side or downward, so as to clear
// the tag there, and the sign under it. Those are at their biggest for the chart on a phone.
const tag_reach = 60.0
const tag_depth = 29.0
const sign_depth = 46.0

// Where a boat is heading. It plays inside its buoy's ring, and is silent outside it. `sway` goes
// from -1 to 1 and back, and rocks the boats round their buoys.
pub fn Sea.berth(self, race: Race, index: Size, sway: F64) -> Point {
  boat = race.boats[index]
  is_inside = match boat.activity {
    :moored(_) | :home => return @mooring(index)
    :playing(_) => true
    :resting => false
    :sailing(_) | :waiting(_) => race.room_at(boat.mark) >= 0 and race.quiet_for(boat.mark) is none
  }

  center = @buoy(race.piece.index_at(boat.mark), race.piece.buoys.size)
  at = place_by_ring(center, race.piece.buoy_at(boat.mark), is_inside, index, sway)

  // Outside the widest rings, a boat would be partly off the chart.
  Point { x: at.x.clamp(16.0, @width - 16.0), y: at.y.clamp(19.0, @height - 12.0) }
}

fn place_by_ring(center: Point, buoy: Buoy, is_inside: Bool, index: Size, sway: F64) -> Point {
  ring = ring_radius(buoy.limit)
  lane = ring + (if is_inside { -16.0 } else { 20.0 })
  depth = if buoy.has_settings() { sign_depth } else { tag_depth }

  // The lane is empty for this angle on each side of its top.
  gap = min(min(tag_reach / lane, 1.0).asin(), ((ring - depth) / lane).acos())

  // Boats with neighboring numbers tend to travel together, so they're put far apart.
  share = (F64(index * 5 % fleet_size) + 0.5 + 0.5 * sway) / F64(fleet_size)
  center.moved(gap - pi / 2.0 + share * (tau - 2.0 * gap), lane)
}

fn Sea.mooring(self, index: Size) -> Point {
  angle = tau * (F64(index) + 0.5) / F64(fleet_size)
  (across, down) = if self is :wide { (130.0, 64.0) } else { (72.0, 110.0) }
  Point { x: @island().x - across * angle.cos(), y: @island().y + 6.0 - down * angle.sin() }
}

// An SVG path between two buoys. It bows toward the island, to miss any buoy that's between them.
pub fn Sea.zigzag(self, from: Point, to: Point) -> Text {
  bow = from.toward(to, 0.5).toward(@island(), min(from.distance_to(to) / 500.0, 0.9))
  teeth = (from.distance_to(to) / 9.0).to_int_clamped(2, 100)
  var path = "M{from.text()}"
  for tooth in 1..teeth {
    share = F64(tooth) / F64(teeth)
    on_curve = from.toward(bow, share).toward(bow.toward(to, share), share)
    side = if tooth % 2 == 0 { 4.0 } else { -4.0 }
    path.add("L{on_curve.moved(from.angle_to(to) + pi / 2.0, side).text()}")
  }

  "{path}L{to.text()}"
}

test "the widest rings fit on the chart, and never overlap" {
  sea = each(Sea.wide, Sea.tall)
  count = each(2..11)
  widest = ring_radius(fleet_size)
  for i in 0..count {
    at = sea.buoy(i, count)
    expect widest < at.x < sea.width - widest and widest < at.y < sea.height - widest
    for j in 0..i { expect at.distance_to(sea.buoy(j, count)) > 2.0 * widest }
  }
}
