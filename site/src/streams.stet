// The logbook as a picture: a band for each buoy, stacked about a middle line. A band is one unit
// thick for each boat that's playing.
import ./logbooks { Logbook, Place }

pub const width = 1000.0

// Each column averages a few pulses, which smooths over the boats' short hops.
const pulses_per_column = 6
const most_columns = 160

// The heights of a band's two edges, from left to right.
pub data Band { top: List<F64>, bottom: List<F64> }

// All that's shown of a complete logbook, which is no bigger for a longer race. `milestones` has
// the first pulse by which each number of legs has been sailed.
pub type Stream { pub readonly pulses: Size, pub readonly bands: List<Band>, milestones: List<Int> }

pub fn Stream.new(logbook: Logbook) -> Stream {
  require logbook.is_complete()

  last = logbook.entries.last() else panic("a race takes at least a pulse")
  Stream {
    pulses: logbook.entries.size,
    bands: bands(logbook, last.played.size),
    milestones: List.filled_by(last.legs + 1, legs => logbook.first_pulse_with(legs)),
  }
}

// A pulse past the end is at the finish. A drag can ask for one, before the slider has been redrawn
// for a shorter race.
pub fn Stream.place_at(self, pulse: Size) -> Place {
  legs = @milestones.partition_point(first => first <= pulse) - 1
  Place { legs, pulses_since: pulse - @milestones[legs] }
}

fn bands(logbook: Logbook, buoys: Size) -> List<Band> {
  columns = min(logbook.entries.size / pulses_per_column, most_columns)
  crowds = List.filled_by(buoys, buoy => logbook.averages(buoy, columns))
  var top = List.filled_by(columns, x => -crowds.sum(it => it[x]) / 2.0)
  var stack = List<Band>()
  for crowd in crowds {
    bottom = List.filled_by(columns, x => top[x] + crowd[x])
    stack.push(Band { top, bottom })
    top = bottom
  }

  stack
}

// An SVG path. It tapers to a point at both ends, where nobody is playing.
pub fn Band.outline(self) -> Text {
  "M0 0L{points(@top).join("L")}L{width.to_fixed(0)} 0L{points(@bottom).reversed().join("L")}Z"
}

fn points(edge: [F64]) -> List<Text> {
  List.filled_by(edge.size, i => {
    x = width * (F64(i) + 0.5) / F64(edge.size)
    "{x.to_fixed(0)} {edge[i].to_fixed(2)}"
  })
}

expect Band { top: [-1.0, -2.0], bottom: [1.0, 0.5] }.outline()
  == "M0 0L250 -1.00L750 -2.00L1000 0L750 0.50L250 1.00Z"
