// The twelve boats, and who is aboard.
import ./helm { Temper }
import ./pieces { fleet_size }

pub type Instrument = marimba | harp | vibes | bells | flute | clarinet | bass

// `octave` moves what a boat plays up or down from where it's written.
pub table Crew | title: Str | instrument: Instrument | octave: Int | temper: Temper {
  tern         | "Tern"     | :marimba               | 0           | 60
  petrel       | "Petrel"   | :harp                  | -1          | 90
  curlew       | "Curlew"   | :flute                 | 0           | 110
  gannet       | "Gannet"   | :bass                  | -2          | 140
  plover       | "Plover"   | :vibes                 | 0           | 80
  heron        | "Heron"    | :clarinet              | -1          | 150
  dunlin       | "Dunlin"   | :bells                 | 1           | 50
  puffin       | "Puffin"   | :marimba               | -1          | 100
  avocet       | "Avocet"   | :harp                  | 0           | 70
  fulmar       | "Fulmar"   | :vibes                 | -1          | 120
  skua         | "Skua"     | :flute                 | 0           | 85
  eider        | "Eider"    | :clarinet              | 0           | 130
}

// The color of the boat's jib, in degrees.
pub fn Crew.hue(self) -> Int { Int(self) * 30 }

expect Crew.all.size == fleet_size
