// A whole race as a Standard MIDI File, with a track for each boat.
import ./fleet { Crew, Instrument }
import ./pieces { Piece, fleet_size }
import ./races { Race }
import ./tones { Tone }

const ticks_per_pulse = 48
const velocity = 80
const drum_channel = 9

const note_off = 0x80
const note_on = 0x90
const program_change = 0xc0

// General MIDI's numbers, counted from 0.
table program(instrument: Instrument) -> u8 {
  :marimba  => 12
  :harp     => 46
  :vibes    => 11
  :bells    => 9
  :flute    => 73
  :clarinet => 71
  :bass     => 32
}

// `pulse` is the time of the latest event.
data Track { channel: u8, events: List<u8>, pulse: Size = 0 }

fn Track.new(crew: Crew) -> Track {
  channel = u8(if Int(crew) < drum_channel { Int(crew) } else { Int(crew) + 1 })
  var events: List<u8> = [0, 0xff, 0x03, u8(crew.title.size)]  // The track's name follows.
  events.extend(crew.title)
  events.extend([0, program_change | channel, program(crew.instrument)])
  Track { channel, events }
}

// A boat plays one note at a time, so each has ended before the next is added.
fn Track.add(edit self, tone: Tone, pulse: Size) {
  put_delay(edit @events, (pulse - @pulse) * ticks_per_pulse)
  @events.extend([note_on | @channel, u8(tone.key), velocity])
  put_delay(edit @events, tone.pulses * ticks_per_pulse)
  @events.extend([note_off | @channel, u8(tone.key), 0])
  @pulse = pulse + tone.pulses
}

// Seven bits go in each byte, highest first, and the top bit says that more follow.
fn put_delay(edit events: List<u8>, ticks: Size, top_bit: u8 = 0) {
  if ticks >= 128 { put_delay(edit events, ticks / 128, top_bit: 0x80) }
  events.push(u8(ticks % 128) | top_bit)
}

fn put_track(edit file: List<u8>, events: [u8]) {
  end_of_track: List<u8> = [0, 0xff, 0x2f, 0]
  file.extend("MTrk")
  file.put_be32(u32(events.size + end_of_track.size))
  file.extend(events)
  file.extend(end_of_track)
}

fn tempo_event(piece: Piece) -> List<u8> {
  micros = 60_000_000 / piece.tempo
  [0, 0xff, 0x51, 3, u8.wrap(micros >> 16), u8.wrap(micros >> 8), u8.wrap(micros)]
}

fn record(piece: Piece) -> List<Track> {
  var tracks = Crew.all.map(crew => Track(crew))
  var race = Race(piece)
  while not race.is_over() {
    race.advance()
    for tone in tones.struck(race) { tracks[Int(tone.crew)].add(tone, race.pulse - 1) }
  }

  tracks
}

pub fn write(piece: Piece) -> List<u8> {
  var file = concat(["MThd"])
  file.put_be32(6)  // The size of the three fields below.
  file.put_be16(1)  // The tracks play at the same time.
  file.put_be16(1 + fleet_size)
  file.put_be16(2 * ticks_per_pulse)
  put_track(edit file, tempo_event(piece))
  for track in record(piece) { put_track(edit file, track.events) }
  file
}
