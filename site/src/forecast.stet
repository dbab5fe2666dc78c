// How the race that's being played will go: its logbook, and the stream that's drawn from that.
import ./logbooks { Logbook, Place }
import ./races { Race }
import ./streams { Stream }
import ./studio

// After an edit, the rest of the race is worked out this many pulses at a time, with a gap for the
// music before each batch.
const pulses_per_batch = 1000
const batch_gap = 10ms

var logbook = Logbook(Race(studio.piece))

// This lags behind an edit, until the logbook is complete again.
pub var stream = Stream(@logbook)

// Every change to the logbook goes through here, which keeps the stream in step with it.
fn update(change: fn(edit Logbook)) {
  change(edit @logbook)
  if @logbook.is_complete() { @stream = Stream(@logbook) }
}

// Works out the whole of a race that's at its start.
pub fn start_over(race: Race) { update(it => it = Logbook(race)) }

// Takes up a race that has just been edited, and leaves the work to `catch_up_in_batches`.
pub fn revise(race: Race) { update(it => it.revise(race)) }

task catch_up_in_batches {
  run while not @logbook.is_complete()

  loop {
    await sleep(batch_gap)
    update(it => it.forecast(pulses_per_batch))
  }
}

// Brings the stream up to date at once.
pub fn catch_up() {
  if not @logbook.is_complete() { update(it => it.complete()) }
}

pub fn pulse_at(place: Place) -> Int { @logbook.pulse_at(place) }
