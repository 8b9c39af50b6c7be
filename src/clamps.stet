// Unlocks the masses, and locks them for the next move.
import ./instrument { Instrument, Masses, Reading, all_masses, samples_per_second }
import ./station { Station }
import ./triples

const stroke_samples = 3 * samples_per_second
const confirming_samples = samples_per_second

// A clamp that catches one time in ten is then left open one time in a million.
const most_tries = 6

// A clamp holds its mass at the center, where only the sensors' own noise shows.
const held_millivolts = 50
const held_counts = 50

// Opens the clamps, and returns the masses that are still locked.
pub fn unlock(edit station: Station) -> Masses {
  claim last Instrument.exchange returned frame
    and every i in 0..3 { result[i] == frame[i].is_switch_closed }

  station.hold(:open_clamps(all_masses), stroke_samples)
  triples.map(station.listen(), reading => reading.is_switch_closed)
}

fn is_held(reading: Reading) -> Bool {
  reading.is_switch_closed
    and reading.position.abs() <= held_millivolts
    and reading.velocity.abs() <= held_counts
}

spec fn is_closed_and_still(reading: Reading) -> Bool {
  reading.is_switch_closed and -50 <= reading.position <= 50 and -50 <= reading.velocity <= 50
}

// Returns the masses that aren't confirmed locked. A switch can close on a mass that's still free,
// so this pushes each one with the test coil, and sees that it doesn't move.
pub fn find_loose(edit station: Station) -> Masses {
  // The coil pushes for a second, and a mass is confirmed if, and only if, every reading in that
  // second has its switch closed and shows it still.
  claim Instrument.exchange.calls.size == 100
  claim before Instrument.exchange(drive) { drive is :coil }
  claim every i in 0..3 {
    (not result[i]) == every Instrument.exchange(_) returned frame { is_closed_and_still(frame[i]) }
  }

  var loose = [false; 3]
  for _ in 0..confirming_samples {
    frame = station.tick(:coil)
    loose = [
      loose[0] or not is_held(frame[0]),
      loose[1] or not is_held(frame[1]),
      loose[2] or not is_held(frame[2]),
    ]
  }

  loose
}

// Closes the clamps, and returns the masses that couldn't be confirmed locked.
pub fn lock(edit station: Station) -> Masses {
  // Each check follows 3 s of closing, and it gives up only after six.
  claim before find_loose(_) {
    last Station.hold(_, drive, samples) returned _ and drive is :close_clamps and samples >= 300
  }

  claim last find_loose returned result
  claim if result.has(true) { find_loose.calls.size == 6 }

  // It never opens a clamp that holds its mass, and never ends with one being opened.
  claim before Instrument.exchange(drive) {
    if drive is :open_clamps(opened) {
      last find_loose returned opened and find_loose.calls.size < 6
    }
  }

  // Nothing drives the instrument once all three are confirmed.
  claim before Instrument.exchange(_) { not find_loose returned [false, false, false] }

  var tries = 0
  loop {
    station.hold(:close_clamps, stroke_samples)
    loose = find_loose(edit station)
    tries += 1
    if not loose.has(true) or tries == most_tries { return loose }

    // The others stay closed, since they might catch the next time.
    station.hold(:open_clamps(loose), stroke_samples)
  }
}
