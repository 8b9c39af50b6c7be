// Checks the masses' response with the test coil.
import arrays
import ./instrument { Counts }
import ./response { Response, pulse_samples, reading_count }
import ./station { Station }

// A passing truck can spoil a pulse, so one bad result doesn't condemn a mass.
const most_pulses = 3

// Pushes all three masses at once.
fn measure(edit station: Station) -> [Response; 3] {
  var velocities = [List<Counts>(), List<Counts>(), List<Counts>()]
  for count in 0..reading_count {
    frame = station.tick(if count < pulse_samples { :coil } else { :idle })
    for i in 0..3 { velocities[i].push(frame[i].velocity) }
  }

  arrays.map([0, 1, 2], i => response.fit(velocities[i]))
}

pub fn are_good(responses: [Response; 3]) -> Bool {
  responses.all(found => found.verdict() is :good)
}

// Returns the results of the first pulse that all three masses pass, or else of the last one.
pub fn check(edit station: Station) -> [Response; 3] {
  var pulses = 0
  loop {
    responses = measure(edit station)
    pulses += 1
    if are_good(responses) or pulses == most_pulses { return responses }
  }
}
