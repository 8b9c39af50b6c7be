// Predicts where the masses will settle, long before their springs have stopped creeping.
import ./instrument { Millivolts, samples_per_second, stop_millivolts }
import ./station { Station }
import ./triples

// The pendulum's own swing has to die down first, so that only the creep is left.
const swing_samples = 3 * samples_per_second
const average_samples = 2 * samples_per_second

// A mass's mean position over some samples.
pub data Average { mean: Millivolts, touched_stop: Bool = false }

pub data Forecast {
  current: Millivolts,
  settled: Millivolts,         // at a stop, if the mass would go beyond it
  pace: Int,                   // the millivolts that it went from the first average to the third
  touched_stop: Bool = false,  // A mass that bounces between its stops only seems centered.
}

// The millivolts that the mass would go in `samples`, if it kept its pace.
pub fn Forecast.travel_in(self, samples: Int) -> i128 {
  i128(@pace) * samples / (2 * average_samples)
}

// Creep is exponential, so each change from one average to the next is the same fraction of
// the one before, and what's left is the sum of a geometric series (Aitken's extrapolation).
pub fn predict(averages: [Average; 3]) -> Forecast {
  current = averages[2].mean
  pace = current - averages[0].mean

  // A stop cuts the curve off. This is still on the right side, which is all that a bracket needs.
  if averages.any(found => found.touched_stop) {
    return Forecast { current, settled: current, pace, touched_stop: true }
  }

  first_change = averages[1].mean - averages[0].mean
  change = current - averages[1].mean
  slowing = (first_change - change) * change.sign()

  // With the datasheet's time constants, what's left is 2 to 3.6 times the last change. Holding it
  // to that keeps noise and drift from being magnified, when there's little creep to measure.
  most = change.abs() * 36 / 10
  left = if slowing > 0 { (change * change / slowing).clamp(change.abs() * 2, most) } else { most }
  settled = current + left * change.sign()
  Forecast { current, settled: settled.clamp(-stop_millivolts, stop_millivolts), pace }
}

// Listens for `samples`, and returns each mass's mean position. Like `forecast`, it stops for a
// complete survey.
pub fn average(edit station: Station, samples: Size) -> [Average; 3]? {
  require 0 < samples <= average_samples
  claim result is none or station.listened().size == (old station).listened().size + samples
  claim result is none or station.now == (old station).now + samples
  claim (result is none) == station.has_surveyed_enough()
  claim (old station).now < station.now <= (old station).now + samples
  claim station.survey?.wanted == (old station).survey?.wanted
  claim before Station.tick(at_start, _) {
    (old station).has_surveyed_enough() or not at_start.has_surveyed_enough()
  }

  var sums = [0; 3], touched_stop = [false; 3]
  for _done in 0..samples {
    // This is why each mean lies between the stops.
    invariant every i in 0..3 { sums[i].abs() <= _done * stop_millivolts }
    invariant _done == 0 or not station.has_surveyed_enough()

    for i, reading in station.listen() {
      sums[i] += reading.position
      touched_stop[i] = touched_stop[i] or reading.is_at_stop()
    }

    if station.has_surveyed_enough() { return none }
  }

  triples.map([0, 1, 2], i => Average { mean: sums[i] / samples, touched_stop: touched_stop[i] })
}

// Watches the masses for 9 seconds. If a sample completes a survey, it stops there and returns
// none.
pub fn forecast(edit station: Station) -> [Forecast; 3]? {
  claim result is none or station.listened().size == (old station).listened().size + 900
  claim result is none or station.now == (old station).now + 900
  claim (result is none) == station.has_surveyed_enough()
  claim (old station).now < station.now <= (old station).now + 900
  claim station.survey?.wanted == (old station).survey?.wanted
  claim before Station.tick(at_start, _) {
    (old station).has_surveyed_enough() or not at_start.has_surveyed_enough()
  }

  for _done in 0..swing_samples {
    // This shortens the search for the proof.
    invariant station.listened().size == (old station).listened().size + _done
    invariant station.now == (old station).now + _done
    invariant _done == 0 or not station.has_surveyed_enough()

    _ = station.listen()
    if station.has_surveyed_enough() { return none }
  }

  first = try average(edit station, average_samples)
  second = try average(edit station, average_samples)
  third = try average(edit station, average_samples)
  triples.map([0, 1, 2], i => predict([first[i], second[i], third[i]]))
}
