import ./fakes { Tape, typical }
import ./instrument { Instrument, all_masses }
import ./simulator/mass { Build }
import ./simulator/site { Conditions, Site }
import ./station { Recorder }

fn settles_at(first: Millivolts, second: Millivolts, third: Millivolts) -> Int {
  predict(triples.map([first, second, third], mean => Average { mean })).settled
}

test settles_at {
  6400, 4800, 3600    => 0
  -5400, -3800, -2600 => 1000
  50, 50, 50          => 50
  // A steady drift never slows, and noise may turn back. Neither is taken far.
  100, 110, 120       => 156
  100, 90, 100        => 136
  // It would go beyond its stop.
  4000, 7000, 9250    => 10_000
}

test "a mass that touched its stop isn't extrapolated" {
  averages = [
    Average { mean: 9900, touched_stop: true },
    Average { mean: 8000 },
    Average { mean: 7000 },
  ]
  expect predict(averages)
    == Forecast { current: 7000, settled: 7000, pace: -2900, touched_stop: true }
}

test "a forecast is the same on either side" (a: Millivolts, b: Millivolts, c: Millivolts) {
  expect settles_at(a, b, c) == -settles_at(-a, -b, -c)
}

test "nine seconds after a long move, it's within a tenth of the way that's left"
    with Recorder = Tape {} {
  builds = triples.map([5.0, 6.5, 8.0], creep_seconds => Build { ..typical, creep_seconds })
  with Instrument = Site.with_builds(Conditions { seed: each(0..10) }, builds) {
    var station = Station.new()
    station.hold(:open_clamps(all_masses), 300)
    station.hold(:motors([:up, :down, :up]), 800)
    forecasts = forecast(edit station) else panic("no forecast")
    station.hold(:idle, 9000)
    truths = average(edit station, 200) else panic("no average")
    for i, truth in truths {
      left = (truth.mean - forecasts[i].current).abs()
      expect left > 700
      expect (truth.mean - forecasts[i].settled).abs() < left / 10
    }
  }
}
