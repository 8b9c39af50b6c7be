import ./fakes { typical }
import ./instrument { Drive, all_masses }
import ./simulator/ground { Shake }
import ./simulator/mass { Build }
import ./simulator/site { Conditions, Site }

type Bench { site: Site, detector: Detector = Detector.new() }

// Holds a drive, and returns for how many of its samples the detector was active.
fn Bench.hold(edit self, drive: Drive, samples: Int) -> Int {
  var active = 0
  for _ in 0..samples {
    @detector.hear(@site.advance(drive), drive is not :idle)
    active += Int(@detector.is_active())
  }

  active
}

// An instrument that has been listening to its site until a minute after arrival.
fn bench(seed: Int, shakes: List<Shake> = [], build: Build = typical) -> Bench {
  var made = Bench { site: Site.with_builds(Conditions { seed, shakes }, [build; 3]) }
  _ = made.hold(:open_clamps(all_masses), 300)
  _ = made.hold(:idle, 5700)
  made
}

test "it's active from within a second of a shake's start until 10 s after its end" (seed: Int) {
  strength = each(8.0, 100.0, 1e4, 1e7, 1e18)
  var shaken = bench(seed, [Shake { start: 70s, length: 30s, strength }])
  expect shaken.hold(:idle, 1000) == 0
  _ = shaken.hold(:idle, 100)
  expect shaken.hold(:idle, 3900) == 3900

  // The softest soil rings on, and takes 1.1 s to fall by a factor of e.
  _ = shaken.hold(:idle, 500 + (110.0 * strength.ln()).to_int_clamped())
  expect shaken.hold(:idle, 1000) == 0
}

test "the city's hum, the motors, the creep and the coil don't set it off" (seed: Int) {
  var calm = bench(seed)
  expect calm.hold(:motors([:up, :down, :up]), 600) == 0
  expect calm.hold(:idle, 900) == 0
  expect calm.hold(:coil, 500) == 0
  expect calm.hold(:idle, 6000) == 0
}

test "a spell on the stops doesn't make the hum seem like shaking" {
  var pinned = bench(each(0..5), build: Build { ..typical, offset_millivolts: 14_000.0 })
  _ = pinned.hold(:motors([:down; 3]), 1400)
  expect pinned.hold(:idle, 6000) == 0
}

test "a lasting noise becomes the background, but lasting strong shaking doesn't" {
  var factory = bench(1, [Shake { start: 60s, length: 2h, strength: 5.0 }])
  expect factory.hold(:idle, 30_000) > 29_000
  _ = factory.hold(:idle, 60_000)
  expect factory.hold(:idle, 6000) == 0

  var quake = bench(1, [Shake { start: 60s, length: 2h, strength: 50.0 }])
  expect quake.hold(:idle, 300_000) > 299_900
}
