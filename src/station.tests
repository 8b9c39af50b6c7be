import ./fakes { Tape, typical }
import ./instrument { Axis }
import ./simulator/ground { Shake }
import ./simulator/mass { Build }
import ./simulator/site { Conditions, Site }

with Recorder = Tape {}

// The numbers of the samples at which a mark comes on or goes off.
fn changes(samples: [Sample], is_marked: fn(Marks) -> Bool) -> List<Int> {
  var numbers = List<Int>(), was_marked = false
  for sample in samples {
    if is_marked(sample.marks) != was_marked { numbers.push(sample.number) }
    was_marked = is_marked(sample.marks)
  }

  numbers
}

test "each mark lasts from its cause to the end of its tail"
    with Instrument = Site.with_builds(Conditions {}, [typical; 3]) {
  var station = Station.new()
  station.hold(:idle, 10)
  station.hold(:open_clamps([true; 3]), 300)
  station.enter_service()
  station.hold(:idle, 12_000)
  station.hold(:motors([:stay, :up, :stay]), 1)
  station.hold(:coil, 1)
  station.hold(:idle, 12_000)
  expect changes(Recorder.samples, marks => marks.motor) == [10, 11_310, 12_310, 23_311]
  expect changes(Recorder.samples, marks => marks.pulse) == [12_311, 15_812]
  expect changes(Recorder.samples, marks => marks.out_of_service) == [0, 310]
  expect changes(Recorder.samples, marks => marks.clipped) == []
}

test "samples are marked while the ground shakes" {
  shakes = [Shake { start: 60s, length: 20s, strength: 50.0 }]
  with Instrument = Site.with_builds(Conditions { shakes }, [typical; 3]) {
    var station = Station.new()
    station.hold(:open_clamps([true; 3]), 300)
    station.hold(:idle, 12_000)
  }

  [on, off] = changes(Recorder.samples, marks => marks.shaking) else panic("expected one spell")
  expect 6000 <= on < 6020 and 9000 <= off < 9400
}

test "one mass on its stop marks the sample as clipped" {
  var builds = [typical; 3]
  builds[each(0..3)].offset_millivolts = each(-12_000.0, 12_000.0)
  with Instrument = Site.with_builds(Conditions {}, builds) {
    var station = Station.new()
    station.hold(:open_clamps([true; 3]), 1000)
  }

  expect Recorder.samples[999].marks.clipped
}

// Applies `drive` to one of two like instruments on the same ground. Returns how many samples then
// differ by more than rounding does, and how many of those have no mark for it.
fn disturb(site: Site, drive: Drive, samples: Size) -> (Int, Int) {
  tapes = [drive, :idle].map(middle => {
    var tape = Tape {}
    with Instrument = copy site, Recorder = edit tape {
      var station = Station.new()
      station.hold(:open_clamps([true; 3]), 300)
      station.hold(:idle, 12_000)
      station.hold(middle, samples)
      station.hold(:idle, 15_000)
    }

    tape
  })

  var affected = 0, unmarked = 0
  for i, sample in tapes[0].samples {
    if fakes.differ(sample.channels, tapes[1].samples[i].channels) {
      affected += 1
      unmarked += Int(not sample.marks.motor and not sample.marks.pulse)
    }
  }

  (affected, unmarked)
}

test "the motor mark outlasts the longest move of the slowest spring" {
  build = Build {
    ..typical,
    creep_seconds: 8.0,
    millivolts_per_step: 13.0,
    offset_millivolts: -9900.0,
  }

  site = Site.with_builds(Conditions {}, [build; 3])
  (affected, unmarked) = disturb(site, :motors([:up; 3]), 1500)
  expect affected > 9000 and unmarked == 0
}

test "the pulse mark outlasts the ringing of the most weakly damped pendulum" {
  conditions = Conditions { faults: Axis.all.map(axis => (axis, :weak_damping)) }
  site = Site.with_builds(conditions, [Build { ..typical, period: 5.25, damping: 0.66 }; 3])
  (affected, unmarked) = disturb(site, :coil, each(250, 500))
  expect affected > 2000 and unmarked == 0
}
