import ./fakes { Tape, typical, unlocked }
import ./instrument { Axis, Instrument }
import ./simulator/mass { Build }
import ./simulator/site { Conditions, Site }
import ./station { Recorder }

with Recorder = Tape {}

fn center(edit station: Station) -> Outcome {
  center_at_once(edit station, 60_000) else panic("the ground is calm")
}

// A minute later, the creep is over. The day's warmth may have moved a mass by 10 mV meanwhile.
test "the masses settle where it says, within 2 minutes at any site" (seed: Int) {
  with Instrument = Site.new(Conditions { seed }) {
    var station = unlocked()
    :centered(positions) = center(edit station) else panic("it wasn't centered")
    expect station.now < 12_000
    station.hold(:idle, 6000)
    truths = settling.average(edit station, 200) else panic("no average")
    for i, truth in truths {
      expect positions[i].abs() <= 200
      expect (truth.mean - positions[i]).abs() < 100
    }
  }
}

test "masses that are already centered aren't moved"
    with Instrument = Site.with_builds(Conditions {}, [typical; 3]) {
  var station = unlocked()
  expect center(edit station) is :centered(_)
  expect station.now == 301 + 900
}

test "the weakest motor brings a mass back from far beyond its stop" {
  build = Build { ..typical, millivolts_per_step: 7.0, offset_millivolts: each(-27e3, 27e3) }
  with Instrument = Site.with_builds(Conditions {}, [build; 3]) {
    var station = unlocked()
    expect center(edit station) is :centered(_)
  }
}

test "it gives up on a jammed motor, and on a center that's out of reach" {
  builds = [
    Build { ..typical, offset_millivolts: 3000.0 },
    Build { ..typical, offset_millivolts: 3000.0 },
    Build { ..typical, offset_millivolts: 45_000.0 },
  ]
  with Instrument = Site.with_builds(Conditions { faults: [(Axis.u, :jammed_motor)] }, builds) {
    var station = unlocked()
    expect center(edit station) == :failed([true, false, true], in_doubt: [false; 3])
  }
}
