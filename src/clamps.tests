import ./fakes { Tape, typical }
import ./instrument { Axis }
import ./simulator/mass { Fault }
import ./simulator/site { Conditions, Site }
import ./station { Recorder }

with Recorder = Tape {}

const no_masses: Masses = [false; 3]

fn only(axis: Axis) -> Masses { triples.map(Axis.all, other => other == axis) }

test "the masses are unlocked and locked again, though some clamps catch" {
  var retried = 0
  for seed in 0..30 {
    with Instrument = Site.new(Conditions { seed }) {
      var station = Station.new()
      expect unlock(edit station) == no_masses
      expect find_loose(edit station) == all_masses
      start = station.now
      expect lock(edit station) == no_masses
      retried += Int(station.now - start > 400)
    }
  }

  expect 3 <= retried <= 15
}

test "a seized clamp is found on unlocking" {
  axis = each(Axis.all)
  with Instrument = Site.new(Conditions { faults: [(axis, :seized_clamp)] }) {
    var station = Station.new()
    expect unlock(edit station) == only(axis)
    expect lock(edit station) == no_masses
  }
}

// The mass is centered, so its position alone doesn't give it away.
test "a mass that isn't held is never confirmed, and the other two are locked" (seed: Int) {
  axis = each(Axis.all)
  var faults: List<(Axis, Fault)> = [(axis, each(Fault.blocked_clamp, Fault.slipping_clamp))]
  if each(false, true) { faults.push((axis, :dead_coil)) }
  with Instrument = Site.with_builds(Conditions { seed, faults }, [typical; 3]) {
    var station = Station.new()
    _ = unlock(edit station)
    expect lock(edit station) == only(axis)
  }
}
