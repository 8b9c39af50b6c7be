import ../channels
import ../fakes { typical }

const drifting = Build { ..typical, millivolts_per_degree: 400.0 }

fn Site.hold(edit self, drive: Drive, seconds: Int) -> Frame {
  for _ in 1..seconds * samples_per_second { _ = @advance(drive) }
  @advance(drive)
}

test "a seed always gives the same site" {
  var frames = List<Frame>()
  for seed in [1, 1, 2] {
    var site = Site.new(Conditions { seed })
    frames.push(site.hold(:open_clamps([true; 3]), 3))
  }

  expect frames[0] == frames[1]
  expect frames[0] != frames[2]
}

test "the masses drift as the instrument warms" {
  var mild = Site.with_builds(Conditions {}, [drifting; 3])
  var hot = Site.with_builds(Conditions { warming_degrees: 10.0 }, [drifting; 3])
  _ = (mild.hold(:open_clamps([true; 3]), 3), hot.hold(:open_clamps([true; 3]), 3))

  // Ten minutes are a quarter of the time constant: 10° × (1 - e^-0.25) × 400 mV = 885 mV.
  drift = hot.hold(:idle, 597)[0].position - mild.hold(:idle, 597)[0].position
  expect 880 <= drift <= 890
}

test "a fault is only in the mass that it names" {
  var site = Site.new(Conditions { faults: [(:v, :seized_clamp)] })
  frame = site.hold(:open_clamps([true; 3]), 3)
  expect frame.map(reading => reading.is_switch_closed) == [false, true, false]
}

// A seismometer follows the ground only above its own frequency, so the match isn't exact.
test "the three channels follow the ground's motion" {
  var site = Site.with_builds(Conditions { seed: each(0..4) }, [drifting; 3])
  _ = site.hold(:open_clamps([true; 3]), 3)
  _ = site.hold(:idle, 20)
  var ground = copy site.ground, shared = [0.0; 3], true_power = [0.0; 3]
  for _ in 0..6000 {
    motion = ground.advance(site.now)
    output = channels.from_frame(site.advance(:idle))
    outputs = [output.vertical, output.north, output.east]
    for i, truth in [motion.up, motion.north, motion.east] {
      shared[i] += F64(outputs[i]) * truth
      true_power[i] += truth * truth
    }
  }

  for i in 0..3 { expect 0.85 < shared[i] / true_power[i] < 1.01 }
}
