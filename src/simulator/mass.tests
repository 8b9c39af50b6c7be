import ../fakes { typical }

const off_center = Build {
  ..typical,
  creep_seconds: 6.0,
  millivolts_per_degree: 400.0,
  offset_millivolts: 3000.0,
  backlash_steps: 0,
}

// Holds one drive on still ground, and returns the last reading.
fn Mass.hold(edit self, drive: Drive, seconds: Int, degrees: F64 = 0.0) -> Reading {
  for _ in 0..seconds * 100 { @advance(drive, Surroundings { acceleration: 0.0, degrees }) }

  @read(0.0, 0.0)
}

fn unlocked(faults: [Fault] = []) -> Mass {
  var mass = Mass.new(:u, off_center, faults, random.new(1))
  _ = mass.hold(:open_clamps([true; 3]), 3)
  _ = mass.hold(:idle, 20)
  mass
}

test "a mass arrives locked, and swings to its offset once it's free" {
  var mass = Mass.new(:u, off_center, [], random.new(1))
  expect mass.hold(:coil, 5) == Reading { velocity: 0, position: 0, is_switch_closed: true }
  expect unlocked().read(0.0, 0.0)
    == Reading { velocity: 0, position: 3000, is_switch_closed: false }
}

test "a mass drifts with the temperature, as far as its stop" {
  var mass = unlocked()
  expect mass.hold(:idle, 20, degrees: -5.0).position == 1000
  expect mass.hold(:idle, 20, degrees: 30.0).position == 10_000
}

test "a mass follows its motor slowly" {
  var mass = unlocked()
  expect mass.hold(:motors([:down; 3]), 3).position > 2500
  expect 0 <= mass.hold(:idle, 90).position <= 100
}

test "the coil pushes a mass, unless it's dead" {
  var mass = unlocked(), dead = unlocked([:dead_coil])
  expect mass.hold(:coil, 20).position == 5000
  expect dead.hold(:coil, 20).position == 3000
}

test "a slipping clamp closes its switch on a free mass" {
  var mass = unlocked([:slipping_clamp])
  expect mass.hold(:close_clamps, 3)
    == Reading { velocity: 0, position: 3000, is_switch_closed: true }
}
