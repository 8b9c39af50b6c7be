// The simulated instrument, standing at a site.
import math { tau }
import random
import ../instrument { Axis, Drive, Frame, Instrument, samples_per_second }
import ../triples
import ./ground { Ground, Motion, Shake, step_seconds, three_noises, uniform }
import ./mass { Build, Fault, Mass, Surroundings }

// After the van, the instrument takes on the site's temperature with this time constant.
const warming_seconds = 2400.0
const daily_swing_degrees = 4.0

// A running motor rattles all three masses, by up to this many nm/s.
const rattle = 30_000.0

pub data Conditions {
  seed: Int = 1,
  warming_degrees: F64 = 0.0,  // how much warmer the site is than the van
  shakes: List<Shake> = [],
  faults: List<(Axis, Fault)> = [],
}

pub type Site {
  now: Size = 0,
  ground: Ground,
  masses: [Mass; 3],
  noise: random.Rng,
  rattle_noise: random.Rng,  // It's separate, so that a motor doesn't change the other noise.
  warming_degrees: F64,
  time_of_day: F64,  // on arrival, as an angle
  degrees: F64 = 0.0,
  degrees_per_sample: F64 = 0.0,
  frame_velocity: [F64; 3] = [0.0; 3],  // along each mass's line
}

pub fn Site.new(conditions: Conditions) -> Site {
  var rng = random.stream(conditions.seed, 0)
  builds = [Build.draw(edit rng), Build.draw(edit rng), Build.draw(edit rng)]
  Site.with_builds(conditions, builds)
}

pub fn Site.with_builds(conditions: Conditions, builds: [Build; 3]) -> Site {
  seed = conditions.seed
  var noise = random.stream(seed, 1)
  time_of_day = uniform(edit noise, 0.0, tau)
  masses = triples.map(Axis.all, axis => {
    faults = conditions.faults.filter(fault => fault.0 == axis).map(fault => fault.1)
    Mass.new(axis, builds[Int(axis)], faults, random.stream(seed, 4 + Int(axis)))
  })

  Site {
    ground: Ground.new(random.stream(seed, 2), conditions.shakes),
    masses,
    noise,
    rattle_noise: random.stream(seed, 3),
    warming_degrees: conditions.warming_degrees,
    time_of_day,
  }
}

// How much the instrument's temperature has changed since it arrived.
fn Site.degrees_at(self, seconds: F64) -> F64 {
  day = (@time_of_day + tau * (seconds / 86_400.0).floor_mod(1.0)).sin() - @time_of_day.sin()
  @warming_degrees * (1.0 - (-seconds / warming_seconds).exp()) + daily_swing_degrees * day
}

// The temperature moves in a straight line to its value at each whole second.
fn Site.advance_temperature(edit self) {
  if @now % samples_per_second == 0 {
    next = @degrees_at(F64(@now / samples_per_second + 1))
    @degrees_per_sample = (next - @degrees) * step_seconds
  }

  @degrees += @degrees_per_sample
}

// Each mass's line, as how much of it points up, north and east.
const lines = triples.map([0.0, 120.0, 240.0], azimuth => {
  slant = F64(35.2643897).to_radians()
  Motion {
    up: slant.sin(),
    north: slant.cos() * azimuth.to_radians().cos(),
    east: slant.cos() * azimuth.to_radians().sin(),
  }
})

pub fn Site.advance(edit self, drive: Drive) -> Frame {
  motion = @ground.advance(@now)
  @advance_temperature()
  @now += 1

  rattles = if drive.runs_a_motor() { three_noises(edit @rattle_noise) } else { [0.0; 3] }
  for i, line in lines {
    velocity = motion.up * line.up
      + motion.north * line.north
      + motion.east * line.east
      + rattles[i] * rattle
    acceleration = (velocity - @frame_velocity[i]) * F64(samples_per_second)
    @frame_velocity[i] = velocity
    @masses[i].advance(drive, Surroundings { acceleration, degrees: @degrees })
  }

  velocity_noises = three_noises(edit @noise)
  position_noises = three_noises(edit @noise)
  triples.map([0, 1, 2], i => @masses[i].read(velocity_noises[i], position_noises[i]))
}

pub Site is Instrument {
  fn exchange(edit self, drive: Drive) -> Frame { @advance(drive) }
}
