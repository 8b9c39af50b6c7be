// One pendulum, with its spring, motor, clamp, test coil and sensors. Lengths are in nanometers.
import math { tau }
import random
import ../instrument { Axis, Drive, Reading, Step, full_scale, stop_millivolts }
import ./ground { step_seconds, uniform }
import ./mechanics { Backlash, Clamp, Motor }
import ./oscillator { Oscillator }

const millivolt = 100.0
const stop = F64(stop_millivolts) * millivolt
const coil_push = 2000.0 * millivolt

// The most noise that each sensor adds.
const velocity_noise_counts = 3.0
const position_noise_millivolts = 3.0

// What can be wrong with a mass.
pub table Fault  | description: Str {
  jammed_motor   | "the adjustment motor doesn't turn"
  dead_coil      | "the test coil doesn't push"
  weak_damping   | "the pendulum rings for too long"
  soft_spring    | "the pendulum's period is too long"
  seized_clamp   | "the clamp doesn't open"
  blocked_clamp  | "the clamp doesn't close again"
  slipping_clamp | "the clamp closes its switch, but doesn't hold the mass"
}

// The figures that vary from one mass and site to the next, which the driver isn't told.
pub data Build {
  period: F64,
  damping: F64,
  creep_seconds: F64,
  millivolts_per_step: F64,
  millivolts_per_degree: F64,
  offset_millivolts: F64,  // from the site's tilt and the last site's adjustment
  backlash_steps: Backlash,
  clamp_stroke: Int,
}

pub fn Build.draw(edit rng: random.Rng) -> Build {
  Build {
    period: uniform(edit rng, 4.75, 5.25),
    damping: uniform(edit rng, 0.66, 0.74),
    creep_seconds: uniform(edit rng, 5.0, 8.0),
    millivolts_per_step: uniform(edit rng, 7.0, 13.0),
    millivolts_per_degree: uniform(edit rng, 250.0, 500.0),
    offset_millivolts: uniform(edit rng, -14_000.0, 14_000.0),
    backlash_steps: 2 + rng.below(9),
    clamp_stroke: 150 + rng.below(101),
  }
}

// What a mass feels during one sample.
pub data Surroundings {
  acceleration: F64,  // of the frame, along the mass's line
  degrees: F64,       // the change in temperature since it arrived
}

pub type Mass {
  axis: Axis,
  build: Build,
  faults: List<Bool>,  // by the fault's position
  rng: random.Rng,
  pendulum: Oscillator,
  compliance: F64,  // the displacement that a steady unit of acceleration gives
  motor: Motor,
  clamp: Clamp,
  crept_steps: F64 = 0.0,  // how much of the screw's position the spring has taken up
  creep_rate: F64,
  travel: F64 = 0.0,  // how far from the center the stops are
}
  claim @faults.size == Fault.all.size

// A mass arrives locked.
pub fn Mass.new(axis: Axis, build: Build, faults: [Fault], take rng: random.Rng) -> Mass {
  period = if faults.has(:soft_spring) { build.period * 1.25 } else { build.period }
  damping = if faults.has(:weak_damping) { build.damping * 0.6 } else { build.damping }
  Mass {
    axis,
    build,
    faults: Fault.all.map(fault => faults.has(fault)),
    rng,
    pendulum: Oscillator.new(period, damping, step_seconds),
    compliance: (period / tau).powi(2),
    motor: Motor.new(build.backlash_steps),
    clamp: Clamp.new(build.clamp_stroke),
    creep_rate: 1.0 - (-step_seconds / build.creep_seconds).exp(),
  }
}

fn Mass.has(self, fault: Fault) -> Bool { @faults[Int(fault)] }

fn Mass.move_clamp(edit self, drive: Drive) {
  if drive is :open_clamps(which) and which[Int(@axis)] and not @has(:seized_clamp) {
    @clamp.open(edit @rng)
    @travel = max(@travel, stop * @clamp.opening())
  } else if drive is :close_clamps and not @has(:blocked_clamp) {
    @clamp.close()
    if not @has(:slipping_clamp) { @travel = stop * @clamp.opening() }
  }
}

// Where the pendulum would come to rest, if nothing more changed and it had no stops.
fn Mass.rest(self, degrees: F64) -> F64 {
  millivolts = @build.offset_millivolts
    + @build.millivolts_per_degree * degrees
    + @build.millivolts_per_step * @crept_steps
  millivolts * millivolt
}

pub fn Mass.advance(edit self, drive: Drive, surroundings: Surroundings) {
  @move_clamp(drive)
  step: Step = if drive is :motors(steps) { steps[Int(@axis)] } else { :stay }
  if not @has(:jammed_motor) { @motor.advance(step, edit @rng) }

  // The creep ends outright, since subnormal floats would slow a long run to a crawl.
  left = F64(@motor.screw) - @crept_steps
  @crept_steps += if left.abs() < 1e-9 { left } else { left * @creep_rate }

  push = if drive is :coil and not @has(:dead_coil) { coil_push } else { 0.0 }
  @pendulum.advance(@rest(surroundings.degrees) + push + surroundings.acceleration * @compliance)
  if @pendulum.position.abs() >= @travel {
    @pendulum.position = @travel.copysign(@pendulum.position)
    @pendulum.velocity = 0.0
  }
}

// The noises are from -1 to 1. Each sensor saturates, and at a stop the position has no noise.
pub fn Mass.read(self, velocity_noise: F64, position_noise: F64) -> Reading {
  noise = if @pendulum.position.abs() < stop { position_noise } else { 0.0 }
  velocity = @pendulum.velocity + velocity_noise * velocity_noise_counts
  position = @pendulum.position / millivolt + noise * position_noise_millivolts
  Reading {
    velocity: velocity.round_half_even().to_int_clamped(-full_scale, full_scale),
    position: position.round_half_even().to_int_clamped(-stop_millivolts, stop_millivolts),
    is_switch_closed: @clamp.is_closed(),
  }
}
