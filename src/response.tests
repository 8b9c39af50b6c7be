import random
import ./triples

// The textbook's velocity, `seconds` after a push of one unit begins.
fn step_velocity(period: F64, damping: F64, seconds: F64) -> F64 {
  if seconds <= 0.0 { return 0.0 }
  natural = tau / period
  root = natural * (1.0 - damping * damping).abs().sqrt()
  wave = if damping < 1.0 { (root * seconds).sin() } else { (root * seconds).sinh() }
  natural * natural / root * (-damping * natural * seconds).exp() * wave
}

// The readings for a push of 2 V, with `extra` added to each.
fn readings(period: F64, damping: F64, extra: fn(F64) -> F64) -> List<Counts> {
  List.filled_by(1000, i => {
    seconds = F64(i + 1) / 100.0
    unit = step_velocity(period, damping, seconds) - step_velocity(period, damping, seconds - 5.0)
    (200_000.0 * unit + extra(seconds)).round().to_int_clamped(-8_388_607, 8_388_607)
  })
}

test "it finds the period and damping, from a ringing pendulum to a sluggish one" {
  period = each(2.0, 4.6, 5.0, 6.5, 10.0)
  damping = each(0.1, 0.42, 0.707, 0.99, 1.6)
  found = fit(readings(period, damping, _ => 0.0))
  expect found.period.is_near(period, period * 0.002)
  expect found.damping.is_near(damping, damping * 0.002)
  expect found.push_millivolts.is_near(2000.0, 10.0)
}

test "the last of the creep and a loud site move it by less than 2%" (seed: u8) {
  var rng = random.new(seed)
  found =
    fit(readings(5.1, 0.68, seconds => 5000.0 * (-seconds / 5.0).exp() + 2000.0 * rng.normal()))
  expect found.period.is_near(5.1, 0.051)
  expect found.damping.is_near(0.68, 0.0136)
  expect found.verdict() == :good
}

// No pendulum with these figures moves at 10 Hz, so the fit explains none of a hum there. The
// motion is what's left once the creep's straight line is taken out.
test "a pulse passes only if at most 15% of the motion is unexplained" {
  (share, verdict) = each((0.14, Verdict.good), (0.16, Verdict.unclear))
  var motion = readings(5.0, 0.7, _ => 0.0).map(counts => F64(counts))
  detrend(edit motion)
  power = math.dot(motion, motion) / 1000.0
  hum = share * (2.0 * power / (1.0 - share * share)).sqrt()
  expect fit(readings(5.0, 0.7, seconds => hum * (tau * 10.0 * seconds).sin())).verdict() == verdict
}

fn verdict_on(period: F64, damping: F64) -> Verdict {
  fit(readings(period, damping, _ => 0.0)).verdict()
}

test verdict_on {
  4.55, 0.61 => :good
  5.45, 0.79 => :good
  4.45, 0.7  => :out_of_range
  5.55, 0.7  => :out_of_range
  5.0, 0.59  => :out_of_range
  5.0, 0.81  => :out_of_range
}

test "a coil that's weak or wired backward doesn't pass" {
  divisor = each(2, -1)
  velocities: List<Counts> = readings(5.0, 0.7, _ => 0.0).map(counts => counts / divisor)
  expect fit(velocities).verdict() == :out_of_range
}

test "silence, or noise alone, is unclear" (seed: u8) {
  var rng = random.new(seed)
  expect fit(List.filled(1000, 0)).verdict() == :unclear
  expect fit(List.filled_by(1000, _ => rng.between(-1000, 1000))).verdict() == :unclear
}

test "any hum that spoils a sound mass's fit counts as a blur" {
  hum = 500.0 * F64(each(0..40))
  found = fit(readings(5.45, 0.78, seconds => hum * (tau * 10.0 * seconds).sin()))
  expect found.noise.is_near(hum / F64(2).sqrt(), 100.0)
  expect found.is_blurred() == (found.verdict() is not :good)
}

fn conclusive(periods: [F64; 3], misfits: [F64; 3]) -> Bool {
  is_conclusive(triples.map([0, 1, 2], i => Response {
    period: periods[i],
    damping: 0.7,
    push_millivolts: 2000.0,
    misfit: misfits[i],
    noise: 50_000.0 * misfits[i],
  }))
}

test conclusive {
  [5.0, 5.0, 5.0], [0.02, 0.02, 0.02]  => true
  // A soft spring, in calm, and with up to 5,000 counts unexplained. Only its own counts matter.
  [5.0, 6.2, 5.0], [0.02, 0.02, 0.02]  => true
  [5.0, 6.2, 5.0], [0.14, 0.099, 0.13] => true
  [5.0, 6.2, 5.0], [0.02, 0.1, 0.02]   => false
  [5.0, 6.2, 5.0], [0.14, 0.17, 0.13]  => false
  // Sound masses, in a steady noise and in a jolt.
  [5.0, 5.0, 5.0], [0.14, 0.17, 0.13]  => false
  [1.2, 9.0, 2.5], [0.95, 0.98, 0.97]  => false
}
