// Fits a pendulum's period and damping to its velocity during and after a test pulse.
import math { tau }
import ./instrument { Counts, samples_per_second }

// The coil is on for the first half of the readings, and off for the second.
pub const pulse_samples = 5 * samples_per_second
pub const reading_count = 2 * pulse_samples

const step_seconds = 1.0 / F64(samples_per_second)
const nanometers_per_millivolt = 100.0

pub data Response {
  period: F64,           // in seconds
  damping: F64,          // as a fraction of critical
  push_millivolts: F64,  // how far the coil pushed the mass
  misfit: F64,           // the part of the motion that the fit doesn't explain, from 0 to 1
  noise: F64,            // the same motion in counts, as a root mean square
}

pub type Verdict = good | unclear | out_of_range

// Each test here and in `verdict` is written so that a NaN fails it.
fn Response.is_in_range(self) -> Bool {
  4.5 <= @period <= 5.5 and 0.6 <= @damping <= 0.8 and 1500.0 <= @push_millivolts <= 2500.0
}

// The limits in NOTES.md.
spec fn has_good_figures(found: Response) -> Bool {
  4.5 <= found.period <= 5.5
    and 0.6 <= found.damping <= 0.8
    and 1500.0 <= found.push_millivolts <= 2500.0
}

spec fn passes(found: Response) -> Bool { has_good_figures(found) and found.misfit <= 0.15 }

pub spec fn all_pass(responses: [Response; 3]) -> Bool {
  every i in 0..3 { passes(responses[i]) }
}

// A mass passed, and all that didn't had figures out of range and under 5,000 counts unexplained.
pub spec fn tells_apart(responses: [Response; 3]) -> Bool {
  (any i in 0..3 { passes(responses[i]) }) and every i in 0..3 {
    passes(responses[i]) or not (has_good_figures(responses[i]) or responses[i].noise >= 5000.0)
  }
}

pub fn Response.verdict(self) -> Verdict {
  claim (result is :good) == passes(self)

  if not (@misfit <= 0.15) { return :unclear }
  if @is_in_range() { :good } else { :out_of_range }
}

// A sound mass's response is about 50,000 counts, so it takes over 7,000 to spoil its fit. With a
// dead coil only the site's hum is left, which is at most about 2,000.
const blurring_counts = 5000.0

// Whether the mass failed amid so much other motion that a sound one might have too.
pub fn Response.is_blurred(self) -> Bool {
  claim result == (not passes(self) and @noise >= 5000.0)

  @verdict() is not :good and @noise >= blurring_counts
}

// Whether a pulse shows which masses are sound. A jolt can spoil one mass's figures and spare
// another's, so a pass doesn't vouch for a mass that's blurred, or that fails only by its misfit.
pub fn is_conclusive(responses: [Response; 3]) -> Bool {
  claim result == tells_apart(responses)

  responses.any(found => found.verdict() is :good)
    and responses.all(found => found.verdict() is :good or not found.is_in_range())
    and not responses.any(found => found.is_blurred())
}

// Removes the straight line that fits best, which is mostly the last of the spring's creep.
fn detrend(edit values: [F64]) {
  count = F64(values.size)
  middle = (count - 1.0) / 2.0
  var sum = 0.0, moment = 0.0
  for i, value in values {
    sum += value
    moment += value * (F64(i) - middle)
  }

  mean = sum / count
  slope = moment * 12.0 / (count * (count * count - 1.0))
  for i, edit value in values { value -= mean + slope * (F64(i) - middle) }
}

// Fills `shape` with the velocity of a pendulum that the coil pushes by one nanometer. A damped
// oscillator's samples follow a two-term recurrence, so this needs no sine for each of them.
fn draw_shape(edit shape: [F64], period: F64, damping: F64) {
  angle = tau / period * step_seconds
  fade = (-damping * angle).exp()
  turn = angle * (1.0 - damping * damping).abs().sqrt()
  gain = 2.0 * fade * if damping < 1.0 { turn.cos() } else { turn.cosh() }
  kick = fade * angle * angle / step_seconds
  var velocity = kick, previous = 0.0
  for i, edit value in shape {
    if i == pulse_samples { velocity -= kick }
    value = velocity
    (velocity, previous) = (gain * velocity - fade * fade * previous, velocity)
  }

  detrend(edit shape)
}

// The best fit that has this period and damping. `shape` is scratch space.
fn fit_push(motion: [F64], edit shape: [F64], period: F64, damping: F64) -> Response {
  require motion.size == shape.size

  draw_shape(edit shape, period, damping)
  overlap = math.dot(motion, shape)
  push = overlap / math.dot(shape, shape)
  power = math.dot(motion, motion)
  misfit = if power > 0.0 { (1.0 - push * overlap / power).abs().sqrt() } else { 1.0 }
  noise = misfit * (power / F64(motion.size)).sqrt()
  Response { period, damping, push_millivolts: push / nanometers_per_millivolt, misfit, noise }
}

// A least-squares fit. From the datasheet's figures, it walks to the best of the eight neighbors,
// and shortens its stride when none is better.
pub fn fit(velocities: [Counts]) -> Response {
  require velocities.size == reading_count

  var motion = velocities.map(counts => F64(counts)), shape = List.filled(reading_count, 0.0)
  detrend(edit motion)
  var best = fit_push(motion, edit shape, 5.0, 0.7), stride = 1.2
  while stride > 1.0001 {
    start = best
    for period in [start.period / stride, start.period, start.period * stride] {
      for damping in [start.damping / stride, start.damping, start.damping * stride] {
        // With only noise to fit, it could otherwise wander off for ever.
        if not (1.0 <= period <= 25.0 and 0.05 <= damping <= 3.0) { continue }
        neighbor = fit_push(motion, edit shape, period, damping)
        if neighbor.misfit < best.misfit { best = neighbor }
      }
    }

    if best.misfit == start.misfit { stride = stride.sqrt() }
  }

  best
}
