// A slow, plain version of a survey, as README.md describes it. It shares no code with the program.
import math { pi }
import ./station { Sample }

pub fn is_close(a: F64, b: F64) -> Bool { (a - b).abs() <= 1e-9 * b.abs() }

// The amplitudes at j × 100/2048 Hz, for j from 1 to 1024.
pub fn amplitudes(velocities: [F64]) -> List<F64> {
  mean = velocities.sum() / 2048.0
  weighted = List.filled_by(2048, i => {
    (velocities[i] - mean) * (pi * F64(i) / 2048.0).sin().powi(2)
  })

  cosines = List.filled_by(2048, i => (2.0 * pi * F64(i) / 2048.0).cos())
  sines = List.filled_by(2048, i => (2.0 * pi * F64(i) / 2048.0).sin())
  var found = List<F64>()
  for j in 1..=1024 {
    var real = 0.0, imaginary = 0.0
    for i, velocity in weighted {
      real += velocity * cosines[i * j % 2048]
      imaginary += velocity * sines[i * j % 2048]
    }

    found.push((real * real + imaginary * imaginary).sqrt())
  }

  found
}

pub fn hertz(k: Int) -> F64 { 0.5 * F64(2).pow(F64(k) / 24.0) }

fn smoothed(values: [F64], c: F64) -> F64 {
  var total = 0.0, total_weight = 0.0
  for j in 1..=1024 {
    x = 40.0 * (F64(j) * 100.0 / 2048.0 / c).log10()
    weight = (x.sin() / x).powi(4)
    total += weight * values[j - 1]
    total_weight += weight
  }

  total / total_weight
}

// One window's H/V, at each of the 121 frequencies.
pub fn ratios(window: [Sample]) -> List<F64> {
  v = amplitudes(window.map(sample => F64(sample.channels.vertical)))
  north = amplitudes(window.map(sample => F64(sample.channels.north)))
  east = amplitudes(window.map(sample => F64(sample.channels.east)))
  h = List.filled_by(1024, j => ((north[j].powi(2) + east[j].powi(2)) / 2.0).sqrt())
  List.filled_by(121, k => smoothed(h, hertz(k)) / smoothed(v, hertz(k)))
}

fn is_unmarked(sample: Sample) -> Bool {
  marks = sample.marks
  not (marks.motor or marks.pulse or marks.shaking or marks.clipped or marks.out_of_service)
}

// Where each whole window begins.
pub fn window_starts(samples: [Sample]) -> List<Int> {
  var starts = List<Int>(), at = 0
  while at + 2048 <= samples.size {
    if samples[at..at + 2048].all(sample => is_unmarked(sample)) {
      starts.push(at)
      at += 2048
    } else {
      at += 1
    }
  }

  starts
}

// The samples that were lost to shaking, to clipping and to adjusting.
pub fn losses(samples: [Sample]) -> (Int, Int, Int) {
  shaking = samples.count(sample => sample.marks.shaking)
  clipping = samples.count(sample => sample.marks.clipped and not sample.marks.shaking)
  (shaking, clipping, samples.count(sample => not is_unmarked(sample)) - shaking - clipping)
}
