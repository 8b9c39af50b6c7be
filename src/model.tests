// A slow, plain version of a survey, from its ticket's words. It shares no code with the program.
import math { pi }

pub fn is_close(a: F64, b: F64) -> Bool { (a - b).abs() <= 1e-9 * b.abs() }

// The amplitudes at j × 100/2048 Hz, for j from 1 to 1024.
pub fn amplitudes(velocities: [F64]) -> List<F64> {
  mean = velocities.sum() / 2048.0
  weighted = List.filled_by(2048, i => {
    (velocities[i] - mean) * (pi * F64(i) / 2048.0).sin().powi(2)
  })

  cosines = List.filled_by(2048, i => (2.0 * pi * F64(i) / 2048.0).cos())
  sines = List.filled_by(2048, i => (2.0 * pi * F64(i) / 2048.0).sin())
  var found = List<F64>()
  for j in 1..=1024 {
    var real = 0.0, imaginary = 0.0
    for i, velocity in weighted {
      real += velocity * cosines[i * j % 2048]
      imaginary += velocity * sines[i * j % 2048]
    }

    found.push((real * real + imaginary * imaginary).sqrt())
  }

  found
}
