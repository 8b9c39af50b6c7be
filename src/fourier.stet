// The Fourier amplitudes of one channel, over one window of a survey.
import math { pi, tau }

const passes = 11
pub const window_samples = 1 << passes
pub const frequency_count = window_samples / 2

data Complex { real: F64, imaginary: F64 = 0.0 }

fn Complex.plus(self, other: Complex) -> Complex {
  Complex { real: @real + other.real, imaginary: @imaginary + other.imaginary }
}

fn Complex.minus(self, other: Complex) -> Complex {
  Complex { real: @real - other.real, imaginary: @imaginary - other.imaginary }
}

fn Complex.times(self, other: Complex) -> Complex {
  Complex {
    real: @real * other.real - @imaginary * other.imaginary,
    imaginary: @real * other.imaginary + @imaginary * other.real,
  }
}

// Fades a window in and out (Hann), so that its edges don't spread one frequency over the others.
const taper: List<F64> =
  List.filled_by(window_samples, i => (pi * F64(i) / F64(window_samples)).sin().powi(2))

// Half a turn of the unit circle, clockwise.
const turns: List<Complex> = List.filled_by(frequency_count, i => {
  angle = -tau * F64(i) / F64(window_samples)
  Complex { real: angle.cos(), imaginary: angle.sin() }
})

// Pease's fast Fourier transform, whose passes all pair the same positions. Each result is left at
// the position that has its number's bits in reverse.
fn transform(signal: [F64]) -> [Complex; window_samples] {
  require signal.size == window_samples

  var values = [Complex { real: 0.0 }; window_samples]
  for i, real in signal { values[i].real = real }
  for pass in 0..passes {
    earlier = copy values
    for i in 0..frequency_count {
      (a, b) = (earlier[i], earlier[i + frequency_count])
      values[2 * i] = a.plus(b)
      values[2 * i + 1] = a.minus(b).times(turns[(i >> pass) << pass])
    }
  }

  values
}

// Subtracts the mean and tapers the signal first. Item i is for i + 1 cycles in a window.
pub fn amplitudes(signal: [F64]) -> List<F64> {
  require signal.size == window_samples
  claim result.size == frequency_count

  mean = signal.sum() / F64(window_samples)
  values = transform(List.filled_by(window_samples, i => (signal[i] - mean) * taper[i]))
  List.filled_by(frequency_count, i => {
    value = values[u16(i + 1).reverse_bits() >> (16 - passes)]
    value.real.hypot(value.imaginary)
  })
}
