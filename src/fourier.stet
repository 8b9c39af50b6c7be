// The Fourier amplitudes of one channel, over one window of a survey.
import arrays
import math { pi, tau }

const passes = 11
pub const window_samples = 1 << passes
pub const frequency_count = window_samples / 2

pub type Signal = [F64; window_samples]

// Item i is for i + 1 cycles in a window, since the mean is left out.
pub type Amplitudes = [F64; frequency_count]

data Complex { real: F64, imaginary: F64 = 0.0 }

fn Complex.plus(self, other: Complex) -> Complex {
  Complex { real: @real + other.real, imaginary: @imaginary + other.imaginary }
}

fn Complex.minus(self, other: Complex) -> Complex {
  Complex { real: @real - other.real, imaginary: @imaginary - other.imaginary }
}

fn Complex.times(self, other: Complex) -> Complex {
  Complex {
    real: @real * other.real - @imaginary * other.imaginary,
    imaginary: @real * other.imaginary + @imaginary * other.real,
  }
}

// Fades a window in and out (Hann), so that its edges don't spread one frequency over the others.
const taper: Signal = arrays.filled_by(i => (pi * F64(i) / F64(window_samples)).sin().powi(2))

// Half a turn of the unit circle, clockwise.
const turns: [Complex; frequency_count] = arrays.filled_by(i => {
  angle = -tau * F64(i) / F64(window_samples)
  Complex { real: angle.cos(), imaginary: angle.sin() }
})

// Pease's fast Fourier transform, whose passes all pair the same positions. Each result is left at
// the position that has its number's bits in reverse.
fn transform(edit values: [Complex; window_samples]) {
  for pass in 0..passes {
    earlier = copy values
    for i in 0..frequency_count {
      (a, b) = (earlier[i], earlier[i + frequency_count])
      values[2 * i] = a.plus(b)
      values[2 * i + 1] = a.minus(b).times(turns[(i >> pass) << pass])
    }
  }
}

// Subtracts the mean and tapers the signal first.
pub fn amplitudes(signal: Signal) -> Amplitudes {
  mean = signal.sum() / F64(window_samples)
  var values: [Complex; window_samples] =
    arrays.filled_by(i => Complex { real: (signal[i] - mean) * taper[i] })
  transform(edit values)
  arrays.filled_by(i => {
    value = values[u16(i + 1).reverse_bits() >> (16 - passes)]
    value.real.hypot(value.imaginary)
  })
}
