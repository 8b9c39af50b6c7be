// A site's H/V curve: how much more the ground moves sideways than up and down, at each frequency.
// Soft soil rings sideways, so the curve peaks at its resonance.
import ./fourier { frequency_count, window_samples }
import ./instrument { samples_per_second }
import ./station { Marks, Sample }

// The curve goes from 0.5 to 16 Hz, with 24 points to the octave.
const point_count = 121

fn hertz_at(point: Int) -> F64 { 0.5 * (F64(point) / 24.0).exp2() }

// Each point's weight for each of the Fourier frequencies (Konno and Ohmachi's smoothing). No point
// falls on one of those, so x is never 0.
const weights: List<List<F64>> = List.filled_by(point_count, point => {
  List.filled_by(frequency_count, i => {
    hertz = F64((i + 1) * samples_per_second) / F64(window_samples)
    x = 40.0 * (hertz / hertz_at(point)).log10()
    (x.sin() / x).powi(4)
  })
})

// The natural logarithm of one window's H/V, at each point.
pub type LogRatios = [F64; point_count]

pub fn log_ratios(window: [Sample]) -> LogRatios {
  require window.size == window_samples
  proved require every sample in window { sample.marks == Marks {} }

  vertical = fourier.amplitudes(window.map(sample => F64(sample.channels.vertical)))
  north = fourier.amplitudes(window.map(sample => F64(sample.channels.north)))
  east = fourier.amplitudes(window.map(sample => F64(sample.channels.east)))
  horizontal = List.filled_by(frequency_count, i => {
    ((north[i] * north[i] + east[i] * east[i]) / 2.0).sqrt()
  })

  var logs = [0.0; point_count]
  for point in 0..point_count {
    // The two means have the same total weight, which cancels in their ratio.
    var smooth_horizontal = 0.0, smooth_vertical = 0.0
    for i, weight in weights[point] {
      smooth_horizontal += weight * horizontal[i]
      smooth_vertical += weight * vertical[i]
    }

    logs[point] = (smooth_horizontal / smooth_vertical).ln()
  }

  logs
}

// `scatter` is the factor by which a window's ratio typically differs from `ratio`.
pub data Point { hertz: F64, ratio: F64, scatter: F64 }

pub type Curve { pub readonly points: List<Point> } where points.size == point_count

pub fn Curve.new(windows: [LogRatios]) -> Curve {
  require not windows.is_empty()

  count = F64(windows.size)
  Curve {
    points: List.filled_by(point_count, point => {
      mean = windows.sum(logs => logs[point]) / count
      variance = windows.sum(logs => (logs[point] - mean).powi(2)) / count
      Point { hertz: hertz_at(point), ratio: mean.exp(), scatter: variance.sqrt().exp() }
    }),
  }
}

// The point with the highest ratio, or the lowest of those that tie.
pub fn Curve.resonance(self) -> Point {
  var peak = @points[0]
  for point in @points {
    if point.ratio > peak.ratio { peak = point }
  }

  peak
}

pub fn Curve.csv(self) -> Text {
  var text = "hertz,ratio,scatter\n"
  for point in @points {
    text.add("{point.hertz.to_fixed(3)},{point.ratio.to_fixed(3)},{point.scatter.to_fixed(3)}\n")
  }

  text
}
