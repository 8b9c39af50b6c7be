import random
import ./model

test "a steady tone shows at its own frequency and the two beside it, whatever its offset" {
  cycles = each(3, 100, 1022)
  found = amplitudes(List.filled_by(2048, i => 5000.0 + (tau * F64(cycles * i) / 2048.0).cos()))
  for i, amplitude in found {
    expected = match i + 1 - cycles {
      0 => 512.0
      -1 | 1 => 256.0
      else => 0.0
    }

    expect (amplitude - expected).abs() < 1e-6
  }
}

test "the amplitudes of noise are those of the plain sums" {
  var rng = random.new(each(0..4))
  signal = List.filled_by(2048, _ => F64(rng.between(-8_000_000, 9_000_000)))
  expected = model.amplitudes(signal)
  for i, amplitude in amplitudes(signal) { expect model.is_close(amplitude, expected[i]) }
}
