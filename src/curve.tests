import random
import ./channels { Channels }
import ./model
import ./station { Marks }

fn window_of(motion: fn() -> Channels) -> List<Sample> {
  List.filled_by(2048, number => Sample { number, channels: motion(), marks: Marks {} })
}

test "a window's ratios are those of the plain version" {
  var rng = random.new(each(1, 2))
  window = window_of(() => Channels {
    vertical: rng.between(-900, 1100),
    north: rng.between(-5000, 3000),
    east: rng.between(-2000, 2000),
  })

  expected = model.ratios(window)
  for point, log in log_ratios(window) { expect model.is_close(log.exp(), expected[point]) }
}

test "if north and east are 1 and 7 times the vertical, H/V is 5 at every frequency" {
  var rng = random.new(1)
  window = window_of(() => {
    vertical = rng.between(-1000, 1000)
    Channels { vertical, north: vertical, east: 7 * vertical }
  })

  expect log_ratios(window).all(log => model.is_close(log.exp(), 5.0))
}

test "ratios of 2 and 18 give a ratio of 6 and a scatter of 3" {
  curve = Curve.new([[F64(2).ln(); 121], [F64(18).ln(); 121]])
  for k, point in curve.points {
    expect model.is_close(point.hertz, model.hertz(k))
    expect model.is_close(point.ratio, 6.0) and model.is_close(point.scatter, 3.0)
  }
}

test "the resonance is the highest point, and the lowest in frequency on a tie" {
  (first, second, hertz) = each((0, 120, 0.5), (72, 48, 2.0), (120, 120, 16.0))
  var logs = [-1.0; 121]
  logs[first] = 0.0
  logs[second] = 0.0
  expect Curve.new([logs]).resonance() == Point { hertz, ratio: 1.0, scatter: 1.0 }
}
