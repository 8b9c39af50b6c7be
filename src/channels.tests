import ./instrument { Counts, Reading, full_scale }
import ./triples

fn of_counts(u: Counts, v: Counts, w: Counts) -> Channels {
  from_frame(triples.map([u, v, w], velocity => Reading {
    velocity,
    position: 0,
    is_switch_closed: false,
  }))
}

test of_counts {
  1000, 1000, 1000                    => Channels { vertical: 1732, north: 0, east: 0 }
  1000, -500, -500                    => Channels { vertical: 0, north: 1225, east: 0 }
  0, 1000, -1000                      => Channels { vertical: 0, north: 0, east: 1414 }
  -full_scale, full_scale, full_scale => Channels { vertical: 4_843_165, north: -13_698_538, east: 0 }
}

test "it matches the trigonometry, to the nearest count" (u: Counts, v: Counts, w: Counts) {
  slant = (1.0 / F64(2.0).sqrt()).atan()
  var vertical = 0.0, north = 0.0, east = 0.0
  for i, counts in [u, v, w] {
    azimuth = (120.0 * F64(i)).to_radians()
    vertical += F64(counts) * slant.sin()
    north += F64(counts) * slant.cos() * azimuth.cos()
    east += F64(counts) * slant.cos() * azimuth.sin()
  }

  channels = of_counts(u, v, w)
  expect F64(channels.vertical).is_near(vertical, 0.51)
  expect F64(channels.north).is_near(north, 0.51)
  expect F64(channels.east).is_near(east, 0.51)
}
