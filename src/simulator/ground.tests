// The root mean square of the vertical and of the northward motion, over these samples.
fn Ground.levels(edit self, from: Size, to: Size) -> (F64, F64) {
  var up = 0.0, north = 0.0
  for now in from..to {
    motion = @advance(now)
    up += motion.up * motion.up
    north += motion.north * motion.north
  }

  ((up / F64(to - from)).sqrt(), (north / F64(to - from)).sqrt())
}

test "the soil makes the horizontal hum the larger" {
  var ground = Ground.new(random.new(each(0..10)), [])
  (up, north) = ground.levels(0, 6000)
  expect 150.0 < up < 1200.0
  expect north > up
}

test "shakes may be out of order and overlap, and the strongest counts" {
  var calm = Ground.new(random.new(1), [])
  var shaken = Ground.new(random.new(1), [
    Shake { start: 40s, length: 20s, strength: 100.0 },
    Shake { start: 20s, length: 60s, strength: 10.0 },
  ])
  for part, strength in [1.0, 10.0, 100.0, 10.0, 1.0] {
    start = part * 2000

    // The first second of each part still has the one before in it.
    _ = calm.levels(start, start + 100)
    _ = shaken.levels(start, start + 100)
    ratio = shaken.levels(start + 100, start + 2000).0 / calm.levels(start + 100, start + 2000).0
    expect ratio.is_near(strength, 0.001)
  }
}
