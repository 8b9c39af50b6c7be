fn Motor.turn(edit self, step: Step, count: Int, edit rng: random.Rng) {
  for _ in 0..count { @advance(step, edit rng) }
  @advance(:stay, edit rng)
}

test "a motor loses steps when it starts, and more when it reverses" (seed: u8) {
  var rng = random.new(seed), motor = Motor.new(8)
  motor.turn(:up, 100, edit rng)
  first = motor.screw
  motor.turn(:up, 100, edit rng)
  second = motor.screw
  expect 90 <= second - first <= 100
  motor.turn(:down, 100, edit rng)
  expect 74 <= second - motor.screw <= 84
}

test "a motor slips at the end of its screw" {
  var rng = random.new(1), motor = Motor.new(0)
  motor.turn(:down, 5000, edit rng)
  expect motor.screw == -4000
}

test "a clamp catches now and then, and closes after it's backed off" {
  var rng = random.new(1), clamp = Clamp.new(200), catches = 0
  for _ in 0..200 {
    for _ in 0..200 { clamp.open(edit rng) }
    expect clamp.opening() == 1.0
    for _ in 0..200 { clamp.close() }
    catches += Int(not clamp.is_closed())
  }

  expect 10 <= catches <= 35
}
