// Takes rounds of 20 s, each with where the mass is and the steps that are then asked for. The mass
// drifts by `pace` millivolts in 4 s.
fn after(rounds: [(Int, Int)], pace: Int = 0) -> MotorCheck {
  var check = MotorCheck.new()
  for i, (current, steps) in rounds {
    check.observe(Forecast { current, settled: current, pace }, 2000 * i)
    check.add_move(steps)
  }

  check
}

test "a mass that's off center isn't blamed before its motor was tried" {
  expect not after([(190, 0), (210, -35)], pace: 4).has_failed(true)
}

test "one move that's ignored fails a mass that ends off center, and two fail any" {
  expect after([(400, -63), (400, -63)]).has_failed(true)
  expect not after([(300, -48), (150, 0)], pace: -30).has_failed(false)
  expect after([(450, -70), (300, -48), (150, 0)], pace: -30).has_failed(false)
}

test "a mass whose motor only just keeps up with its drift isn't blamed" {
  expect not after(List.filled(14, (230, -38)), pace: 32).has_failed(true)
  expect after(List.filled(14, (230, -38)), pace: 0).has_failed(true)
}

// That's about 4 mV for each step, by the next forecast.
test "a move that the weakest motor follows makes up for one that seemed to be ignored" {
  expect after([(700, -105), (700, 0)]).has_failed(true)
  expect not after([(700, -105), (700, -105), (280, 0)]).has_failed(true)
}

test "steps that a sound motor could have lost aren't held against it" {
  expect not after(List.filled(14, (210, -30))).has_failed(true)

  // In shaking, there are moves to and fro with no sighting between them.
  var check = after([(210, 200)])
  check.add_move(-160)
  check.observe(Forecast { current: 210, settled: 210, pace: 0 }, 4000)
  expect not check.has_failed(true)
}

test "a screw that comes to its end fails, however well it turned before" {
  turning = List.filled_by(10, i => if i % 2 == 0 { (700, -105) } else { (-700, 105) })
  expect not after(turning + [(700, -105), (700, -105)]).has_failed(true)
  expect after(turning + [(700, -105), (700, -105), (700, -105)]).has_failed(true)
}
