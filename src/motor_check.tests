// Takes rounds of 20 s, each with where the mass is and the steps that are then asked for. The mass
// drifts by `pace` millivolts in 4 s.
fn after(rounds: [(Int, Int)], pace: Int = 0) -> MotorCheck {
  var check = MotorCheck.new()
  for i, (current, steps) in rounds {
    check.observe(Forecast { current, settled: current, pace }, 2000 * i)
    check.add_move(steps)
  }

  check
}

fn MotorCheck.is_clear(self) -> Bool { not @has_failed() and not @is_in_doubt() }

test "a mass that's off center isn't blamed before its motor was tried" {
  expect after([(190, 0), (210, -35)], pace: 4).is_clear()
}

test "one or two moves that are ignored put a motor in doubt, and three fail it" {
  moves = each(0..6)
  check = after(List.filled(moves + 1, (400, -63)))
  expect check.is_in_doubt() == (moves is 1 | 2) and check.has_failed() == (moves >= 3)
}

test "a mass that drifts into its center has still ignored its moves" {
  expect after([(300, -48), (150, 0)], pace: -30).is_in_doubt()
  expect after([(600, -91), (450, -70), (300, -48), (150, 0)], pace: -30).has_failed()
}

test "when a centering is cut short, it takes two moves" {
  failed_before = each(false, true)
  expect not after([(300, -48), (150, 0)], pace: -30).has_failed_when_cut_short(failed_before)
  expect after([(450, -70), (300, -48), (150, 0)], pace: -30)
    .has_failed_when_cut_short(failed_before)
}

test "a mass whose motor only just keeps up with its drift isn't blamed" {
  expect after(List.filled(14, (230, -38)), pace: 32).is_clear()
  expect after(List.filled(14, (230, -38)), pace: 0).has_failed()
}

// That's about 4 mV for each step, by the next forecast.
test "a move that the weakest motor follows makes up for one that seemed to be ignored" {
  expect after([(700, -105), (700, 0)]).is_in_doubt()
  expect after([(700, -105), (700, -105), (280, 0)]).is_clear()
}

test "steps that a sound motor could have lost aren't held against it" {
  expect after(List.filled(14, (210, -30))).is_clear()

  // In shaking, there are moves to and fro with no sighting between them.
  var check = after([(210, 200)])
  check.add_move(-160)
  check.observe(Forecast { current: 210, settled: 210, pace: 0 }, 4000)
  expect check.is_clear()
}

test "a screw that comes to its end fails, however well it turned before" {
  turning = List.filled_by(10, i => if i % 2 == 0 { (700, -105) } else { (-700, 105) })
  expect after(turning + List.filled(2, (700, -105))).is_clear()
  expect after(turning + List.filled(3, (700, -105))).is_in_doubt()
  expect after(turning + List.filled(5, (700, -105))).has_failed()
}
