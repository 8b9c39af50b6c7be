test "with no damping, it comes back after one period" {
  var spring = Oscillator.new(5.0, 0.0, 0.01)
  for _ in 0..250 { spring.advance(1.0) }
  expect spring.position.is_near(2.0, 1e-9)
  for _ in 0..250 { spring.advance(1.0) }
  expect spring.position.is_near(0.0, 1e-9)
}

test "with half of critical damping, it overshoots by the textbook's 16.3%" {
  var spring = Oscillator.new(5.0, 0.5, 0.01), highest = 0.0
  for _ in 0..3000 {
    spring.advance(1.0)
    highest = max(highest, spring.position)
  }

  expect highest.is_near(1.163, 0.001)
  expect spring.position.is_near(1.0, 1e-6)
}
