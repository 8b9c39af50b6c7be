test "it passes the center, and then goes back by false position" {
  var search = Search.new()
  expect search.next_steps(2100) == -(300 + 5)
  expect search.next_steps(-900) == 90 + 5 + 12
  expect search.next_steps(0) == 0
}

test "a move that falls short keeps the bracket's far end" {
  var search = Search.new()
  _ = search.next_steps(7000)
  expect search.next_steps(-3000) == 300 + 5 + 12
  expect search.next_steps(-1000) == 88 + 5  // an eighth of the 700 steps that are left
}

test "a bracket that no longer holds the center is dropped" {
  var search = Search.new()
  _ = search.next_steps(700)
  _ = search.next_steps(-300)
  expect search.next_steps(-2100) == 300 + 5
}

test "a far end that was only noise doesn't stall it" {
  var search = Search.new()
  _ = search.next_steps(9000)
  _ = search.next_steps(-9000)
  _ = search.next_steps(260)
  _ = search.next_steps(-9000)
  expect search.next_steps(260) <= -(20 + 5 + 12)
}

test "a mass that drifts off after it was centered gets a new bracket" {
  var search = Search.new()
  _ = search.next_steps(7000)
  _ = search.next_steps(-3000)
  _ = search.next_steps(100)
  expect search.next_steps(-280) == 40 + 5
}

type Offset = Int where -40_000 <= it <= 40_000
type Gain = Int where 7 <= it <= 13
type Backlash = Int where 4 <= it <= 20
type Sticking = Int where 0 <= it <= 10

test "it centers any motor in the datasheet, however the motor sticks" (
  offset: Offset,
  gain: Gain,
  backlash: Backlash,
  sticking: [Sticking; 12],
) {
  var search = Search.new(), position = Int(offset), direction = 0
  for stuck in sticking {
    steps = search.next_steps(position.clamp(-10_000, 10_000))
    lost = stuck + if steps.sign() == -direction { backlash } else { 0 }
    position += steps.sign() * max(steps.abs() - lost, 0) * gain
    direction = steps.sign()
  }

  expect position.abs() <= 200
}
