// Finds one mass's center: it moves far enough to pass the center, and then narrows that bracket.
import ./instrument { Millivolts, stop_millivolts }

pub const tolerance_millivolts = 200

// These are the datasheet's limits.
const least_millivolts_per_step = 7
const most_millivolts_per_step = 13

// The steps that a typical motor loses when it starts, and the more that it loses if it reverses.
const sticking_steps = 5
const backlash_steps = 12

// One move of a motor, with up positive.
pub type Steps = Int where -1500 <= it <= 1500

// How far a mass is from its center, on either side.
type Distance = Int where 0 < it <= stop_millivolts

// A length in steps, not counting those that are lost.
type Stride = Int where 0 < it <= stop_millivolts / least_millivolts_per_step + 1

// A place on the other side of the center, `stride` away from where the mass is now.
type FarEnd { stride: Stride, distance: Distance }

type Move { from: Distance, stride: Stride }

pub type Search { was_going_up: Bool? = none, last_move: Move? = none, far_end: FarEnd? = none }

pub fn Search.new() -> Search { Search {} }

// Returns the bracket after the last move, which has left the mass at `distance`.
fn Search.narrowed(self, distance: Distance, has_crossed: Bool) -> FarEnd? {
  move = try @last_move
  if has_crossed { return FarEnd { stride: move.stride, distance: move.from } }
  far_end = try @far_end
  stride = far_end.stride - move.stride

  // Lost steps, drift or a bad forecast may have taken the center out of the bracket.
  if stride * most_millivolts_per_step < distance { return none }
  FarEnd { ..far_end, stride }
}

// Takes where the mass will settle, and returns the steps to turn its motor by, with up positive.
pub fn Search.next_steps(edit self, settled: Millivolts) -> Steps {
  // A mass is left alone once it's within 200 mV, and is otherwise only moved toward its center.
  claim (result == 0) == (-200 <= settled <= 200)
  claim if settled > 200 { result < 0 }
  claim if settled < -200 { result > 0 }

  if settled.abs() <= tolerance_millivolts {
    @last_move = none
    return 0
  }

  distance: Distance = settled.abs()
  goes_up = settled < 0
  reverses = @was_going_up == not goes_up
  @far_end = @narrowed(distance, has_crossed: reverses)

  // The weakest motor reaches the center by the longest stride, and none does before the shortest.
  // So a far end that shaking made up can't stall the search.
  longest = distance.ceil_div(least_millivolts_per_step)
  shortest = distance.ceil_div(most_millivolts_per_step)
  stride: Stride = if @far_end is some(far_end) {
    false_position = (far_end.stride * distance).ceil_div(distance + far_end.distance)
    false_position.clamp(shortest, longest)
  } else {
    longest
  }

  @was_going_up = goes_up
  @last_move = Move { from: distance, stride }
  steps = stride + sticking_steps + if reverses { backlash_steps } else { 0 }
  if goes_up { steps } else { -steps }
}
