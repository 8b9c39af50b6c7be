// Tells whether a mass follows its motor. Being off center doesn't show that, since a sound mass
// keeps drifting out, and a jammed one may drift in. So this asks of each move whether the mass
// kept the course that it was already on.
import ./search { Steps }
import ./settling { Forecast }

// A sound motor may lose this many steps of a move, to sticking and backlash.
const most_lost_steps = 30

// How far a mass left its course, in millivolts for each step. A sound motor has made about 4 or
// more by the next forecast. Between these two it may be noise, and counts neither way.
const ignored_millivolts_per_step = 1
const followed_millivolts_per_step = 2

// A move that's followed cancels one that was ignored. It can cancel only one in advance, since a
// screw that has turned well may then come to its end.
const fewest_ignored_moves = -1

// It takes this many ignored moves to fail a motor, since one or two can't always tell a sound one
// from a jammed one. But a centering that's cut short has no more to go on.
const moves_to_fail = 3
const moves_to_fail_when_cut_short = 2

// A sound mass that's far beyond its stop seems to ignore its motor too. But this many moves from a
// stop would run its screw from end to end.
const moves_from_end_to_end = 6

// A forecast that was made in calm, and the number of the sample that followed it.
type Sighting { forecast: Forecast, now: Size }

pub type MotorCheck {
  last: Sighting? = none,

  // These are since `last`, and shaking can keep adding to them.
  pub readonly steps: i128 = 0,  // with up positive
  moves: Size = 0,

  pub readonly ignored_moves: Int = 0,     // less those that were canceled
  pub readonly ignored_on_stop: Size = 0,  // those of them that began on a stop
}
  claim @ignored_moves >= -1
  claim -1500 * @moves <= @steps <= 1500 * @moves

pub fn MotorCheck.new() -> MotorCheck { MotorCheck {} }

pub fn MotorCheck.add_move(edit self, steps: Steps) {
  claim @moves == old @moves + Int(steps != 0) and @last == old @last

  @steps += steps
  if steps != 0 { @moves += 1 }
}

// A mass that only drifts has one pace at both sightings, and on the way between them. Returns how
// far it is from that, in millivolts.
fn off_course(earlier: Sighting, later: Sighting) -> i128 {
  travel = later.forecast.current - earlier.forecast.current
  samples = later.now - earlier.now
  max(
    (travel - earlier.forecast.travel_in(samples)).abs(),
    (travel - later.forecast.travel_in(samples)).abs(),
  )
}

// The mass is within `millivolts` of where the pace of either forecast would have taken it.
spec fn kept_course(earlier: Sighting, later: Sighting, millivolts: Int) -> Bool {
  travel = later.forecast.current - earlier.forecast.current
  samples = later.now - earlier.now
  (travel - earlier.forecast.pace * samples / 400).abs() <= millivolts
    and (travel - later.forecast.pace * samples / 400).abs() <= millivolts
}

// Since the last calm forecast, the motor was turned by more than a sound one could lose, and yet
// the mass kept its course to within a millivolt for each step.
pub spec fn MotorCheck.is_ignored(self, forecast: Forecast, now: Size) -> Bool {
  @last is some(last)
    and @steps.abs() > 30 * @moves
    and kept_course(last, Sighting { forecast, now }, @steps.abs())
}

// Judges the moves since the last call. The forecast has to have been made in calm.
pub fn MotorCheck.observe(edit self, forecast: Forecast, now: Size) {
  claim @last == Sighting { forecast, now } and @moves == 0
  claim if (old self).is_ignored(forecast, now) {
    @ignored_moves == old @ignored_moves + 1
  } else {
    old @ignored_moves - 1 <= @ignored_moves <= old @ignored_moves
  }

  claim (@ignored_on_stop > old @ignored_on_stop)
    == (@ignored_moves > old @ignored_moves
      and (old @last) is some(earlier)
      and earlier.forecast.touched_stop)

  sighting = Sighting { forecast, now }
  steps = @steps.abs()
  if @last is some(last) and steps > @moves * most_lost_steps {
    millivolts = off_course(last, sighting)
    if millivolts <= steps * ignored_millivolts_per_step {
      @ignored_moves += 1
      if last.forecast.touched_stop { @ignored_on_stop += 1 }
    } else if millivolts > steps * followed_millivolts_per_step {
      @ignored_moves = max(@ignored_moves - 1, fewest_ignored_moves)
      @ignored_on_stop = max(@ignored_on_stop - 1, 0)
    }
  }

  @last = sighting
  @steps = 0
  @moves = 0
}

// These two are for a centering that has had all its rounds.
pub fn MotorCheck.has_failed(self) -> Bool { @ignored_moves >= moves_to_fail }

pub fn MotorCheck.is_in_doubt(self) -> Bool { 0 < @ignored_moves < moves_to_fail }

// Unless it has failed before, this takes more than a stop could explain.
pub fn MotorCheck.has_failed_when_cut_short(self, failed_before: Bool) -> Bool {
  excused = if failed_before { 0 } else { @ignored_on_stop }
  @ignored_moves >= moves_from_end_to_end
    or @ignored_moves - excused >= moves_to_fail_when_cut_short
}
