// Tells when a routine centering is due: for drift, or at a time that the team asked for.
import ./instrument { length_of, samples_per_second }
import ./settling { Forecast }
import ./verdict { Outcome }

const drift_limit_millivolts = 2000

// Each try spoils some minutes of samples, so a stuck motor isn't tried again at once.
const rest_after_failure = 30 * 60 * samples_per_second

pub type Schedule {
  pub readonly center_at: [Duration],  // The team's times count from arrival, and are in any order.
  served_until: Size,                  // when the setup or the last centering ended
  rest_until: Int = 0,                 // Drift starts no centering before this.
}

pub fn Schedule.new(center_at: [Duration], start: Size) -> Schedule {
  Schedule { center_at, served_until: start }
}

// Whether one of the team's times has come since the setup or the last centering ended.
pub fn Schedule.is_asked_for(self, now: Size) -> Bool {
  claim result == any time in @center_at { @served_until * 10_000 < time.micros() <= now * 10_000 }

  @center_at.any(time => length_of(@served_until) < time <= length_of(now))
}

pub fn Schedule.is_due(self, forecasts: [Forecast; 3], now: Size) -> Bool {
  has_drifted = forecasts.any(forecast => forecast.current.abs() > drift_limit_millivolts)
  (has_drifted and now >= @rest_until) or @is_asked_for(now)
}

// A centering serves every time up to its end, even if it fails.
pub fn Schedule.add_ending(edit self, now: Size, outcome: Outcome) {
  @served_until = now
  if outcome is not :centered(_) { @rest_until = now + rest_after_failure }
}

// It has been given the ending of each centering from `start` to `now`, and no other.
pub spec fn Schedule.has_every_ending(self, start: Int, now: Int) -> Bool {
  start <= @served_until <= now
    and (@served_until == start
      or any verdict.report(ended, _) returned _ { ended == @served_until })
    and every verdict.report(ended, outcome) returned _ {
      ended <= @served_until
        and (outcome is :centered(_) or ended + rest_after_failure <= @rest_until)
    }
}
