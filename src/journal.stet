// What the field team is told as the visit goes on.
import ./curve { Point }
import ./instrument { Axis, Millivolts, samples_per_second }
import ./response { Response }
import ./survey { Tally }

pub type Event =
  | unlocked
  | still_locked(Axis)
  | centered([Millivolts; 3])
  | not_centered(Axis)
  | in_doubt(Axis)  // Its motor may be sound or jammed. That's no fault.
  | tested(Axis, Response)
  | testing_again
  | too_shaky
  | recording
  | recentering([Millivolts; 3])  // A routine centering begins from there.
  | postponed
  | cut_short
  | surveyed(Tally)
  | resonance(Point)
  | survey_incomplete
  | locking
  | not_locked(Axis)
  | ready_to_carry

pub port Journal {
  note(now: Size, event: Event)  // It never waits, so nothing can hold up the locking.

  // Waits for the reader to take the lines so far. Losing them doesn't stop the visit.
  flush() within forever -> done
}

fn describe_response(axis: Axis, found: Response) -> Text {
  claim result.ends_with(" mV") or result.ends_with(" pulse")

  figures = "period {found.period.to_fixed(2)} s, damping {found.damping.to_fixed(3)}, "
    + "push {found.push_millivolts.to_fixed(0)} mV"
  match found.verdict() {
    :good => "{axis.label} responds well: {figures}"
    :out_of_range => "FAULT: {axis.label}'s response is out of range: {figures}"
    :unclear => "FAULT: {axis.label} gave no clear response to the test pulse"
  }
}

fn describe_survey(tally: Tally) -> Text {
  lost = tally.lost
  "survey: {tally.windows} of {tally.wanted} windows, "
    + "with {lost.shaking / samples_per_second} s lost to shaking, "
    + "{lost.clipping / samples_per_second} s to clipping "
    + "and {lost.adjusting / samples_per_second} s to adjusting"
}

// This goes through an Int, so that a proof can see how a line ends. Sensors that don't move at all
// would give a ratio of 0/0.
fn two_places(value: F64) -> Text {
  hundredths = (value * 100.0).round().to_int(low: 0) else return "unknown"
  "{hundredths / 100}.{(hundredths % 100).zero_pad(2)}"
}

fn Event.text(self) -> Text {
  match self {
    :unlocked => "unlocked"
    :still_locked(axis) => "FAULT: {axis.label} didn't unlock"
    :centered([u, v, w]) => "centered: U {u} mV, V {v} mV, W {w} mV"
    :not_centered(axis) => "FAULT: {axis.label} couldn't be centered"
    :in_doubt(axis) => "{axis.label}'s motor is in doubt"
    :tested(axis, found) => describe_response(axis, found)
    :testing_again => "the test pulse didn't pass, and will be repeated in calm"
    :too_shaky => "FAULT: the ground shook too much to finish the setup"
    :recording => "setup is finished, recording"
    :recentering([u, v, w]) => "routine centering, from U {u} mV, V {v} mV, W {w} mV"
    :postponed => "routine centering is postponed while the ground shakes"
    :cut_short => "routine centering was cut short by the end of the recording"
    :surveyed(tally) => describe_survey(tally)
    :resonance(peak) => "resonance at {two_places(peak.hertz)} Hz, H/V {two_places(peak.ratio)}"
    :survey_incomplete => "FAULT: the survey is incomplete"
    :locking => "locking"
    :not_locked(axis) => "DO NOT CARRY: {axis.label} isn't confirmed locked"
    :ready_to_carry => "all three masses are confirmed locked: ready to carry"
  }
}

// Puts the time since arrival before the event, as in "0:01:05  unlocked".
pub fn line(now: Size, event: Event) -> Text {
  // No other event could be taken for "ready to carry". A proof can't see how a float is written.
  claim result.ends_with("ready to carry") == (event is :ready_to_carry)
  claim if event is not :tested(_, _) { result.contains("ready") == (event is :ready_to_carry) }

  // Each of these faults has its own words, and its mass's letter.
  claim if event is :not_locked(axis) {
    result.ends_with("  DO NOT CARRY: {axis.label} isn't confirmed locked")
  }

  claim result.ends_with("couldn't be centered") == (event is :not_centered(_))
  claim if event is :not_centered(axis) {
    result.ends_with("  FAULT: {axis.label} couldn't be centered")
  }

  claim if event is :in_doubt(axis) { result.ends_with("  {axis.label}'s motor is in doubt") }

  seconds = now / samples_per_second
  "{seconds / 3600}:{(seconds / 60 % 60).zero_pad(2)}:{(seconds % 60).zero_pad(2)}  {event.text()}"
}

expect line(372_599, :still_locked(:v)) == "1:02:05  FAULT: V didn't unlock"
expect [0.5, 3.046, 9.999, 0.0 / 0.0].map(two_places) == ["0.50", "3.05", "10.00", "unknown"]
