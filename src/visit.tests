import ./fakes { Diary, Tape }
import ./instrument { Axis }
import ./journal { Event }
import ./response { Verdict }
import ./simulator/mass { Fault }
import ./simulator/site { Conditions, Site }

with Recorder = Tape {}, Journal = Diary {}

test "a visit records for as long as it's asked, and ends ready to carry"
    with Instrument = Site.new(Conditions {}) {
  samples = each(0, 1, 1234)
  expect run(samples) == :sound
  expect Journal.events().last() == :ready_to_carry
  expect Recorder.samples.count(sample => not sample.marks.out_of_service) == samples
}

test "a mass that doesn't unlock ends the visit, and the others are locked again"
    with Instrument = Site.new(Conditions { faults: [(:w, :seized_clamp)] }) {
  expect run(1000) == :faulty
  expect Journal.events() == [:still_locked(:w), :locking, :ready_to_carry]
  expect Recorder.samples.all(sample => sample.marks.out_of_service)
}

test "a mass that can't be centered ends the visit"
    with Instrument = Site.new(Conditions { faults: [(:u, :jammed_motor)] }) {
  expect run(1000) == :faulty
  expect Journal.events() == [:unlocked, :not_centered(:u), :locking, :ready_to_carry]
}

test "a mass with a bad response ends the visit" {
  (fault, verdict) = each(
    (Fault.dead_coil, Verdict.unclear),
    (Fault.weak_damping, Verdict.out_of_range),
    (Fault.soft_spring, Verdict.out_of_range),
  )
  with Instrument = Site.new(Conditions { faults: [(:v, fault)] }) { expect run(1000) == :faulty }
  verdicts = Journal.events()
    .filter_map(event => if event is :tested(_, found) { found.verdict() } else { none })
  expect verdicts == [:good, verdict, :good]
  expect not Journal.events().has(:recording)
}

test "an instrument with a loose mass isn't ready to carry" {
  axis = each(Axis.all)
  faults = [(axis, each(Fault.blocked_clamp, Fault.slipping_clamp))]
  with Instrument = Site.new(Conditions { faults }) { expect run(100) == :not_locked }
  expect Journal.events().last() == :not_locked(axis)
  expect not Journal.events().has(:ready_to_carry)
}

test "when the recorder fails, the masses are locked early"
    with Instrument = Site.new(Conditions {}) {
  Recorder.room = 20_000
  _ = run(1_000_000)
  expect Recorder.samples.count(sample => not sample.marks.out_of_service) < 21_000
  expect Journal.events().last() == :ready_to_carry
}
