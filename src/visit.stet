// One visit to a site, from unlocking the masses to locking them again.
import ./centering
import ./clamps
import ./curve { Curve }
import ./instrument { Instrument, Masses, axes_of, in_order }
import ./journal { Event, Journal }
import ./routine
import ./setup
import ./station { Recorder, Station }
import ./survey { Survey, WindowCount, whole_windows }
import ./verdict

pub type Outcome =
  | sound   // The masses are locked, and nothing went wrong.
  | faulty  // The masses are locked, but something went wrong before that.
  | not_locked

// There's a curve if the journal gave a resonance.
pub data Findings { outcome: Outcome, curve: Curve? }

// Returns the curve whose resonance it gave, if any.
fn report_survey(now: Size, ended: Survey) -> Curve? {
  // There's a resonance and a curve just from ten windows on, and a fault just with too few.
  claim (result is not none) == (whole_windows(ended.samples) >= 10)
  claim Journal.note.calls.count(call => call.args.event is :resonance(_))
    == Int(result is not none)
  claim Journal.note.calls.count(call => call.args.event is :survey_incomplete)
    == Int(whole_windows(ended.samples) < ended.wanted)

  claim verdict.told() == []

  site_curve = ended.curve()
  Journal.note(now, :surveyed(ended.tally()))
  if site_curve is some(found) { Journal.note(now, :resonance(found.resonance())) }
  if not ended.is_complete() { Journal.note(now, :survey_incomplete) }
  site_curve
}

// Returns false if there was a fault, and the survey's curve.
fn work(
  edit station: Station,
  samples: Size,
  windows: WindowCount?,
  center_at: [Duration],
) -> (Bool, Curve?) {
  claim verdict.told() == verdict.found()
  claim if result.0 { not verdict.has_failure() }
  claim if result.0 and windows is some(wanted) {
    last Station.leave_service returned some(ended) and whole_windows(ended.samples) >= wanted
  }

  if not setup.run(edit station) { return (false, none) }
  Journal.note(station.now, :recording)
  station.enter_service(windows.map(wanted => Survey.new(wanted)))
  prove verdict.told() == [] and verdict.found() == []
  is_sound = routine.record(edit station, samples, center_at)
  prove verdict.told() == verdict.found()
  prove if is_sound { not verdict.has_failure() }
  ended = station.leave_service() else return (is_sound, none)
  (is_sound and ended.is_complete(), report_survey(station.now, ended))
}

fn report_locks(now: Size, loose: Masses) {
  // It names each loose mass once, in order, and says "ready to carry" only if there's none.
  claim Journal.note.calls.map(call => call.args.event)
    == if loose == [false, false, false] {
      [Event.ready_to_carry]
    } else {
      in_order(loose).map(axis => Event.not_locked(axis))
    }

  claim verdict.told() == []

  for axis in axes_of(loose) { Journal.note(now, :not_locked(axis)) }
  if not loose.has(true) { Journal.note(now, :ready_to_carry) }
}

// Sets the instrument up, records for `samples`, and locks it. If it's to survey the site, the
// recording also ends once it has that many `windows`. The team wants a routine centering at each
// time in `center_at`.
pub fn run(samples: Size, windows: WindowCount? = none, center_at: [Duration] = []) -> Findings {
  // It's declared ready to carry only if the last check found no mass loose, and the instrument
  // isn't driven again after that.
  claim before Journal.note(_, event) {
    if event is :ready_to_carry { last clamps.find_loose returned [false, false, false] }
  }

  claim (result.outcome is not :not_locked)
    == (last clamps.find_loose returned [false, false, false])
  claim before Instrument.exchange(_) { not clamps.find_loose returned [false, false, false] }

  // The team is told what that check found, and only the journal tells them anything.
  claim after clamps.lock returned loose { report_locks(loose: loose) called }
  claim before report_locks(_, told) { last clamps.find_loose returned told }
  claim never uses Log except [Journal.note]
  claim never uses Net except [Journal]

  // However the visit went, it ends by locking, which doesn't wait for the output or the journal.
  claim clamps.lock called
  claim never uses Recorder.flush except [routine.record]
  claim never uses Journal.flush except [routine.record]

  // It goes into service only after a good setup, and from then on no move starts while the
  // shaking detector is active.
  claim before Station.enter_service(_, _) { last setup.run returned true }
  claim before centering.turn_motors(at_start, _) {
    not Station.enter_service called or not at_start.is_shaking()
  }

  // A good setup is followed by the whole recording, and nothing else is in service.
  claim routine.record.calls.size == Int(setup.run returned true)
  claim before routine.record(at_start, asked) { at_start.is_in_service and asked == samples }
  claim before routine.record(_, _, times) { times == center_at }
  claim before setup.run(at_start) { not at_start.is_in_service }
  claim before clamps.lock(at_start) { not at_start.is_in_service }
  claim never uses Station.enter_service except [work]

  // A visit is sound only if its setup succeeded, and no centering failed.
  claim if result.outcome is :sound { setup.run returned true and not verdict.has_failure() }

  // A survey passes only with all its whole windows, and only the station gives it samples.
  claim if result.outcome is :sound and windows is some(wanted) {
    last Station.leave_service returned some(ended) and whole_windows(ended.samples) >= wanted
  }

  claim before routine.record(at_start, _) {
    at_start.survey?.wanted == windows
      and (if at_start.survey is some(begun) { begun.samples == [] })
  }

  claim never uses Survey.add except [Station.tick]
  claim never uses Curve.new except [Survey.curve]

  // The journal tells just what the centerings found: the masses that they gave up on and the
  // motors that they left in doubt, once each time and in order.
  claim verdict.told() == verdict.found()

  // No mass is reported as faulty from a pulse that left 5,000 counts of its motion unexplained.
  claim before Journal.note(_, event) {
    if event is :tested(_, found) and found.noise >= 5000.0 { found.verdict() is :good }
  }

  // One station sees every drive, so its marks leave none out.
  claim Station.new.calls.size == 1
  claim never uses Instrument except [Station.tick]
  claim never uses Station.tick except [setup.run, routine.record, clamps.lock]
  claim never uses Recorder.write except [Station.tick]

  var station = Station.new()
  (is_sound, site_curve) = work(edit station, samples, windows, center_at)

  Journal.note(station.now, :locking)
  prove verdict.told() == verdict.found()
  loose = clamps.lock(edit station)
  report_locks(station.now, loose)
  Findings {
    outcome: if loose.has(true) { :not_locked } else if is_sound { :sound } else { :faulty },
    curve: site_curve,
  }
}
