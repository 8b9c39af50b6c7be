// Gets the instrument ready to record: it unlocks the masses, centers them and tests them.
import ./centering
import ./clamps
import ./instrument { Axis, Instrument, axes_of, samples_per_second }
import ./journal { Journal }
import ./pulse
import ./response { Response }
import ./station { Station }
import ./verdict

// A try that shaking has spoiled is made again, but only until this long after arrival.
const deadline = 30 * 60 * samples_per_second

// The detector is deaf while the coil is on, so one bad result in calm doesn't condemn a mass.
const most_calm_pulses = 3

spec fn were_told_apart() -> Bool {
  any pulse.measure returned responses { response.tells_apart(responses) }
}

// These are one pulse's responses, and it told the masses apart if any pulse has.
spec fn is_fit_to_report(kept: [Response; 3]) -> Bool {
  (any pulse.measure returned responses { identical(kept, responses) })
    and (response.tells_apart(kept) or not were_told_apart())
}

// Returns whether the instrument is fit to record. If it isn't, the step that failed has told the
// journal why.
pub fn run(edit station: Station) -> Bool {
  // It succeeds if, and only if, all three masses passed their latest pulse.
  claim result == (last pulse.measure returned responses and response.all_pass(responses))

  // It fails only for a clamp, a centering, three or more pulses that end with one in calm, or
  // shaking after half an hour.
  claim result
    or (last clamps.unlock returned still_locked and still_locked.has(true))
    or verdict.has_failure()
    or (pulse.measure.calls.size >= 3 and not station.is_shaking())
    or (station.is_shaking() and station.now >= 30 * 60 * 100)

  // The masses were unlocked and centered for each pulse, with no move since.
  claim before pulse.measure(at_start) {
    last clamps.unlock returned [false, false, false]
      and last centering.center_at_once returned some(:centered(_))
      and at_start.listened().size >= 900
  }

  // Each mass is reported with its own figures. Once a pulse has told the sound masses from the
  // faulty ones, they're from such a pulse, so that a blurred one can't blame a sound mass.
  claim before Journal.note(_, event) {
    if event is :tested(axis, found) {
      any pulse.measure returned responses {
        identical(found, responses[Int(axis)])
          and (response.tells_apart(responses) or not were_told_apart())
      }
    }
  }

  // No mass is blamed for a fit that the ground may have spoiled.
  claim before Journal.note(_, event) {
    if event is :tested(_, found) { not found.is_blurred() }
  }

  // The team is told of a centering that fails, and of no other.
  claim verdict.told() == verdict.found()
  claim if result { not verdict.has_failure() }

  // Nothing drives the instrument after the pulse that passed.
  claim before Instrument.exchange(_) {
    not (last pulse.measure returned responses and response.all_pass(responses))
  }

  if not unlock(edit station) { return false }

  var calm_pulses = 0, to_report: [Response; 3]? = none
  loop {
    invariant verdict.told() == [] and verdict.found() == []
    invariant calm_pulses <= pulse.measure.calls.size and calm_pulses < 3
    invariant if to_report is some(kept) { is_fit_to_report(kept) } else { not were_told_apart() }

    // Each pulse follows a centering, since the masses drift during a wait for calm.
    if not center(edit station) { return false }

    latest = pulse.measure(edit station)
    clearest = clearer_pulse(to_report, latest)
    is_good = latest.all(found => found.verdict() is :good)
    if not station.is_shaking() { calm_pulses += 1 }
    if is_good or calm_pulses == most_calm_pulses {
      report_pulse(station.now, clearest)
      return is_good
    }

    to_report = clearest
    Journal.note(station.now, :testing_again)
    if not wait_for_calm(edit station) { return false }
  }
}

// Returns whether all three masses are free.
fn unlock(edit station: Station) -> Bool {
  claim verdict.told() == []

  still_locked = axes_of(clamps.unlock(edit station))
  for axis in still_locked { Journal.note(station.now, :still_locked(axis)) }
  if still_locked.is_empty() { Journal.note(station.now, :unlocked) }
  still_locked.is_empty()
}

// Returns whether all three masses are centered.
fn center(edit station: Station) -> Bool {
  outcome = centering.center_at_once(edit station, deadline) else {
    Journal.note(station.now, :too_shaky)
    return false
  }

  verdict.report(station.now, outcome)
  outcome is :centered(_)
}

// Returns whether the calm came in time.
fn wait_for_calm(edit station: Station) -> Bool {
  while station.is_shaking() and station.now < deadline { _ = station.listen() }
  if station.is_shaking() { Journal.note(station.now, :too_shaky) }
  not station.is_shaking()
}

// One mass's fault has the pulse repeated for all, and shaking may spoil the last of those. So a
// pulse that showed which masses are sound gives way only to another that does.
fn clearer_pulse(earlier: [Response; 3]?, latest: [Response; 3]) -> [Response; 3] {
  kept = earlier else return latest
  if response.is_conclusive(kept) and not response.is_conclusive(latest) { kept } else { latest }
}

// The detector misses a jolt while the coil is on, and a noise that it has got used to. So a mass
// that's blurred is left out, and the ground is blamed.
fn report_pulse(now: Size, responses: [Response; 3]) {
  claim verdict.told() == []

  for axis in Axis.all {
    found = responses[Int(axis)]
    if not found.is_blurred() { Journal.note(now, :tested(axis, found)) }
  }

  if responses.any(found => found.is_blurred()) { Journal.note(now, :too_shaky) }
}
