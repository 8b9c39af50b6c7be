// Gets the instrument ready to record: it unlocks the masses, centers them and tests them.
import ./centering
import ./clamps
import ./instrument { Axis, Instrument, axes_of, samples_per_second }
import ./journal { Journal }
import ./pulse
import ./response { Response }
import ./station { Station }
import ./triples
import ./verdict

// A try that shaking has spoiled is made again, but only until this long after arrival.
const deadline = 30 * 60 * samples_per_second

// The detector is deaf while the coil is on, so one bad result in calm doesn't condemn a mass.
const most_calm_pulses = 3

spec fn were_told_apart() -> Bool {
  any pulse.measure returned responses { response.tells_apart(responses) }
}

// Returns whether the instrument is fit to record. If it isn't, the journal says why.
pub fn run(edit station: Station) -> Bool {
  // It succeeds if, and only if, all three masses passed their latest pulse.
  claim result == (last pulse.measure returned responses and response.all_pass(responses))

  // It fails only for a clamp, a centering, three or more pulses that end with one in calm, or
  // shaking after half an hour.
  claim result
    or (last clamps.unlock returned still_locked and still_locked.has(true))
    or verdict.has_failure()
    or (pulse.measure.calls.size >= 3 and not station.is_shaking())
    or (station.is_shaking() and station.now >= 30 * 60 * 100)

  // The masses were unlocked and centered for each pulse, with no move since.
  claim before pulse.measure(at_start) {
    last clamps.unlock returned [false, false, false]
      and last centering.center_at_once returned some(:centered(_))
      and at_start.listened().size >= 900
  }

  // Each mass is reported with its own figures. Once a pulse has told the sound masses from the
  // faulty ones, they're from such a pulse, so that a blurred one can't blame a sound mass.
  claim before Journal.note(_, event) {
    if event is :tested(axis, found) {
      any pulse.measure returned responses {
        identical(found, responses[Int(axis)])
          and (response.tells_apart(responses) or not were_told_apart())
      }
    }
  }

  // No mass is blamed for a fit that the ground may have spoiled.
  claim before Journal.note(_, event) {
    if event is :tested(_, found) { not found.is_blurred() }
  }

  // The team is told of a centering that fails, and of no other.
  claim verdict.told() == verdict.found()
  claim if result { not verdict.has_failure() }

  // Nothing drives the instrument after the pulse that passed.
  claim before Instrument.exchange(_) {
    not (last pulse.measure returned responses and response.all_pass(responses))
  }

  still_locked = axes_of(clamps.unlock(edit station))
  for axis in still_locked {
    invariant verdict.told() == []

    Journal.note(station.now, :still_locked(axis))
  }

  if not still_locked.is_empty() { return false }
  Journal.note(station.now, :unlocked)

  // Each pulse follows a centering, since the masses drift during a wait for calm.
  var calm_pulses = 0, last_conclusive: [Response; 3]? = none
  loop {
    invariant verdict.told() == [] and verdict.found() == []
    invariant calm_pulses <= pulse.measure.calls.size and calm_pulses < 3
    invariant if last_conclusive is some(kept) {
      response.tells_apart(kept)
        and any pulse.measure returned responses { identical(kept, responses) }
    } else {
      not were_told_apart()
    }

    outcome = centering.center_at_once(edit station, deadline) else break
    verdict.report(station.now, outcome)
    if outcome is not :centered(_) { return false }

    responses = pulse.measure(edit station)
    is_good = responses.all(found => found.verdict() is :good)
    if response.is_conclusive(responses) { last_conclusive = responses }
    if not station.is_shaking() { calm_pulses += 1 }
    if is_good or calm_pulses == most_calm_pulses {
      // One mass's fault has the pulse repeated for all, and shaking may spoil the last of those.
      reported = last_conclusive else responses

      // The detector misses a jolt while the coil is on, and a noise that it has got used to.
      blurred = triples.map(reported, found => found.is_blurred())
      for axis in Axis.all {
        invariant verdict.told() == []

        if not blurred[Int(axis)] {
          Journal.note(station.now, :tested(axis, reported[Int(axis)]))
        }
      }

      if blurred.has(true) { break }
      return is_good
    }

    Journal.note(station.now, :testing_again)
    while station.is_shaking() and station.now < deadline { _ = station.listen() }
    if station.is_shaking() { break }
  }

  Journal.note(station.now, :too_shaky)
  false
}
