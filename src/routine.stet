// Records at a site, and centers the masses again when they've drifted or at the times that the
// team asked for, but only in calm.
import ./centering { Centering }
import ./detector
import ./instrument { Instrument, length_of, samples_per_second }
import ./journal { Journal }
import ./settling { Forecast }
import ./station { Recorder, Station }
import ./triples
import ./verdict

const drift_limit_millivolts = 2000

// A round is a forecast and a move, which take at most 9 s and 15 s.
const longest_round = 24 * samples_per_second

// Each try spoils some minutes of samples, so a stuck motor isn't tried again at once.
const rest_after_failure = 30 * 60 * samples_per_second

fn has_drifted(forecasts: [Forecast; 3]) -> Bool {
  forecasts.any(forecast => forecast.current.abs() > drift_limit_millivolts)
}

// Whether one of the team's times has come since the setup or the last centering ended.
fn is_asked_for(center_at: [Duration], served_until: Size, now: Size) -> Bool {
  claim result == any time in center_at { served_until * 10_000 < time.micros() <= now * 10_000 }

  center_at.any(time => length_of(served_until) < time <= length_of(now))
}

// How many centerings the journal has begun, less those that were centered, failed or cut short.
spec fn unended() -> Int {
  Journal.note.calls.count(call => call.args.event is :recentering(_))
    - Journal.note.calls.count(call => call.args.event is :centered(_) | :cut_short)
    - Centering.plan.calls.count(call => call.result is some(:finish(:failed(_, _))))
}

spec fn is_end_of_check(now: Int) -> Bool {
  last settling.forecast(watched) returned _ and now == watched.now
}

// A time has come by `now` that's after the recording's `start`, and after the end of every
// centering so far. A sample is 10,000 µs.
spec fn is_time_waiting(center_at: [Duration], start: Int, now: Int) -> Bool {
  any time in center_at {
    start * 10_000 < time.micros() <= now * 10_000
      and every verdict.report(ended, _) returned _ { ended * 10_000 < time.micros() }
  }
}

// The latest check found a mass more than 2 V out, and no centering has failed for half an hour.
spec fn is_drift_due(now: Int) -> Bool {
  last settling.forecast returned some(found)
    and (any i in 0..3 { found[i].current.abs() > 2000 })
    and every verdict.report(ended, outcome) returned _ {
      outcome is :centered(_) or now >= ended + 30 * 60 * 100
    }
}

// Records for `samples`, or until the station's survey is complete, or the recorder fails or is
// canceled. The times in `center_at` count from arrival, and are in any order. Returns false if a
// centering failed.
pub fn record(edit station: Station, samples: Size, center_at: [Duration] = []) -> Bool {
  // No move starts while the detector is active, and nothing else drives the instrument.
  claim before centering.turn_motors(at_start, _) { not at_start.is_shaking() }
  claim never uses Instrument except [centering.turn_motors, Station.listen]

  // The detector is deaf during a move, so its word has to be fresh: each move follows 9 s of
  // listening, in which the ground wasn't violent.
  claim before centering.turn_motors(at_start, _) { detector.ends_in_calm(at_start.listened()) }

  // No move starts in a survey's last window, and no sample follows the one that completes it.
  claim before centering.turn_motors(at_start, _) { not at_start.is_filling_last_window() }
  claim before Station.tick(at_start, _) {
    (old station).has_surveyed_enough() or not at_start.has_surveyed_enough()
  }

  claim station.survey?.wanted == (old station).survey?.wanted

  // The motors are judged on what was really seen.
  claim before Centering.plan(_, forecasts, now, is_shaking) {
    centering.is_latest(forecasts, now, is_shaking)
  }

  // The team is told of every centering that fails, and of no other.
  claim verdict.told() == verdict.found()
  claim result == not verdict.has_failure()
  claim before Centering.cut_short(_, failed_before) { verdict.were_named(failed_before) }

  // Every centering that begins gets exactly one ending, before the next one begins.
  claim unended() == 0
  claim before Journal.note(_, event) {
    (if event is :recentering(_) { unended() == 0 })
      and (if event is :centered(_) | :cut_short { unended() == 1 })
  }

  // Only drift or a waiting time begins a centering, so no time begins one early or begins two.
  // Without one, no motor runs and nothing is said to be postponed.
  claim before Journal.note(now, event) {
    if event is :recentering(_) or (event is :postponed and unended() == 0) {
      is_end_of_check(now)
        and (is_drift_due(now) or is_time_waiting(center_at, (old station).now, now))
    }
  }

  claim before verdict.report(now, _) { is_end_of_check(now) or Centering.cut_short called }
  claim before centering.turn_motors(_, _) { unended() == 1 }

  // It goes on to another check with a time waiting only if that's being served or is held back.
  claim before settling.forecast(at_start) {
    not is_time_waiting(center_at, (old station).now, at_start.now)
      or unended() == 1
      or at_start.is_shaking()
      or at_start.is_filling_last_window()
  }

  // It records for just as long as it's asked, unless samples are being lost, it's told to stop or
  // its survey has enough.
  claim (last Recorder.flush returned answer and answer is not :done)
    or station.now == (old station).now + samples
    or (station.has_surveyed_enough() and station.now < (old station).now + samples)

  // Every sample of the recording is in service, if the station was.
  claim before Recorder.write(sample) { sample.marks.out_of_service != (old station).is_in_service }

  var end = station.now + samples, served_until = station.now
  var under_way: Centering? = none, is_postponed = false, rest_until = 0, failed = [false; 3]
  while end - station.now >= longest_round {
    invariant verdict.told() == verdict.found()
    invariant failed.has(true) == verdict.has_failure()
    invariant verdict.were_named(failed)
    invariant unended() == Int(under_way is not none)
    invariant (old station).has_surveyed_enough() or not station.has_surveyed_enough()
    invariant (old station).now <= served_until <= station.now
    invariant every verdict.report(ended, outcome) returned _ {
      ended <= served_until
        and (outcome is :centered(_) or ended + rest_after_failure <= rest_until)
    }

    invariant served_until == (old station).now
      or any verdict.report(ended, _) returned _ { ended == served_until }
    invariant not is_asked_for(center_at, served_until, station.now)
      or under_way is not none
      or station.is_shaking()
      or station.is_filling_last_window()

    _ = Journal.flush()
    if Recorder.flush() is not :done {
      end = station.now
      break
    }

    forecasts = settling.forecast(edit station) else break
    if not station.is_shaking() { is_postponed = false }
    is_due = (station.now >= rest_until and has_drifted(forecasts))
      or is_asked_for(center_at, served_until, station.now)
    if under_way is none and not is_due { continue }

    if station.is_shaking() {
      if not is_postponed { Journal.note(station.now, :postponed) }
      is_postponed = true
      if edit under_way is some(paused) { paused.postpone() }
      continue
    }

    // A move would spoil a survey that's nearly finished.
    is_held_back = station.is_filling_last_window()
    if under_way is none {
      if is_held_back { continue }
      Journal.note(station.now, :recentering(triples.map(forecasts, f => f.current)))
    }

    var current = under_way else Centering.new()
    match current.plan(forecasts, station.now, is_shaking: false) {
      // The plan is dropped, so that no motor is judged on a move that it didn't make.
      :turn(_) if is_held_back => {}
      :turn(steps) => {
        centering.turn_motors(edit station, steps)
        under_way = take current
      }
      :finish(outcome) => {
        under_way = none
        served_until = station.now
        verdict.report(station.now, outcome)
        if outcome is :failed(masses, _) {
          failed = triples.map([0, 1, 2], i => failed[i] or masses[i])
          rest_until = station.now + rest_after_failure
        }
      }
    }
  }

  while station.now < end and not station.has_surveyed_enough() {
    invariant station.now <= end

    _ = station.listen()
  }

  unfinished = under_way else return not failed.has(true)
  outcome = unfinished.cut_short(failed_before: failed)
  verdict.report(station.now, outcome)
  not failed.has(true) and not outcome.named().has(true)
}
