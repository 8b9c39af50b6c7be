// Records at a site, and centers the masses again when they've drifted or at the times that the
// team asked for, but only in calm.
import ./centering { Centering }
import ./detector
import ./instrument { Instrument, Masses, samples_per_second }
import ./journal { Journal }
import ./schedule { Schedule }
import ./settling { Forecast }
import ./station { Recorder, Station }
import ./triples
import ./verdict { Outcome }

// A round is a forecast and a move, which take at most 9 s and 15 s.
const longest_round = 24 * samples_per_second

// The routine centerings of one recording.
type Routine {
  schedule: Schedule,
  under_way: Centering? = none,
  is_postponed: Bool = false,  // The journal has said so, in this spell of shaking.
  named: Masses = [false; 3],  // those that any centering has given up on
}

// Acts on one check of the masses.
fn Routine.act_on(edit self, edit station: Station, forecasts: [Forecast; 3]) {
  is_wanted = @under_way is not none or @schedule.is_due(forecasts, station.now)
  if station.is_shaking() {
    if is_wanted { @postpone(station.now) }
    return
  }

  @is_postponed = false

  // A move would spoil a survey that's nearly finished.
  is_held_back = station.is_filling_last_window()
  if @under_way is none and is_wanted and not is_held_back { @begin(station.now, forecasts) }
  @run_round(edit station, forecasts, is_held_back)
}

fn Routine.postpone(edit self, now: Size) {
  if not @is_postponed { Journal.note(now, :postponed) }
  @is_postponed = true
  if edit @under_way is some(paused) { paused.postpone() }
}

fn Routine.begin(edit self, now: Size, forecasts: [Forecast; 3]) {
  Journal.note(now, :recentering(triples.map(forecasts, forecast => forecast.current)))
  @under_way = Centering.new()
}

// Takes any centering that's under way one round further. The ground has to be calm.
fn Routine.run_round(
  edit self,
  edit station: Station,
  forecasts: [Forecast; 3],
  is_held_back: Bool,
) {
  var planned = @under_way else return
  match planned.plan(forecasts, station.now, is_shaking: false) {
    // The plan is dropped, so that no motor is judged on a move that it didn't make.
    :turn(_) if is_held_back => {}
    :turn(steps) => {
      centering.turn_motors(edit station, steps)
      @under_way = take planned
    }
    :finish(outcome) => @end_centering(station.now, outcome)
  }
}

fn Routine.end_centering(edit self, now: Size, outcome: Outcome) {
  verdict.report(now, outcome)
  @under_way = none
  @schedule.add_ending(now, outcome)
  @named = triples.map([0, 1, 2], i => @named[i] or outcome.named()[i])
}

// Cuts short any centering that's under way. Returns whether no centering has named a mass.
fn Routine.end_recording(edit self, now: Size) -> Bool {
  if @under_way is some(unfinished) {
    @end_centering(now, unfinished.cut_short(failed_before: @named))
  }

  not @named.has(true)
}

// The journal has told what the centerings found, and this has kept up with it.
spec fn Routine.agrees_with_journal(self) -> Bool {
  verdict.told() == verdict.found()
    and verdict.were_named(@named)
    and @named.has(true) == verdict.has_failure()
    and unended() == Int(@under_way is not none)
}

// Any time that has come is being served, or is held back.
spec fn Routine.overlooks_no_time(self, station: Station) -> Bool {
  not @schedule.is_asked_for(station.now)
    or @under_way is not none
    or station.is_shaking()
    or station.is_filling_last_window()
}

// How many centerings the journal has begun, less those that were centered, failed or cut short.
spec fn unended() -> Int {
  Journal.note.calls.count(call => call.args.event is :recentering(_))
    - Journal.note.calls.count(call => call.args.event is :centered(_) | :cut_short)
    - Centering.plan.calls.count(call => call.result is some(:finish(:failed(_, _))))
}

spec fn is_end_of_check(now: Int) -> Bool {
  last settling.forecast(watched) returned _ and now == watched.now
}

// A time has come by `now` that's after the recording's `start`, and after the end of every
// centering so far. A sample is 10,000 µs.
spec fn is_time_waiting(center_at: [Duration], start: Int, now: Int) -> Bool {
  any time in center_at {
    start * 10_000 < time.micros() <= now * 10_000
      and every verdict.report(ended, _) returned _ { ended * 10_000 < time.micros() }
  }
}

// The latest check found a mass more than 2 V out, and no centering has failed for half an hour.
spec fn is_drift_due(now: Int) -> Bool {
  last settling.forecast returned some(found)
    and (any i in 0..3 { found[i].current.abs() > 2000 })
    and every verdict.report(ended, outcome) returned _ {
      outcome is :centered(_) or now >= ended + 30 * 60 * 100
    }
}

// Records for `samples`, or until the station's survey is complete, or the recorder fails or is
// canceled. The times in `center_at` count from arrival, and are in any order. Returns false if a
// centering failed.
pub fn record(edit station: Station, samples: Size, center_at: [Duration] = []) -> Bool {
  // No move starts while the detector is active, and nothing else drives the instrument.
  claim before centering.turn_motors(at_start, _) { not at_start.is_shaking() }
  claim never uses Instrument except [centering.turn_motors, Station.listen]

  // The detector is deaf during a move, so its word has to be fresh: each move follows 9 s of
  // listening, in which the ground wasn't violent.
  claim before centering.turn_motors(at_start, _) { detector.ends_in_calm(at_start.listened()) }

  // No move starts in a survey's last window, and no sample follows the one that completes it.
  claim before centering.turn_motors(at_start, _) { not at_start.is_filling_last_window() }
  claim before Station.tick(at_start, _) {
    (old station).has_surveyed_enough() or not at_start.has_surveyed_enough()
  }

  claim station.survey?.wanted == (old station).survey?.wanted

  // The motors are judged on what was really seen.
  claim before Centering.plan(_, forecasts, now, is_shaking) {
    centering.is_latest(forecasts, now, is_shaking)
  }

  // The team is told of every centering that fails, and of no other.
  claim verdict.told() == verdict.found()
  claim result == not verdict.has_failure()
  claim before Centering.cut_short(_, failed_before) { verdict.were_named(failed_before) }

  // Every centering that begins gets exactly one ending, before the next one begins.
  claim unended() == 0
  claim before Journal.note(_, event) {
    (if event is :recentering(_) { unended() == 0 })
      and (if event is :centered(_) | :cut_short { unended() == 1 })
  }

  // Only drift or a waiting time begins a centering, so no time begins one early or begins two.
  // Without one, no motor runs and nothing is said to be postponed.
  claim before Journal.note(now, event) {
    if event is :recentering(_) or (event is :postponed and unended() == 0) {
      is_end_of_check(now)
        and (is_drift_due(now) or is_time_waiting(center_at, (old station).now, now))
    }
  }

  claim before verdict.report(now, _) { is_end_of_check(now) or Centering.cut_short called }
  claim before centering.turn_motors(_, _) { unended() == 1 }

  // It goes on to another check with a time waiting only if that's being served or is held back.
  claim before settling.forecast(at_start) {
    not is_time_waiting(center_at, (old station).now, at_start.now)
      or unended() == 1
      or at_start.is_shaking()
      or at_start.is_filling_last_window()
  }

  // It records for just as long as it's asked, unless samples are being lost, it's told to stop or
  // its survey has enough.
  claim (last Recorder.flush returned answer and answer is not :done)
    or station.now == (old station).now + samples
    or (station.has_surveyed_enough() and station.now < (old station).now + samples)

  // Every sample of the recording is in service, if the station was.
  claim before Recorder.write(sample) { sample.marks.out_of_service != (old station).is_in_service }

  end = station.now + samples
  var routine = Routine { schedule: Schedule.new(center_at, start: station.now) }
  var is_stopped = false
  while end - station.now >= longest_round {
    invariant routine.agrees_with_journal()
    invariant routine.overlooks_no_time(station)
    invariant routine.schedule.center_at == center_at
    invariant routine.schedule.has_every_ending((old station).now, station.now)
    invariant station.now <= end and not is_stopped
    invariant (old station).has_surveyed_enough() or not station.has_surveyed_enough()

    _ = Journal.flush()
    is_stopped = Recorder.flush() is not :done
    if is_stopped { break }

    forecasts = settling.forecast(edit station) else break
    routine.act_on(edit station, forecasts)
  }

  // What's left is too short for a round. It's skipped after a failed write or a signal, since its
  // samples would only be lost, and would delay the locking.
  while not is_stopped and station.now < end and not station.has_surveyed_enough() {
    invariant station.now <= end

    _ = station.listen()
  }

  routine.end_recording(station.now)
}
