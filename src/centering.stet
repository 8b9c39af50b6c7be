// Centers the three masses side by side, so that it takes no longer than centering one.
import ./instrument { Axis, Instrument, Masses, Millivolts, Step, axes_of, in_order }
import ./journal { Journal }
import ./motor_check { MotorCheck }
import ./search { Search, Steps }
import ./settling { Forecast }
import ./station { Station }
import ./triples

// A forecast from further away than this is checked by another.
const arrived_millivolts = 500

// A sound motor needs about four. This many can run a screw from end to end.
const most_rounds = 14

// How a centering ended. The `named` masses are those that it gave up on.
pub type Outcome =
  | centered([Millivolts; 3])
  | failed(named: Masses, in_doubt: Masses)
  | cut_short(named: Masses)  // The recording ended first. It may name none.

pub fn Outcome.named(self) -> Masses {
  match self {
    :centered(_) => [false; 3]
    :failed(masses, _) | :cut_short(masses) => masses
  }
}

// The steps are for each motor, with up positive.
pub type Plan = turn([Steps; 3]) | finish(Outcome)

// One centering, which goes in rounds of a forecast and a move.
pub type Centering {
  searches: [Search; 3],
  checks: [MotorCheck; 3],
  rounds: Int = 0,          // in calm
  is_shaken: Bool = false,  // The ground has shaken since `rounds` began to count.
}

pub fn Centering.new() -> Centering {
  claim result.rounds == 0 and not result.is_shaken
  claim every i in 0..3 { result.checks[i].ignored_moves == 0 }

  Centering { searches: [Search.new(); 3], checks: [MotorCheck.new(); 3] }
}

// Call this when a round is put off for shaking, since the masses drift meanwhile.
pub fn Centering.postpone(edit self) { @is_shaken = true }

// The mass will settle within 200 mV, is within 500 mV already, and hasn't touched a stop.
spec fn is_centered(forecast: Forecast) -> Bool {
  -200 <= forecast.settled <= 200 and -500 <= forecast.current <= 500 and not forecast.touched_stop
}

pub spec fn all_centered(forecasts: [Forecast; 3]) -> Bool {
  every i in 0..3 { is_centered(forecasts[i]) }
}

spec fn any_has_failed(checks: [MotorCheck; 3]) -> Bool {
  any i in 0..3 { checks[i].ignored_moves >= 3 }
}

fn Centering.give_up_on(self, masses: Masses) -> Outcome {
  :failed(masses, triples.map([0, 1, 2], i => @checks[i].is_in_doubt() and not masses[i]))
}

// A round in which the ground shook isn't held against the motors.
pub fn Centering.plan(edit self, forecasts: [Forecast; 3], now: Size, is_shaking: Bool) -> Plan {
  // It succeeds if, and only if, all three masses are centered, and says where they'll settle.
  claim (result is :finish(:centered(_))) == all_centered(forecasts)
  claim if result is :finish(:centered(positions)) {
    every i in 0..3 { positions[i] == forecasts[i].settled }
  }

  // A failure always names a mass, and the team waits no more than 14 calm rounds for the verdict.
  // The count starts again only if the ground has shaken and no motor has failed.
  claim if result is :finish(:failed(masses, _)) { masses.has(true) }
  claim if result is :turn(_) {
    (counted, was_shaken) = (old @rounds + Int(not is_shaking), old @is_shaken or is_shaking)
    if counted < 14 {
      @rounds == counted and @is_shaken == was_shaken
    } else {
      was_shaken and not any_has_failed(@checks) and @rounds == 0 and not @is_shaken
    }
  }

  // A sound motor can seem to ignore a move or two. So where shaking or another motor may be the
  // cause, it takes three ignored moves to name a mass. One that's centered always takes three.
  claim if result is :finish(:failed(masses, _)) {
    has_other_cause = old @is_shaken or is_shaking or any_has_failed(@checks)
    every i in 0..3 {
      if masses[i] and (has_other_cause or is_centered(forecasts[i])) {
        @checks[i].ignored_moves >= 3
      }
    }
  }

  // A move counts as ignored only if the mass ignored its own motor, as seen in calm.
  claim every i in 0..3 {
    (@checks[i].ignored_moves > old @checks[i].ignored_moves)
      == (not is_shaking and (old @checks[i]).is_ignored(forecasts[i], now))
  }

  // The steps that it's judged on are those that its own motor was asked for, since the last calm.
  claim if result is :turn(asked) {
    every i in 0..3 {
      @checks[i].steps == asked[i] + if is_shaking { old @checks[i].steps } else { 0 }
    }
  }

  // If any motor has failed, it names just those that have. Otherwise it names just the masses
  // that are off center.
  claim if result is :finish(:failed(masses, _)) {
    every i in 0..3 {
      masses[i]
        == if any_has_failed(@checks) {
          @checks[i].ignored_moves >= 3
        } else {
          not is_centered(forecasts[i])
        }
    }
  }

  // No ignored move goes unmentioned, and nothing else puts a motor in doubt.
  claim if result is :finish(:failed(masses, in_doubt)) {
    every i in 0..3 {
      in_doubt[i] == (@checks[i].ignored_moves > 0 and not masses[i])
    }
  }

  var steps: [Steps; 3] = [0; 3], off_center = [false; 3]
  for i, forecast in forecasts {
    steps[i] = @searches[i].next_steps(forecast.settled)
    off_center[i] =
      steps[i] != 0 or forecast.touched_stop or forecast.current.abs() > arrived_millivolts
    if not is_shaking { @checks[i].observe(forecast, now) }
    @checks[i].add_move(steps[i])
  }

  if not off_center.has(true) {
    return :finish(:centered(triples.map(forecasts, forecast => forecast.settled)))
  }

  if is_shaking { @is_shaken = true } else { @rounds += 1 }
  if @rounds < most_rounds { return :turn(steps) }

  failed = triples.map(@checks, check => check.has_failed())
  if failed.has(true) { return :finish(@give_up_on(failed)) }

  // No motor has failed, so something may have kept undoing their moves. In calm, that's drift.
  if not @is_shaken { return :finish(@give_up_on(off_center)) }
  @rounds = 0
  @is_shaken = false
  :turn(steps)
}

// The verdict on a centering that can't go on. Returns the masses that it gives up on, if any.
// `failed_before` has those that an earlier centering gave up on.
pub fn Centering.cut_short(self, failed_before: Masses) -> Masses {
  // It takes two ignored moves. Being off center counts for nothing, since a sound mass is too
  // until it's centered. Up to five from a stop are let off, unless the mass has failed before.
  claim every i in 0..3 {
    (ignored, on_stop) = (@checks[i].ignored_moves, @checks[i].ignored_on_stop)
    result[i] == (ignored >= 2 and (ignored - on_stop >= 2 or ignored > 5 or failed_before[i]))
  }

  triples.map([0, 1, 2], i => @checks[i].has_failed_when_cut_short(failed_before[i]))
}

fn step_after(done: Int, steps: Steps) -> Step {
  if done >= steps.abs() { :stay } else if steps > 0 { :up } else { :down }
}

// Starts the three motors together, and turns each by its steps.
pub fn turn_motors(edit station: Station, steps: [Steps; 3]) {
  // It's one move, with no pause after which a second could start.
  claim before Instrument.exchange(drive) { drive is :motors(_) }
  claim (old station).now <= station.now <= (old station).now + 1500

  // Its samples are marked, so they bring a survey no nearer to its end.
  claim station.survey?.wanted == (old station).survey?.wanted
  claim station.has_surveyed_enough() == (old station).has_surveyed_enough()
  claim before Station.tick(at_start, _) {
    at_start.has_surveyed_enough() == (old station).has_surveyed_enough()
  }

  for done in 0..max(steps[0].abs(), max(steps[1].abs(), steps[2].abs())) {
    _ = station.tick(:motors(triples.map(steps, count => step_after(done, count))))
  }
}

// These are what the latest forecast found, when it ended, and what the detector said then.
pub spec fn is_latest(forecasts: [Forecast; 3], now: Size, is_shaking: Bool) -> Bool {
  last settling.forecast(watched) returned some(found)
    and forecasts == found
    and now == watched.now
    and is_shaking == watched.is_shaking()
}

// The first centering at a site, which doesn't wait for calm, since the team is waiting for it.
// Returns none if the ground is still shaking too much at `deadline`.
pub fn center_at_once(edit station: Station, deadline: Size) -> Outcome? {
  claim (result is some(:centered(_)))
    == (last settling.forecast returned some(forecasts) and all_centered(forecasts))

  claim given_up_on() == if result is some(:failed(masses, _)) { in_order(masses) } else { [] }
  claim left_in_doubt()
    == if result is some(:failed(_, in_doubt)) { in_order(in_doubt) } else { [] }
  claim if result is some(:failed(_, _)) { given_up_on().size > 0 }

  claim before Centering.plan(_, forecasts, now, is_shaking) {
    is_latest(forecasts, now, is_shaking)
  }

  claim if result is none { station.is_shaking() and station.now >= deadline }

  // Out of service there's no survey to cut a forecast off, so it doesn't panic.
  claim (old station).is_in_service or every settling.forecast returned found { found is not none }

  // No move follows the forecast that found them centered.
  claim if result is not none { station.listened().size >= 900 }

  var centering = Centering.new()
  loop {
    forecasts = settling.forecast(edit station) else panic("there's no survey during the setup")
    match centering.plan(forecasts, station.now, station.is_shaking()) {
      :finish(outcome) => return outcome
      :turn(_) if station.is_shaking() and station.now >= deadline => return none
      :turn(steps) => turn_motors(edit station, steps)
    }
  }
}

// The masses that each failed centering so far has given up on, once each and in order. Only the
// last can have been cut short.
pub spec fn given_up_on() -> [Axis] {
  Centering.plan.calls.flat_map(call => if call.result is some(:finish(:failed(masses, _))) {
    in_order(masses)
  } else {
    []
  })
    + Centering.cut_short.calls.flat_map(call => if call.result is some(masses) {
      in_order(masses)
    } else {
      []
    })
}

// The masses that the journal has said couldn't be centered.
pub spec fn named() -> [Axis] {
  Journal.note.calls.flat_map(call => if call.args.event is :not_centered(axis) {
    [axis]
  } else {
    []
  })
}

// The masses whose motors each failed centering so far has left in doubt, once each and in order.
pub spec fn left_in_doubt() -> [Axis] {
  Centering.plan.calls.flat_map(call => if call.result is some(:finish(:failed(_, in_doubt))) {
    in_order(in_doubt)
  } else {
    []
  })
}

// The masses whose motors the journal has said are in doubt.
pub spec fn doubted() -> [Axis] {
  Journal.note.calls.flat_map(call => if call.args.event is :in_doubt(axis) { [axis] } else { [] })
}

// The journal has named these masses, and no others.
pub spec fn were_named(masses: Masses) -> Bool {
  masses[0] == named().has(:u) and masses[1] == named().has(:v) and masses[2] == named().has(:w)
}

pub fn report(now: Size, outcome: Outcome) {
  claim named() == in_order(outcome.named())
  claim were_named(outcome.named())
  claim doubted() == if outcome is :failed(_, in_doubt) { in_order(in_doubt) } else { [] }
  claim before Journal.note(_, event) {
    if event is :not_centered(_) { doubted() == [] }
  }

  claim Journal.note.calls.count(call => call.args.event is :recentering(_)) == 0
  claim Journal.note.calls.count(call => call.args.event is :centered(_) | :cut_short)
    == Int(outcome is not :failed(_, _))
  claim before Journal.note(_, event) {
    event is :not_centered(_) | :in_doubt(_)
      or (event is :centered(_) and outcome is :centered(_) and Journal.note never called)
      or (event is :cut_short and outcome is :cut_short(_) and Journal.note never called)
  }

  if outcome is :centered(positions) { Journal.note(now, :centered(positions)) }
  if outcome is :cut_short(_) { Journal.note(now, :cut_short) }
  for axis in axes_of(outcome.named()) {
    invariant doubted() == []

    Journal.note(now, :not_centered(axis))
  }

  :failed(masses, in_doubt) = outcome else return
  for done, axis in axes_of(in_doubt) {
    invariant named() == in_order(masses) and doubted() == in_order(in_doubt)[..done]

    Journal.note(now, :in_doubt(axis))
  }
}
