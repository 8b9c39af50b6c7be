// Centers the three masses side by side, so that it takes no longer than centering one.
import ./instrument { Instrument, Masses, Step }
import ./motor_check { MotorCheck }
import ./search { Search, Steps }
import ./settling { Forecast }
import ./station { Station }
import ./triples
import ./verdict { Outcome }

// A forecast from further away than this is checked by another.
const arrived_millivolts = 500

// A sound motor needs about four. This many can run a screw from end to end.
const most_rounds = 14

// The steps are for each motor, with up positive.
pub type Plan = turn([Steps; 3]) | finish(Outcome)

// One centering, which goes in rounds of a forecast and a move.
pub type Centering {
  searches: [Search; 3],
  checks: [MotorCheck; 3],
  rounds: Int = 0,          // in calm
  is_shaken: Bool = false,  // The ground has shaken since `rounds` began to count.
}

pub fn Centering.new() -> Centering {
  claim result.rounds == 0 and not result.is_shaken
  claim every i in 0..3 { result.checks[i].ignored_moves == 0 }

  Centering { searches: [Search.new(); 3], checks: [MotorCheck.new(); 3] }
}

// Call this when a round is put off for shaking, since the masses drift meanwhile.
pub fn Centering.postpone(edit self) { @is_shaken = true }

// The mass will settle within 200 mV, is within 500 mV already, and hasn't touched a stop.
spec fn is_centered(forecast: Forecast) -> Bool {
  -200 <= forecast.settled <= 200 and -500 <= forecast.current <= 500 and not forecast.touched_stop
}

pub spec fn all_centered(forecasts: [Forecast; 3]) -> Bool {
  every i in 0..3 { is_centered(forecasts[i]) }
}

spec fn any_has_failed(checks: [MotorCheck; 3]) -> Bool {
  any i in 0..3 { checks[i].ignored_moves >= 3 }
}

fn Centering.give_up_on(self, masses: Masses) -> Outcome {
  :failed(masses, triples.map([0, 1, 2], i => @checks[i].is_in_doubt() and not masses[i]))
}

// A round in which the ground shook isn't held against the motors.
pub fn Centering.plan(edit self, forecasts: [Forecast; 3], now: Size, is_shaking: Bool) -> Plan {
  // It succeeds if, and only if, all three masses are centered, and says where they'll settle.
  claim (result is :finish(:centered(_))) == all_centered(forecasts)
  claim if result is :finish(:centered(positions)) {
    every i in 0..3 { positions[i] == forecasts[i].settled }
  }

  // A failure always names a mass. If any motor has failed, it names just those that have, and
  // otherwise just the masses that are off center. Any other ignored move puts its motor in doubt.
  claim result is not :finish(:cut_short(_))
  claim if result is :finish(:failed(named, in_doubt)) {
    named.has(true) and every i in 0..3 {
      ignored = @checks[i].ignored_moves
      named[i]
          == (if any_has_failed(@checks) { ignored >= 3 } else { not is_centered(forecasts[i]) })
        and in_doubt[i] == (ignored > 0 and not named[i])
    }
  }

  // Shaking may be why a mass is off center, so after that it fails only if a motor has.
  claim if result is :finish(:failed(_, _)) and (old @is_shaken or is_shaking) {
    any_has_failed(@checks)
  }

  // The team waits no more than 14 calm rounds for the verdict. The count starts again only if the
  // ground has shaken and no motor has failed.
  claim if result is :turn(_) {
    (counted, was_shaken) = (old @rounds + Int(not is_shaking), old @is_shaken or is_shaking)
    if counted < 14 {
      @rounds == counted and @is_shaken == was_shaken
    } else {
      was_shaken and not any_has_failed(@checks) and @rounds == 0 and not @is_shaken
    }
  }

  // A move counts as ignored only if the mass ignored its own motor, as seen in calm.
  claim every i in 0..3 {
    (@checks[i].ignored_moves > old @checks[i].ignored_moves)
      == (not is_shaking and (old @checks[i]).is_ignored(forecasts[i], now))
  }

  // The steps that it's judged on are those that its own motor was asked for, since the last calm.
  claim if result is :turn(asked) {
    every i in 0..3 {
      @checks[i].steps == asked[i] + if is_shaking { old @checks[i].steps } else { 0 }
    }
  }

  var steps: [Steps; 3] = [0; 3], off_center = [false; 3]
  for i, forecast in forecasts {
    steps[i] = @searches[i].next_steps(forecast.settled)
    off_center[i] =
      steps[i] != 0 or forecast.touched_stop or forecast.current.abs() > arrived_millivolts
    if not is_shaking { @checks[i].observe(forecast, now) }
    @checks[i].add_move(steps[i])
  }

  if not off_center.has(true) {
    return :finish(:centered(triples.map(forecasts, forecast => forecast.settled)))
  }

  if is_shaking { @is_shaken = true } else { @rounds += 1 }
  if @rounds < most_rounds { return :turn(steps) }

  failed = triples.map(@checks, check => check.has_failed())
  if failed.has(true) { return :finish(@give_up_on(failed)) }

  // No motor has failed, so something may have kept undoing their moves. In calm, that's drift.
  if not @is_shaken { return :finish(@give_up_on(off_center)) }
  @rounds = 0
  @is_shaken = false
  :turn(steps)
}

// Ends a centering that can't go on. `failed_before` has the masses that earlier ones named.
pub fn Centering.cut_short(self, failed_before: Masses) -> Outcome {
  // It takes two ignored moves. Being off center counts for nothing, since a sound mass is too
  // until it's centered. Up to five from a stop are let off, unless the mass has failed before.
  claim result is :cut_short(named) and every i in 0..3 {
    (ignored, on_stop) = (@checks[i].ignored_moves, @checks[i].ignored_on_stop)
    named[i] == (ignored >= 2 and (ignored - on_stop >= 2 or ignored > 5 or failed_before[i]))
  }

  :cut_short(triples.map([0, 1, 2], i => @checks[i].has_failed_when_cut_short(failed_before[i])))
}

fn step_after(done: Int, steps: Steps) -> Step {
  if done >= steps.abs() { :stay } else if steps > 0 { :up } else { :down }
}

// Starts the three motors together, and turns each by its steps.
pub fn turn_motors(edit station: Station, steps: [Steps; 3]) {
  // It's one move, with no pause after which a second could start.
  claim before Instrument.exchange(drive) { drive is :motors(_) }
  claim (old station).now <= station.now <= (old station).now + 1500

  // Its samples are marked, so they bring a survey no nearer to its end.
  claim station.survey?.wanted == (old station).survey?.wanted
  claim station.has_surveyed_enough() == (old station).has_surveyed_enough()
  claim before Station.tick(at_start, _) {
    at_start.has_surveyed_enough() == (old station).has_surveyed_enough()
  }

  for done in 0..max(steps[0].abs(), max(steps[1].abs(), steps[2].abs())) {
    _ = station.tick(:motors(triples.map(steps, count => step_after(done, count))))
  }
}

// These are what the latest forecast found, when it ended, and what the detector said then.
pub spec fn is_latest(forecasts: [Forecast; 3], now: Size, is_shaking: Bool) -> Bool {
  last settling.forecast(watched) returned some(found)
    and forecasts == found
    and now == watched.now
    and is_shaking == watched.is_shaking()
}

// The first centering at a site, which doesn't wait for calm, since the team is waiting for it.
// Returns none if the ground is still shaking too much at `deadline`.
pub fn center_at_once(edit station: Station, deadline: Size) -> Outcome? {
  claim (result is some(:centered(_)))
    == (last settling.forecast returned some(forecasts) and all_centered(forecasts))

  claim verdict.found() == if result is some(outcome) { verdict.mentions_in(outcome) } else { [] }
  claim result is none | some(:centered(_)) or verdict.has_failure()

  claim before Centering.plan(_, forecasts, now, is_shaking) {
    is_latest(forecasts, now, is_shaking)
  }

  claim if result is none { station.is_shaking() and station.now >= deadline }

  // Out of service there's no survey to cut a forecast off, so it doesn't panic.
  claim (old station).is_in_service or every settling.forecast returned found { found is not none }

  // No move follows the forecast that found them centered.
  claim if result is not none { station.listened().size >= 900 }

  var centering = Centering.new()
  loop {
    forecasts = settling.forecast(edit station) else panic("there's no survey during the setup")
    match centering.plan(forecasts, station.now, station.is_shaking()) {
      :finish(outcome) => return outcome
      :turn(_) if station.is_shaking() and station.now >= deadline => return none
      :turn(steps) => turn_motors(edit station, steps)
    }
  }
}
