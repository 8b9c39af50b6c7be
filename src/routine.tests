import random
import ./channels { Channels }
import ./fakes { Diary, Tape, trains, typical, unlocked }
import ./instrument { Axis, Drive, Frame, Masses, axes_of }
import ./simulator/ground { Shake }
import ./simulator/mass { Build, Fault }
import ./simulator/site { Conditions, Site }
import ./station { Marks, Sample }
import ./survey { Survey, WindowCount }

with Recorder = Tape {}, Journal = Diary {}

// Keeps the number of each sample at which the adjustment motors start.
type Watched { site: Site, now: Size = 0, was_turning: Bool = false, starts: List<Size> = [] }

Watched is Instrument {
  fn exchange(edit self, drive: Drive) -> Frame {
    if drive is :motors(_) and not @was_turning { @starts.push(@now) }
    @was_turning = drive is :motors(_)
    @now += 1
    @site.advance(drive)
  }
}

// At a site that's 20° warmer, U drifts past 2 V a little before the ninth minute.
fn drifting(shakes: List<Shake> = [], faults: List<(Axis, Fault)> = []) -> Watched {
  builds = [Build { ..typical, millivolts_per_degree: 500.0 }, typical, typical]
  conditions = Conditions { warming_degrees: 20.0, shakes, faults }
  Watched { site: Site.with_builds(conditions, builds) }
}

fn record_for(length: Duration, center_at: [Duration] = []) -> Bool {
  var station = unlocked()
  record(edit station, instrument.samples_in(length), center_at)
}

test "a mass that drifts is centered again" with Instrument = drifting() {
  expect record_for(12m)
  [:recentering(before), :centered(after)] = Journal.events()[..] else panic("other events")
  expect 2000 < before[0] < 2050 and after[0].abs() <= 200
  expect 48_000 < Instrument.starts[0] < 58_000
}

test "any mass is centered again, whichever way it drifts" {
  var builds = [typical; 3]
  i = each(0..3)
  builds[i].millivolts_per_degree = 500.0
  with Instrument = Site.with_builds(Conditions { warming_degrees: each(-20.0, 20.0) }, builds) {
    expect record_for(12m)
  }

  [:recentering(before), :centered(after)] = Journal.events()[..] else panic("other events")
  expect 2000 < before[i].abs() < 2050 and after[i].abs() <= 200
}

test "centering is postponed until the shaking is over"
    with Instrument = drifting([Shake { start: 7m, length: 4m, strength: 30.0 }]) {
  expect record_for(13m)
  expect Journal.events()[..] is [:postponed, :recentering(_), :centered(_)]
  expect 67_000 < Instrument.starts[0] < 68_500
}

test "whatever shook earlier, a wait for calm is noted once" (start: u8, length: u8) {
  set_time_limit(120s)
  earlier = Shake {
    start: 30s + 1s * Int(start),
    length: 1s * Int(length % 60),
    strength: each(30.0, 3000.0, 1e5),
  }

  with Instrument = drifting([earlier, Shake { start: 7m, length: 4m, strength: 30.0 }]) {
    expect record_for(10m)
  }

  expect Journal.entries.count(entry => entry.0 > 42_000 and entry.1 is :postponed) == 1
}

test "a centering that's under way pauses for shaking" {
  first_start = with Instrument = drifting() {
    _ = record_for(12m)
    Instrument.starts[0]
  }

  Journal.entries.clear()
  with Instrument =
      drifting([Shake { start: 10ms * (first_start + 100), length: 1m, strength: 30.0 }]) {
    expect record_for(13m)
    expect Journal.events()[..] is [:recentering(_), :postponed, :centered(_)]
    expect Instrument.starts[0] == first_start and Instrument.starts[1] > first_start + 7100
  }
}

// This asks the ground and not the detector, which is given a second to notice.
test "no move starts while the ground is shaking" (spells: [(u8, u8); 4]) {
  set_time_limit(120s)
  shakes = spells.map(((start, length)) => Shake {
    start: 8m + 1s * Int(start),
    length: 1s * Int(length % 40),
    strength: 10.0,
  })

  with Instrument = drifting(shakes) {
    expect record_for(15m)
    expect not Instrument.starts.is_empty()
    for start in Instrument.starts {
      expect not Recorder.samples[start].marks.shaking
      time = 10ms * start
      expect not shakes.any(shake => shake.start + 1s <= time < shake.start + shake.length)
    }
  }
}

test "the recording ends on time, even while it's centering or waiting to" {
  length = each(8m, 9m, 550s, 560s, 570s, 10m)
  shakes: List<Shake> = if each(false, true) {
    [Shake { start: 7m, length: 1h, strength: 99.0 }]
  } else {
    []
  }

  with Instrument = drifting(shakes) { expect record_for(length) }
  expect Recorder.samples.size == 301 + instrument.samples_in(length)
}

test "a jammed motor is reported, and left for half an hour while the recording goes on"
    with Instrument = drifting(faults: [(:u, :jammed_motor)]) {
  expect not record_for(48m)
  expect Journal.events()[..]
    is [:recentering(_), :not_centered(:u), :recentering(_), :not_centered(:u)]
  expect 180_000 <= Journal.entries[2].0 - Journal.entries[1].0 < 181_000
}

test "a centering that's cut short names each jammed mass once, in order" {
  builds = [Build { ..typical, offset_millivolts: 3000.0 }; 3]
  faults: List<(Axis, Fault)> = [(:w, :jammed_motor), (:u, :jammed_motor)]
  with Instrument = Site.with_builds(Conditions { faults }, builds) { expect not record_for(90s) }
  expect Journal.events().last_items(3) == [:cut_short, :not_centered(:u), :not_centered(:w)]
}

// U begins at `volts`, as it would after a long wait for calm. Its stop is at 10.
fn beyond_its_stop(volts: Int, millivolts_per_step: Int, faults: List<(Axis, Fault)> = []) -> Site {
  build = Build {
    ..typical,
    offset_millivolts: F64(volts) * 1000.0,
    millivolts_per_step: F64(millivolts_per_step),
  }

  Site.with_builds(Conditions { faults }, [build, typical, typical])
}

test "a sound mass that's still on its stop after two moves isn't named when the recording ends"
    with Instrument = beyond_its_stop(42, 11) {
  expect record_for(85s)
  expect Journal.events().filter(event => event is not :postponed)[..]
    is [:recentering(_), :cut_short]
}

// Each round from a stop takes 23 s.
test "a jammed mass on its stop is named when the recording ends, after six moves" {
  (length, is_named) = each((150s, false), (175s, true))
  with Instrument = beyond_its_stop(20, 10, [(:u, :jammed_motor)]) {
    expect record_for(length) == not is_named
  }

  expect Journal.events().has(:cut_short) and Journal.events().has(:not_centered(:u)) == is_named
}

test "a mass on its stop that has failed before is named again after two moves" {
  (length, times) = each((2170s, 1), (2195s, 2))
  with Instrument = beyond_its_stop(20, 10, [(:u, :jammed_motor)]) { expect not record_for(length) }
  expect Journal.events().has(:cut_short)
  expect Journal.not_centered().size == times
}

// The screw has 4,000 steps each way, so any of these centers is within its reach.
test "a mass that would be centered in time isn't named, whenever the recording ends" (seed: Int) {
  set_time_limit(120s)
  var rng = random.new(seed)
  per_step = rng.between(7, 13)
  volts = per_step * rng.between(1000, 3950) / 1000 * each(-1, 1)
  with Instrument = beyond_its_stop(volts, per_step) { expect record_for(5m) }
  expect Journal.events().last() is some(:centered(_))

  for seconds in 24..200 by 8 {
    with Instrument = beyond_its_stop(volts, per_step) { expect record_for(1s * seconds) }
  }
}

// The recording ends in or around the first centering, on time or because a write fails.
test "whenever the recording ends, a centering has one ending, and no sound mass is named" (
  seed: Int,
  jammed: Masses,
) {
  set_time_limit(120s)
  var rng = random.new(seed)
  end = 1s * rng.between(530, if jammed[0] { 750 } else { 590 })
  shakes: List<Shake> = if each(false, true) {
    [Shake { start: 1s * rng.between(500, 600), length: 1m, strength: 30.0 }]
  } else {
    []
  }

  faults = axes_of(jammed).map(axis => (axis, Fault.jammed_motor))
  does_write_fail = each(false, true)
  if does_write_fail { Recorder.room = instrument.samples_in(end) }
  is_sound = with Instrument = drifting(shakes, faults) {
    record_for(if does_write_fail { 1h } else { end })
  }

  // Only U drifts, so the other motors are never tried.
  match Journal.events().filter(event => event is not :postponed)[..] {
    [] | [:recentering(_), :centered(_) | :cut_short] => expect is_sound
    [:recentering(_), :not_centered(:u)] | [:recentering(_), :cut_short, :not_centered(:u)] =>
      expect jammed[0] and not is_sound
    else => panic("the journal has other events")
  }

  // By then, U's motor has had its two moves.
  if jammed[0] and shakes.is_empty() and end > 10m { expect not is_sound }
}

// Records for a survey that already has `head_start` unmarked samples, once `rest` has passed since
// unlocking. Returns whether it's complete, with no centering failed.
fn survey_for(
  wanted: WindowCount,
  head_start: Size,
  rest: Size = 0,
  center_at: [Duration] = [],
) -> Bool {
  var begun = Survey.new(wanted)
  for number in 0..head_start {
    channels = Channels { vertical: number % 3, north: number % 5, east: number % 7 }
    begun.add(Sample { number, channels, marks: Marks {} })
  }

  var station = unlocked()
  station.hold(:idle, rest)
  station.enter_service(begun)
  record(edit station, instrument.samples_in(30m), center_at) and station.has_surveyed_enough()
}

test "a move is held back from the first sample of a survey's last window, and no sooner" {
  due = with Instrument = drifting() {
    _ = survey_for(30, head_start: 0, rest: 11_000)
    Instrument.starts[0]
  }

  // When the move is due, the 30th window has this many samples.
  filled = each(-1, 0, 1, 2047, 2048)
  Journal.entries.clear()
  with Instrument = drifting() {
    expect survey_for(30, head_start: 29 * 2048 + filled - (due - 11_301), rest: 11_000)
    if filled > 0 {
      expect Instrument.starts.is_empty() and Journal.events().is_empty()
      expect Instrument.now == due + 2048 - filled
    } else {
      expect Instrument.starts[0] == due
    }
  }
}

// U begins 3 V out, so it's first moved at 12 s, while the unlocking still marks the samples.
fn off_center(shakes: List<Shake>) -> Watched {
  builds = [Build { ..typical, offset_millivolts: 3000.0 }, typical, typical]
  Watched { site: Site.with_builds(Conditions { shakes }, builds) }
}

test "a paused centering makes no move in the last window, and its motor isn't blamed for that" {
  // The jolts spoil the window five times, each after a round or two in calm.
  var shakes = [Shake { start: 13s, length: 3m, strength: 30.0 }] + trains(222s, 1s, 30.0, 5, 30s)
  with Instrument = off_center(shakes) {
    expect survey_for(10, head_start: 9 * 2048)
    expect Instrument.starts.size == 1 and Instrument.now > 36_000
  }

  expect Journal.events().filter(event => event is not :postponed)[..]
    is [:recentering(_), :cut_short]
}

test "a paused centering that needs no further move is centered in the last window" {
  starts = with Instrument = off_center([]) {
    expect record_for(2m)
    Instrument.starts
  }

  Journal.entries.clear()
  shake = Shake { start: 10ms * starts[starts.size - 1] + 1s, length: 3m, strength: 30.0 }
  with Instrument = off_center([shake]) {
    expect survey_for(10, head_start: 9 * 2048)
    expect Instrument.starts == starts
  }

  expect Journal.events()[..] is [:recentering(_), :postponed, :centered(_)]
}

// The jolt throws the masses against their stops, and the mark for that outlasts the shaking.
test "once the last window is spoiled, centering goes on as usual"
    with Instrument = off_center([Shake { start: 130s, length: 1s, strength: 1e5 }]) {
  expect survey_for(10, head_start: 9 * 2048, rest: 11_000)
  expect Journal.events()[..] is [:postponed, :recentering(_), :centered(_)]
  expect Recorder.samples[Instrument.starts[0] - 1].marks == Marks { clipped: true }
}

// The masses are centered, and stay so. The recording begins at 3.01 s, so its checks end at
// 12.01 s, 21.01 s and so on.
fn steady(shakes: List<Shake> = []) -> Watched {
  Watched { site: Site.with_builds(Conditions { shakes }, [typical; 3]) }
}

// The number of the sample that followed each "routine centering" line.
fn beginnings() -> List<Size> {
  Journal.entries.filter(entry => entry.1 is :recentering(_)).map(entry => entry.0)
}

test "a time is served by the first check that ends at or after it, outside the last 24 s"
    with Instrument = steady() {
  (center_at, expected): (List<Duration>, List<Size>) = each(
    ([0s, 3010ms], []),
    ([3010ms + 1us], [1201]),
    ([12_010ms], [1201]),
    ([12_010ms + 1us], [2101]),
    ([40s, 13s, 21s, 13s], [2101, 4801]),
    // The last round begins at 39.01 s.
    ([48_010ms], [4801]),
    ([48_010ms + 1us, 1h, Duration.from_ms(Int.max_value())], []),
  )
  expect record_for(60s, center_at)
  expect beginnings() == expected and Journal.entries.size == 2 * expected.size
}

test "masses that are centered already get both lines at once, and the rows don't change" {
  var plain = Tape {}
  with Instrument = steady(), Recorder = edit plain { expect record_for(4m) }
  with Instrument = steady() { expect record_for(4m, [3m]) }
  expect Journal.entries[..] is [(18_301, :recentering(_)), (18_301, :centered(_))]
  expect Recorder.samples == plain.samples
}

test "a centering serves every time up to its end, whether it succeeds or fails" {
  faults: List<(Axis, Fault)> = if each(false, true) { [(:u, :jammed_motor)] } else { [] }
  with Instrument = drifting(faults: faults) { _ = record_for(15m) }
  [(began, _), (ended, _)] = Journal.entries[..] else panic("other events")
  Journal.entries.clear()

  late = each(0s, 1us)
  center_at = [10ms * began + 1s, 10ms * ended + late]
  with Instrument = drifting(faults: faults) { _ = record_for(15m, center_at) }
  expect beginnings()[0] == began
  if late == 0s { expect beginnings().size == 1 } else { expect beginnings()[1..] == [ended + 900] }
}

test "a time waits for calm, and one centering serves all that came meanwhile"
    with Instrument = drifting([Shake { start: 2m, length: 2m, strength: 30.0 }]) {
  expect record_for(6m, [150s, 200s])
  expect Journal.events()[..] is [:postponed, :recentering(_), :centered(_)]
  expect 25_000 < Instrument.starts[0] < 26_500
}

test "a time that's postponed until the recording ends is no fault"
    with Instrument = steady([Shake { start: 2m, length: 1h, strength: 30.0 }]) {
  expect record_for(4m, [150s])
  expect Journal.events() == [:postponed]
}

test "a time starts a centering in the half hour after a failure, and that can begin it again"
    with Instrument = drifting(faults: [(:u, :jammed_motor)]) {
  expect not record_for(56m, [20m])
  expect Journal.events().count(event => event is :not_centered(:u)) == 3
  [_, asked, for_drift] = beginnings()[..] else panic("other events")
  expect 120_000 <= asked < 120_900
  expect 180_000 <= for_drift - Journal.entries[3].0 < 181_000
}

test "drift still starts a centering after the team's" with Instrument = drifting() {
  expect record_for(15m, [2m])
  [:recentering(asked), :centered(_), :recentering(later), :centered(_)] =
    Journal.events()[..] else panic("other events")
  expect asked[0] < 1000 and 2000 < later[0] < 2050
}

// The first check ends at 122.01 s, and the last window would be complete at 133.49 s.
test "a survey's last window holds a time back, unless it's spoiled" {
  with Instrument = steady() {
    expect survey_for(10, head_start: 9 * 2048, rest: 11_000, center_at: [2m])
  }

  expect Journal.events().is_empty()
  with Instrument = steady([Shake { start: 125s, length: 1s, strength: 1e5 }]) {
    expect survey_for(10, head_start: 9 * 2048, rest: 11_000, center_at: [2m])
  }

  expect Journal.events()[..] is [:postponed, :recentering(_), :centered(_)]
}
