import random
import ./fakes { Diary, Tape, trains }
import ./instrument { Axis, Drive, Frame, Masses, Reading, all_masses, full_scale, stop_millivolts }
import ./channels
import ./journal { Event }
import ./model
import ./response { Verdict }
import ./simulator/ground { Shake }
import ./simulator/mass { Build, Fault }
import ./simulator/site { Conditions, Site }
import ./station { Marks }
import ./survey { Losses, Tally }
import ./triples

with Recorder = Tape {}, Journal = Diary {}

type Warming = Int where -40 <= it <= 40
type Spells = List<(u8, u8)> where it.size <= 2
type ResponseFault = Fault where it is :dead_coil | :weak_damping | :soft_spring

// A site at which some motors stop turning at sample `jams_at`. It keeps every reading.
type Jamming { site: Site, jammed: Masses, jams_at: Size, frames: List<Frame> = [] }

Jamming is Instrument {
  fn exchange(edit self, drive: Drive) -> Frame {
    frame = @site.advance(
      if drive is :motors(steps) and @frames.size >= @jams_at {
        :motors(triples.map([0, 1, 2], i => if @jammed[i] { :stay } else { steps[i] }))
      } else {
        drive
      }
    )

    @frames.push(frame)
    frame
  }
}

// Up to three spells of shaking, which start by 15 minutes after arrival.
fn draw_shakes(edit rng: random.Rng, from_seconds: Int) -> List<Shake> {
  List.filled_by(rng.below(4), _ => Shake {
    start: 1s * rng.between(from_seconds, 900),
    length: 1s * rng.between(1, 150),
    strength: F64(10).powi(rng.between(1, 5)),
  })
}

// Spells of shaking from `start` on, with calms between them that last for about one round.
fn draw_trains(start: Duration, edit rng: random.Rng) -> List<Shake> {
  length = 1s * rng.between(1, 70)
  period = length + 1s * rng.between(18, 45)
  strength = F64(10).powi(rng.between(1, 4))
  trains(start, length, strength, 30, period)
}

// Any visit, and its locking.

test "a visit records for as long as it's asked, and ends ready to carry"
    with Instrument = Site.new(Conditions {}) {
  samples = each(0, 1, 1234)
  expect run(samples).outcome == :sound
  expect Journal.events().last() == :ready_to_carry
  expect Recorder.samples.count(sample => not sample.marks.out_of_service) == samples
}

test "a mass that doesn't unlock ends the visit, and the others are locked again"
    with Instrument = Site.new(Conditions { faults: [(:w, :seized_clamp)] }) {
  expect run(1000).outcome == :faulty
  expect Journal.events() == [:still_locked(:w), :locking, :ready_to_carry]
  expect Recorder.samples.all(sample => sample.marks.out_of_service)
}

test "an instrument with a loose mass isn't ready to carry" {
  axis = each(Axis.all)
  faults = [(axis, each(Fault.blocked_clamp, Fault.slipping_clamp))]
  with Instrument = Site.new(Conditions { faults }) { expect run(100).outcome == :not_locked }
  expect Journal.events().last() == :not_locked(axis)
  expect not Journal.events().has(:ready_to_carry)
}

test "when the recorder fails, the masses are locked early"
    with Instrument = Site.new(Conditions {}) {
  Recorder.room = 20_000
  _ = run(1_000_000)
  expect Recorder.samples.count(sample => not sample.marks.out_of_service) < 21_000
  expect Journal.events().last() == :ready_to_carry
}

type Breakdown = frozen(Frame) | flickering(Frame, Frame) | scrambled

// From sample `breaks_at` on, its sensors give nonsense. It keeps every drive.
type Broken {
  site: Site,
  breakdown: Breakdown,
  breaks_at: Size,
  rng: random.Rng,
  drives: List<Drive> = [],
}

Broken is Instrument {
  fn exchange(edit self, drive: Drive) -> Frame {
    @drives.push(drive)
    if @drives.size <= @breaks_at { return @site.advance(drive) }
    match @breakdown {
      :frozen(frame) => frame
      :flickering(even, odd) => if @drives.size % 2 == 0 { even } else { odd }
      :scrambled => triples.map([0, 1, 2], _ => Reading {
        velocity: @rng.between(-full_scale, full_scale),
        position: @rng.between(-stop_millivolts, stop_millivolts),
        is_switch_closed: false,
      })
    }
  }
}

// No proof says that a visit ends, and one that hung would leave the masses loose. The sensors
// break in the first centering, in the test pulse or in the recording.
test "whatever the sensors say, the visit ends by closing the clamps" (breakdown: Breakdown) {
  set_time_limit(120s)
  site = Site.new(Conditions { warming_degrees: 6.0 })
  breaks_at = each(400, 6000, 7000)
  with Instrument = Broken { site, breakdown, breaks_at, rng: random.new(1) } {
    _ = run(30_000, each(none, 10))
    expect Instrument.drives.size < 36 * 60 * 100
    expect Instrument.drives.last_items(400)
      == List.filled(300, Drive.close_clamps) + List.filled(100, Drive.coil)
  }
}

// This doesn't ask when a motor ran or how long a mark lasts. It compares the output with that of a
// twin on the same ground, which arrives centered and is never touched once it's unlocked.
test "a sample with no motor or pulse mark is what an untouched twin recorded" (seed: Int) {
  set_time_limit(120s)
  var rng = random.new(seed)
  builds = [Build.draw(edit rng), Build.draw(edit rng), Build.draw(edit rng)]
  shakes = [Shake { start: 1s * rng.below(900), length: 1m, strength: 40.0 }]
  conditions = Conditions { seed, warming_degrees: 40.0, shakes }
  with Instrument = Site.with_builds(conditions, builds) { expect run(90_000).outcome == :sound }
  expect Journal.events().any(event => event is :recentering(_))

  var twin = Site.with_builds(conditions, triples.map(builds, build => Build {
    ..build,
    offset_millivolts: 0.0,
  }))

  var compared = 0, differing = 0
  for sample in Recorder.samples {
    frame = twin.advance(if sample.number < 300 { :open_clamps(all_masses) } else { Drive.idle })
    if sample.marks.motor or sample.marks.pulse { continue }
    compared += 1
    differing += Int(fakes.differ(sample.channels, channels.from_frame(frame)))
  }

  expect compared > 30_000 and differing == 0
}

// Which masses a centering names.

test "a mass that can't be centered ends the visit"
    with Instrument = Site.new(Conditions { faults: [(:u, :jammed_motor)] }) {
  expect run(1000).outcome == :faulty
  expect Journal.events() == [:unlocked, :not_centered(:u), :locking, :ready_to_carry]
}

test "if shaking keeps undoing the moves of sound motors, the setup outlasts it" {
  shakes = trains(33s, 20s, 6033.0, 8)
  with Instrument = Site.new(Conditions { seed: 727_954, warming_degrees: 40.0, shakes }) {
    expect run(1000).outcome == :sound
  }
}

test "if drift keeps undoing the moves of sound motors, the mass that's left out is named"
    with Instrument = Site.new(Conditions { seed: 42_348, warming_degrees: -86.0 }) {
  expect run(1000).outcome == :faulty
  expect Journal.events() == [:unlocked, :not_centered(:u), :locking, :ready_to_carry]
}

// The motors jam on arrival, or else at 3 minutes, to be found by a routine centering. Half of the
// masses arrive near their centers, so that jammed ones drift into them and out again.
test "a centering that fails names the jammed masses, and no sound one" (
  seed: Int,
  warming: Warming,
  jammed: Masses,
  spells: Spells,
) {
  set_time_limit(120s)
  jams_at = each(0, 18_000)
  var rng = random.new(seed)
  builds = triples.map(Axis.all, _ => {
    build = Build.draw(edit rng)
    scale = if rng.chance(0.5) { 0.1 } else { 1.0 }
    Build { ..build, offset_millivolts: build.offset_millivolts * scale }
  })

  shakes = spells.map(((start, length)) => Shake {
    start: 10ms * jams_at + 2s * Int(start),
    length: 1s * Int(length),
    strength: F64(10).powi(1 + rng.below(4)),
  })

  site = Site.with_builds(Conditions { seed, warming_degrees: F64(warming), shakes }, builds)
  with Instrument = Jamming { site, jammed, jams_at } {
    outcome = run(72_000).outcome
    verdict = Journal.entries.first_where(entry => entry.1 is :not_centered(_))
    named = Journal.not_centered()
    expect (outcome == :faulty) == (verdict is not none)

    // Only jammed masses are named, once each and in order.
    expect named == axes_of(jammed).filter(axis => named.has(axis))

    // One that has only just drifted out may be in doubt, or may not have been tried yet.
    if verdict is some((now, _)) {
      for axis in axes_of(jammed) {
        expect named.has(axis)
          or Journal.entries.has((now, :in_doubt(axis)))
          or Instrument.frames[now - 1][Int(axis)].position.abs() < 500
      }
    }
  }
}

// The trains begin in the setup, or else in the recording.
test "however often the shaking comes back, no sound motor is blamed" (seed: Int, jammed: Axis?) {
  set_time_limit(120s)
  var rng = random.new(seed)
  conditions = Conditions {
    seed,
    warming_degrees: F64(rng.between(-40, 40)),
    shakes: draw_trains(each(20s, 150s), edit rng),
    faults: if jammed is some(axis) { [(axis, :jammed_motor)] } else { [] },
  }

  with Instrument = Site.new(conditions), Recorder = Tape {} { _ = run(150_000) }
  expect Journal.not_centered().all(axis => jammed == axis)
}

// Which masses a test pulse blames.

test "a mass with a bad response ends the visit" {
  (fault, verdict) = each(
    (Fault.dead_coil, Verdict.unclear),
    (Fault.weak_damping, Verdict.out_of_range),
    (Fault.soft_spring, Verdict.out_of_range),
  )
  with Instrument = Site.new(Conditions { faults: [(:v, fault)] }) {
    expect run(1000).outcome == :faulty
  }

  verdicts = Journal.events()
    .filter_map(event => if event is :tested(_, found) { found.verdict() } else { none })
  expect verdicts == [:good, verdict, :good]
  expect not Journal.events().has(:recording)
}

test "three dead coils are all named, and the site's own hum isn't blamed" (seed: Int) {
  faults = Axis.all.map(axis => (axis, Fault.dead_coil))
  with Instrument = Site.new(Conditions { seed, faults }) { expect run(0).outcome == :faulty }
  expect Journal.events().count(event => event is :tested(_, _)) == 3
  expect not Journal.events().has(:too_shaky)
}

// A first visit finds when the pulses are. In the second, a jolt comes in one of them while the
// coil is on, so that the detector may miss it.
test "a test pulse that fails names the faulty mass, and no sound one" (
  seed: Int,
  warming: Warming,
  axis: Axis,
  fault: ResponseFault,
) {
  set_time_limit(120s)
  faults: List<(Axis, Fault)> = [(axis, fault)]
  conditions = Conditions { seed, warming_degrees: F64(warming), faults }
  with Instrument = Site.new(conditions) { _ = run(0) }
  pulse_starts = Journal.entries.filter(entry => entry.1 is :centered(_)).map(entry => entry.0)
  Journal.entries.clear()

  var rng = random.new(seed)
  jolt = Shake {
    start: 10ms * (pulse_starts[each(0..3)] + rng.below(400)),
    length: 1s,
    strength: F64(10).powi(1 + rng.below(4)),
  }

  with Instrument = Site.new(Conditions { ..conditions, shakes: [jolt] }) {
    expect run(0).outcome == :faulty
  }

  expect Journal.blamed_by_pulse() == [axis]
}

// A steady noise becomes the background, and jolts can keep coming while the coil is on.
test "shaking that the detector misses never fails a sound mass's pulse" (
  seed: Int,
  faulty: (Axis, ResponseFault)?,
) {
  set_time_limit(120s)
  var rng = random.new(seed)
  start = 1s * rng.below(50)
  shakes: List<Shake> = if each(true, false) {
    [Shake { start, length: 1h, strength: F64(rng.between(6, 20)) }]
  } else {
    trains(start, 1s, 1000.0, 40, 20s)
  }

  faults: List<(Axis, Fault)> = if faulty is some(fault) { [fault] } else { [] }
  outcome = with Instrument = Site.new(Conditions { seed, shakes, faults }) { run(0).outcome }
  named = Journal.blamed_by_pulse()
  expect named.all(mass => faults.any(fault => fault.0 == mass))

  // A faulty mass never passes, and a visit that fails says why.
  expect faulty is none or outcome == :faulty
  expect (outcome == :faulty) == (not named.is_empty() or Journal.events().has(:too_shaky))
}

// Each visit finds when the next pulse is, and the one after it has a jolt there too.
test "pulses that the ground was heard to spoil don't count toward the three" {
  var shakes = List<Shake>()
  for spoiled in 0..=4 {
    Journal.entries.clear()
    with Instrument = Site.new(Conditions { shakes }) { expect run(0).outcome == :sound }
    pulses = Journal.entries.filter(entry => entry.1 is :centered(_))
    expect pulses.size == spoiled + 1
    shakes.push(Shake { start: 10ms * pulses[spoiled].0 + 6s, length: 2s, strength: 1000.0 })
  }
}

// Shaking in the setup.

test "the first centering doesn't wait for shaking to end" {
  shakes = [Shake { start: 0s, length: 1h, strength: 15.0 }]
  with Instrument = Site.new(Conditions { shakes }) { _ = run(0) }
  (now, event) = Journal.entries[1]
  expect event is :centered(_) and now < 12_000
  expect Recorder.samples[now - 1].marks.shaking
}

test "shaking during the setup isn't blamed on the instrument" (seed: Int, start: u8) {
  set_time_limit(120s)
  strength = each(5.0, 20.0, 300.0, 1e5)
  shakes = [Shake { start: 1s * Int(start % 80), length: 5m, strength }]
  with Instrument = Site.new(Conditions { seed, shakes }) { expect run(0).outcome == :sound }
}

// The first was stalled by a false bracket, and the second was taken for centered as it bounced.
test "two sites at which shaking once was blamed on the instrument" {
  (seed, shake) = each(
    (27, Shake { start: 35s, length: 10s, strength: 2228.0 }),
    (12_799, Shake { start: 0s, length: 5m, strength: 1e5 }),
  )
  conditions = Conditions { seed, warming_degrees: each(0.0, 6.0), shakes: [shake] }
  with Instrument = Site.new(conditions) { expect run(0).outcome == :sound }
}

test "after half an hour of violent shaking, it gives up and locks" {
  shakes = [Shake { start: each(0s, 58s), length: 2h, strength: 1e5 }]
  with Instrument = Site.new(Conditions { shakes }) { expect run(1000).outcome == :faulty }
  expect Journal.events().last_items(3) == [:too_shaky, :locking, :ready_to_carry]
  expect 180_000 <= Recorder.samples.size < 186_000
}

// Surveys.

test "a survey ends with the sample that completes it, or else on time"
    with Instrument = Site.new(Conditions {}) {
  // The setup's marks last for 82 s here. The last 24 s of a recording have no rounds.
  needed = 8200 + 10 * 2048
  samples = needed + each(-1, 0, 1, 1000, 100_000)
  expect (run(samples, 10).outcome == :sound) == (samples >= needed)
  expect Recorder.samples.count(sample => not sample.marks.out_of_service) == min(samples, needed)
  expect Journal.events().has(:survey_incomplete) == (samples < needed)
}

test "a survey whose recorder fails is still reported" with Instrument = Site.new(Conditions {}) {
  Recorder.room = 40_000
  expect run(1_000_000, 30).outcome == :faulty
  [:surveyed(tally), :resonance(_), :survey_incomplete, :locking, :ready_to_carry] =
    Journal.events().last_items(5) else panic("other events")
  expect tally.windows == model.window_starts(Recorder.samples).size
}

// The count is chosen so that the last window is about when the first centering falls due.
test "a survey is the plain visit until its last window, which no move spoils" (
  seed: Int,
  jammed: Masses,
) {
  set_time_limit(120s)
  var rng = random.new(seed), plain = Tape {}
  shakes = draw_shakes(edit rng, from_seconds: 300)
  site = Site.new(Conditions { seed, warming_degrees: F64(rng.between(20, 30)), shakes })
  with Instrument = Jamming { site, jammed, jams_at: 18_000 }, Recorder = edit plain {
    _ = run(120_000)
  }

  due = Journal.entries.first_where(entry => entry.1 is :recentering(_) | :postponed)?.0 else 0
  plain_starts = model.window_starts(plain.samples)
  wanted = max(10, plain_starts.count(start => start < due) + rng.below(2))
  Journal.entries.clear()
  with Instrument = Jamming { site, jammed, jams_at: 18_000 } { _ = run(120_000, wanted) }

  recording = Recorder.samples.filter(sample => not sample.marks.out_of_service)
  starts = model.window_starts(recording)
  (shaking, clipping, adjusting) = model.losses(recording)
  lost = Losses { shaking, clipping, adjusting }
  expect Journal.events().has(:surveyed(Tally { windows: starts.size, wanted, lost }))
  expect Journal.events().has(:survey_incomplete) == (starts.size != wanted)
  expect recording.size == if starts.size < wanted { 120_000 } else { starts[wanted - 1] + 2048 }
  expect Journal.not_centered().all(axis => jammed[Int(axis)])

  last_from = starts.get(wanted - 2).map(start => start + 2048) else recording.size
  var has_last_begun = false, is_filling = false
  for i, sample in recording {
    expect has_last_begun or sample == plain.samples[sample.number]
    expect not (is_filling and sample.marks.motor)
    is_filling = i >= last_from and sample.marks == Marks {}
    has_last_begun = has_last_begun or is_filling
  }
}

test "a survey's curve is the plain version's, from the samples as they were recorded" {
  set_time_limit(120s)
  shakes = [Shake { start: 4m, length: 20s, strength: 1e5 }]
  findings = with Instrument = Site.new(Conditions { shakes }) { run(180_000, 10) }
  found = findings.curve else panic("no curve")
  windows = model.window_starts(Recorder.samples)
    .map(start => model.ratios(Recorder.samples[start..start + 2048]))
  for k, point in found.points {
    ratio = (windows.sum(ratios => ratios[k].ln()) / 10.0).exp()
    scatter = (windows.sum(ratios => (ratios[k] / ratio).ln().powi(2)) / 10.0).sqrt().exp()
    expect model.is_close(point.ratio, ratio) and model.is_close(point.scatter, scatter)
  }

  expect Journal.events().has(:resonance(found.resonance()))
}

// These are the first two draws of `Ground.new`.
fn soil_hertz(seed: Int) -> F64 {
  var rng = random.stream(seed, 2)
  _ = rng.float()
  1.0 + 3.0 * rng.float()
}

test "with 30 windows, the resonance is within 10% of the soil's at 99 of the sites 1 to 100" {
  set_time_limit(120s)
  seed = each(1..=100)
  conditions = Conditions { seed, warming_degrees: 6.0 }
  findings = with Instrument = Site.new(conditions) { run(180_000, 30) }
  found = findings.curve else panic("no curve")
  error = (found.resonance().hertz / soil_hertz(seed) - 1.0).abs()
  expect error <= if seed == 63 { 0.12 } else { 0.1 }
}

// The team's times.

test "a time in the test pulse is in the setup, and adds no centering"
    with Instrument = Site.new(Conditions { warming_degrees: 6.0 }) {
  expect run(6000, center_at: [62s]).outcome == :sound
  expect Journal.entries[1].0 < 6200
  expect Journal.events().last_items(3) == [:recording, :locking, :ready_to_carry]
}

// The motors jam at 3 minutes. A time may come when a mass is barely off center, so that its motor
// is judged on very short moves.
test "nothing changes before the earliest time, and none starts a centering early or twice" (
  seed: Int,
  warming: Warming,
  jammed: Masses,
) {
  set_time_limit(120s)
  var rng = random.new(seed), plain = Tape {}, plain_journal = Diary {}
  shakes = draw_shakes(edit rng, from_seconds: 100)
  center_at = List.filled_by(rng.between(1, 6), _ => 1ms * rng.below(1_000_000))
  windows: WindowCount? = if rng.chance(0.3) { rng.between(10, 30) } else { none }
  site = Site.new(Conditions { seed, warming_degrees: F64(warming), shakes })
  with Instrument = Jamming { site, jammed, jams_at: 18_000 },
      Recorder = edit plain,
      Journal = edit plain_journal {
    _ = run(90_000, windows)
  }

  with Instrument = Jamming { site, jammed, jams_at: 18_000 } {
    _ = run(90_000, windows, center_at)
  }

  earliest = center_at.min() else panic("no times")
  expect Recorder.samples.filter(sample => 10ms * sample.number < earliest)
    == plain.samples.filter(sample => 10ms * sample.number < earliest)
  expect Journal.entries.filter(entry => 10ms * entry.0 < earliest)
    == plain_journal.entries.filter(entry => 10ms * entry.0 < earliest)

  var unserved = copy center_at
  for (now, event) in Journal.entries {
    match event {
      :recentering(from) => {
        expect from.any(position => position.abs() > 2000)
          or unserved.any(time => time <= 10ms * now)
        expect not Recorder.samples[now - 1].marks.shaking
      }
      :recording | :centered(_) | :not_centered(_) => unserved.retain(time => time > 10ms * now)
      else => {}
    }
  }

  expect Journal.not_centered().all(axis => jammed[Int(axis)])
}
