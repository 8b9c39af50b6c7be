// Tells when the ground is shaking, by comparing the last moment's activity with the site's usual
// background (STA/LTA).
import ./instrument { Frame, Reading, full_scale, samples_per_second }

// Levels are activities in counts, times 2^16.
const unit = 1 << 16

// Each of these is the time constant of a running average, as a power of two samples.
const recent_shift = 6   // 0.64 s
const falling_shift = 9  // 5 s
const rising_shift = 16  // 11 minutes

// A lasting noise, such as a factory's, becomes the background, but strong shaking never does.
const quietest_background = 16 * unit
const loudest_background = 1000 * unit

// Until it has heard the site, it assumes a loud street.
const first_background = 300 * unit

const trigger_ratio = 4
const release_ratio = 2

// This is longer than a forecast takes, so one that ends in calm was made in calm.
const hold_samples = 10 * samples_per_second

// How long it stays deaf after the instrument's own rattle, or the edge of a pulse.
const deaf_samples = 30

// No velocity within the digitizer's range moves a mass this far in one sample.
const slam_millivolts = 1000

const at_rest = Reading { velocity: 0, position: 0, is_switch_closed: true }

pub type Detector {
  previous: Frame = [at_rest; 3],
  before_previous: Frame = [at_rest; 3],
  recent: Int = 0,
  background: Int = first_background,
  deaf_for: Size = 0,
  active_for: Size = 0,

  // Every frame since a motor or the coil was last on.
  pub readonly listened: ProofOnly<List<Frame>> = proof_only([]),
}
  claim @recent >= 0 and 0 < @background <= loudest_background
  claim @deaf_for == 0 or @deaf_for + @listened.size < deaf_samples
  claim if @listened.size >= 1 { @previous == @listened[@listened.size - 1] }
  claim if @listened.size >= 2 { @before_previous == @listened[@listened.size - 2] }

  // Unless it has just been set off, `recent` is at most 4000 counts, so a frame takes at most a
  // 64th of that from it. It holds the rest of what has been heard.
  claim @active_for == hold_samples or @recent <= 4000 * unit
  claim every from in 30..=@listened.size {
    heard = total_roughness(@listened, from, @listened.size)
    @is_held_since(from) or 64 * @recent >= (heard - 4001 * (@listened.size - from)) * unit
  }

  // So every violent second has set it off.
  claim every from in 30..=@listened.size - 100 {
    @is_held_since(from) or not is_violent_second(@listened, from)
  }

pub fn Detector.new() -> Detector { Detector {} }

pub fn Detector.is_active(self) -> Bool {
  // Whatever it heard earlier, it isn't off just after violent shaking.
  claim if not result and @listened.size >= 900 { ends_in_calm(@listened) }

  @active_for > 0
}

// The second difference of the velocities, in which a spring's creep and a pendulum's slow swing
// all but vanish. A mass that's thrown from stop to stop shows no velocity, so that counts too.
fn Detector.activity(self, frame: Frame) -> Int {
  claim result >= 0
  claim if @listened.size >= 2 { result >= roughness(@listened + [frame], @listened.size) }

  var activity = 0
  for i, reading in frame {
    activity += (reading.velocity - 2 * @previous[i].velocity + @before_previous[i].velocity).abs()
    if (reading.position - @previous[i].position).abs() > slam_millivolts { activity += full_scale }
  }

  activity
}

// It falls quickly and rises slowly, however loud it gets, so an earthquake hardly moves it.
fn Detector.learn_background(edit self) {
  change = if @recent < @background {
    (@recent - @background) >> falling_shift
  } else {
    min(@recent - @background, @background) >> rising_shift
  }

  @background = (@background + change).clamp(quietest_background, loudest_background)
}

// `is_driven` says that a motor or the coil was on. The ground can't be heard then, so the detector
// stays as it was.
pub fn Detector.hear(edit self, frame: Frame, is_driven: Bool) {
  claim if is_driven { @is_active() == (old self).is_active() }
  claim @listened == if is_driven { [] } else { old @listened + [frame] }

  proof one_more_frame(@listened, frame)
  activity = @activity(frame)
  @before_previous = @previous
  @previous = frame
  @listened = proof_only(if is_driven { [] } else { @listened + [frame] })
  if is_driven { @deaf_for = deaf_samples }
  if @deaf_for > 0 {
    @deaf_for -= 1
    return
  }

  @recent += (activity * unit - @recent) >> recent_shift
  ratio = if @active_for > 0 { release_ratio } else { trigger_ratio }
  if @recent > ratio * @background {
    @active_for = hold_samples
  } else if @active_for > 0 {
    @active_for -= 1
  }

  // A mass that's locked or on its stop is silent, and would make the site seem quieter than it is.
  if not frame.any(reading => reading.is_switch_closed or reading.is_at_stop()) {
    @learn_background()
  }
}

// It's set to stay active until at least 10 s after frame `from`.
spec fn Detector.is_held_since(self, from: Int) -> Bool {
  @active_for + @listened.size - from >= 1000
}

// The second difference of one mass's velocity, in counts.
spec fn bend(first: Reading, second: Reading, third: Reading) -> Int {
  (first.velocity - 2 * second.velocity + third.velocity).abs()
}

// How rough the motion is at one frame, for the three masses together.
spec fn roughness(frames: [Frame], at: Int) -> Int {
  if not (2 <= at < frames.size) { return 0 }
  (a, b, c) = (frames[at - 2], frames[at - 1], frames[at])
  bend(a[0], b[0], c[0]) + bend(a[1], b[1], c[1]) + bend(a[2], b[2], c[2])
}

spec fn total_roughness(frames: [Frame], from: Int, to: Int) -> Int {
  range_list(from, to).sum(at => roughness(frames, at))
}

// No background excuses this. It takes about 30 to 100 times the usual hum, by the site.
spec fn is_violent_second(frames: [Frame], from: Int) -> Bool {
  total_roughness(frames, from, from + 100) >= 7000 * 100
}

// There are at least 9 s of frames, and no violent second in the last 8.7 s.
pub spec fn ends_in_calm(frames: [Frame]) -> Bool {
  frames.size >= 900
    and every from in frames.size - 870..=frames.size - 100 { not is_violent_second(frames, from) }
}

proof fn one_more_frame(frames: [Frame], next: Frame) {
  claim every from in 0..=frames.size {
    every to in from..=frames.size {
      total_roughness(frames + [next], from, to) == total_roughness(frames, from, to)
    }
  }

  claim every from in 0..=frames.size {
    total_roughness(frames + [next], from, frames.size + 1)
      == total_roughness(frames, from, frames.size) + roughness(frames + [next], frames.size)
  }
}
