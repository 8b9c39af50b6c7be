// Tells when the ground is shaking, by comparing the last moment's activity with the site's usual
// background (STA/LTA).
import ./instrument { Frame, Reading, full_scale, samples_per_second }

// Levels are activities in counts, times 2^16.
const unit = 1 << 16

// Each of these is the time constant of a running average, as a power of two samples.
const recent_shift = 6   // 0.64 s
const falling_shift = 9  // 5 s
const rising_shift = 16  // 11 minutes

// A lasting noise, such as a factory's, becomes the background, but strong shaking never does.
const quietest_background = 16 * unit
const loudest_background = 1000 * unit

// Until it has heard the site, it assumes a loud street.
const first_background = 300 * unit

const trigger_ratio = 4
const release_ratio = 2

// This is longer than a forecast takes, so one that ends in calm was made in calm.
const hold_samples = 10 * samples_per_second

// How long it stays deaf after the instrument's own rattle, or the edge of a pulse.
const deaf_samples = 30

// No velocity within the digitizer's range moves a mass this far in one sample.
const slam_millivolts = 1000

const at_rest = Reading { velocity: 0, position: 0, is_switch_closed: true }

pub type Detector {
  previous: Frame = [at_rest; 3],
  before_previous: Frame = [at_rest; 3],
  recent: Int = 0,
  background: Int = first_background,
  deaf_for: Size = 0,
  active_for: Size = 0,
}

pub fn Detector.new() -> Detector { Detector {} }

pub fn Detector.is_active(self) -> Bool { @active_for > 0 }

// The second difference of the velocities, in which a spring's creep and a pendulum's slow swing
// all but vanish. A mass that's thrown from stop to stop shows no velocity, so that counts too.
fn Detector.activity(self, frame: Frame) -> Int {
  var activity = 0
  for i, reading in frame {
    activity += (reading.velocity - 2 * @previous[i].velocity + @before_previous[i].velocity).abs()
    if (reading.position - @previous[i].position).abs() > slam_millivolts { activity += full_scale }
  }

  activity
}

// It falls quickly and rises slowly, however loud it gets, so an earthquake hardly moves it.
fn Detector.learn_background(edit self) {
  change = if @recent < @background {
    (@recent - @background) >> falling_shift
  } else {
    min(@recent - @background, @background) >> rising_shift
  }

  @background = (@background + change).clamp(quietest_background, loudest_background)
}

// `is_driven` says that a motor or the coil was on. The ground can't be heard then, so the detector
// stays as it was.
pub fn Detector.hear(edit self, frame: Frame, is_driven: Bool) {
  claim if is_driven { @is_active() == (old self).is_active() }

  activity = @activity(frame)
  @before_previous = @previous
  @previous = frame
  if is_driven { @deaf_for = deaf_samples }
  if @deaf_for > 0 {
    @deaf_for -= 1
    return
  }

  @recent += (activity * unit - @recent) >> recent_shift
  ratio = if @is_active() { release_ratio } else { trigger_ratio }
  if @recent > ratio * @background {
    @active_for = hold_samples
  } else if @active_for > 0 {
    @active_for -= 1
  }

  // A mass that's locked or on its stop is silent, and would make the site seem quieter than it is.
  if not frame.any(reading => reading.is_switch_closed or reading.is_at_stop()) {
    @learn_background()
  }
}
