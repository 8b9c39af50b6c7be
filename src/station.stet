// The only way to the instrument. Every drive goes through `Station.tick`, which records the sample
// that it gives and marks its quality, so no motor or pulse can go unflagged.
import ./channels { Channels }
import ./detector { Detector }
import ./instrument { Drive, Frame, Instrument, samples_per_second }
import ./survey { Survey }

// A motor moves a mass at up to 130,000 counts, and three make 225,000 on the vertical channel.
// The slowest spring takes 8 s × ln(225,000 / 0.5) = 104 s to bring that below half a count.
const motor_tail = 110 * samples_per_second

// A pulse or a knock on a stop only rings the pendulum. Even with weak damping, that falls by a
// factor of e every 2.2 s.
const ringing_tail = 35 * samples_per_second

// A mark is for all three channels, since they're mixtures of the same masses.
pub data Marks {
  motor: Bool = false,
  pulse: Bool = false,
  shaking: Bool = false,
  clipped: Bool = false,
  out_of_service: Bool = false,
}

// `number` counts samples from 0, on arrival at the site.
pub data Sample { number: Size, channels: Channels, marks: Marks }

pub port Recorder {
  write(sample: Sample)  // It never waits, so nothing can hold up the locking.

  // Passes on the samples so far. It's `:canceled` once the command has been told to stop.
  flush() within forever -> done | failed
}

// It's unique, since a copy could run a motor that the original's marks would leave out.
pub unique type Station {
  pub readonly now: Size = 0,  // the number of the next sample
  pub readonly is_in_service: Bool = false,
  pub readonly survey: Survey? = none,  // It's given each sample that's in service.
  detector: Detector = Detector.new(),

  // Each is the first sample that's clear of that mark.
  motor_until: Int = 0,
  pulse_until: Int = 0,
  clipped_until: Int = 0,

  // What the instrument was sent and what it answered, for each sample so far.
  drives: ProofOnly<List<Drive>> = proof_only([]),
  frames: ProofOnly<List<Frame>> = proof_only([]),
}
  claim @drives.size == @now and @frames.size == @now
  claim @is_in_service or @survey is none

  // Each mark runs to the end of its latest cause's tail, and no further.
  claim every i in 0..@now {
    if is_motor(@drives[i]) { i + motor_tail < @motor_until }
  }
  claim every i in 0..@now {
    if @drives[i] is :coil { i + ringing_tail < @pulse_until }
  }
  claim every i in 0..@now {
    if is_at_limit(@frames[i]) { i + ringing_tail < @clipped_until }
  }
  claim @motor_until == 0
    or (0 < @motor_until - motor_tail <= @now and is_motor(@drives[@motor_until - motor_tail - 1]))
  claim @pulse_until == 0
    or (0 < @pulse_until - ringing_tail <= @now
      and @drives[@pulse_until - ringing_tail - 1] is :coil)
  claim @clipped_until == 0
    or (0 < @clipped_until - ringing_tail <= @now
      and is_at_limit(@frames[@clipped_until - ringing_tail - 1]))

spec fn is_motor(drive: Drive) -> Bool { drive is not :idle and drive is not :coil }

// A mass is on its stop, or its digitizer is at full scale.
spec fn is_at_limit(frame: Frame) -> Bool {
  not every i in 0..3 {
    -10_000 < frame[i].position < 10_000 and -8_388_607 < frame[i].velocity < 8_388_607
  }
}

pub fn Station.new() -> Station {
  claim result.now == 0 and not result.is_in_service

  Station {}
}

pub fn Station.is_shaking(self) -> Bool { @detector.is_active() }

pub fn Station.has_surveyed_enough(self) -> Bool { @survey?.is_complete() else false }

pub fn Station.is_filling_last_window(self) -> Bool { @survey?.is_filling_last_window() else false }

// Every frame since a motor or the coil was last on.
pub spec fn Station.listened(self) -> [Frame] { @detector.listened }

// Samples are marked as out of service except between these two calls.
pub fn Station.enter_service(edit self, take survey: Survey? = none) {
  @is_in_service = true
  @survey = survey
}

// Hands the survey back.
pub fn Station.leave_service(edit self) -> Survey? {
  @is_in_service = false
  @survey.take()
}

// Applies `drive` for one sample, records that sample, and returns its readings.
pub fn Station.tick(edit self, drive: Drive) -> Frame {
  // The histories are just what passed, and each drive gives one sample.
  claim @drives == old @drives + [drive] and @frames == old @frames + [result]
  claim @listened() == if drive is :idle { (old self).listened() + [result] } else { [] }
  claim before Instrument.exchange(sent) { sent == drive }
  claim last Instrument.exchange returned result
  claim Instrument.exchange.calls.size == 1 and Recorder.write.calls.size == 1
  claim before Recorder.write(sample) { sample.number == old @now }

  // A sample has an M if, and only if, a motor ran during it or in the 110 s before it.
  claim before Recorder.write(sample) {
    sample.marks.motor
      == any i, past in old @drives + [drive] { is_motor(past) and sample.number - i <= 110 * 100 }
  }

  // It has a P if, and only if, the coil pushed during it or in the 35 s before it.
  claim before Recorder.write(sample) {
    sample.marks.pulse
      == any i, past in old @drives + [drive] { past is :coil and sample.number - i <= 35 * 100 }
  }

  // It has a C if, and only if, a reading was at its limit then or in the 35 s before.
  claim before Recorder.write(sample) {
    last Instrument.exchange returned frame
      and sample.marks.clipped == any i, past in old @frames + [frame] {
        is_at_limit(past) and sample.number - i <= 35 * 100
      }
  }

  // It has an S if, and only if, it leaves the detector active.
  claim every Recorder.write(sample) returned _ { sample.marks.shaking == @is_shaking() }

  // Its motion is from this sample's readings.
  claim before Recorder.write(sample) {
    last Instrument.exchange returned frame and sample.channels == channels.from_frame(frame)
  }

  claim before Recorder.write(sample) { sample.marks.out_of_service != old @is_in_service }
  claim @is_in_service == old @is_in_service

  // A survey is given just the sample that's recorded.
  claim @survey?.wanted == (old @survey)?.wanted
  claim if (old @survey) is some(earlier) {
    @survey is some(later)
      and last Recorder.write(sample) returned _
      and later.samples == earlier.samples + [sample]
  }

  frame = Instrument.exchange(drive)
  @detector.hear(frame, is_driven: drive is not :idle)
  number = @now
  @now += 1
  @drives = proof_only(@drives + [drive])
  @frames = proof_only(@frames + [frame])
  if drive.runs_a_motor() { @motor_until = @now + motor_tail }
  if drive is :coil { @pulse_until = @now + ringing_tail }
  if frame.any(reading => reading.is_clipped()) { @clipped_until = @now + ringing_tail }

  marks = Marks {
    motor: number < @motor_until,
    pulse: number < @pulse_until,
    shaking: @is_shaking(),
    clipped: number < @clipped_until,
    out_of_service: not @is_in_service,
  }

  recorded = Sample { number, channels: channels.from_frame(frame), marks }
  if edit @survey is some(under_way) { under_way.add(recorded) }
  Recorder.write(recorded)
  frame
}

// Records one sample, with the motors and the coil off.
pub fn Station.listen(edit self) -> Frame {
  claim before Instrument.exchange(drive) { drive is :idle }

  @tick(:idle)
}

// Applies one drive for a number of samples.
pub fn Station.hold(edit self, drive: Drive, samples: Size) {
  claim Instrument.exchange.calls.size == samples
  claim before Instrument.exchange(sent) { sent == drive }

  for _ in 0..samples { _ = @tick(drive) }
}
