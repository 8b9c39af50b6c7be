// What the tests of several modules share.
import ./channels { Channels }
import ./clamps
import ./instrument { Axis }
import ./journal { Event, Journal }
import ./station { Recorder, Sample, Station }
import ./simulator/ground { Shake }
import ./simulator/mass { Build }

// Keeps all that's recorded, and says that it has failed once it has `room` samples.
pub type Tape { pub samples: List<Sample> = [], pub room: Size = 1 << 56 }

pub Tape is Recorder {
  fn write(edit self, sample: Sample) { @samples.push(sample) }

  fn flush(self) -> Recorder.flush {
    if @samples.size >= @room { :failed } else { :done }
  }
}

// Keeps each event, with the number of the sample that followed it.
pub type Diary { pub entries: List<(Size, Event)> = [] }

pub Diary is Journal {
  fn note(edit self, now: Size, event: Event) { @entries.push((now, event)) }

  fn flush(self) -> Journal.flush { :done }
}

pub fn Diary.events(self) -> List<Event> { @entries.map(entry => entry.1) }

// The masses that couldn't be centered, once for each time that the journal said so.
pub fn Diary.not_centered(self) -> List<Axis> {
  @events().filter_map(event => if event is :not_centered(axis) { axis } else { none })
}

// The masses that a test pulse was reported to have found faulty.
pub fn Diary.blamed_by_pulse(self) -> List<Axis> {
  @events().filter_map(event => {
    if event is :tested(axis, found) and found.verdict() is not :good { axis } else { none }
  })
}

// A station whose clamps have just been opened, 3.01 s after arrival.
pub fn unlocked() -> Station {
  var station = Station.new()
  _ = clamps.unlock(edit station)
  station
}

// Like spells of shaking, one in each `period` from `start` on.
pub fn trains(
  start: Duration,
  length: Duration,
  strength: F64,
  count: Int,
  period: Duration = 1m,
) -> List<Shake> {
  List.filled_by(count, i => Shake { start: start + period * i, length, strength })
}

// A mass in the middle of the datasheet's ranges, which is centered and doesn't drift.
pub const typical = Build {
  period: 5.0,
  damping: 0.7,
  creep_seconds: 6.5,
  millivolts_per_step: 10.0,
  millivolts_per_degree: 0.0,
  offset_millivolts: 0.0,
  backlash_steps: 5,
  clamp_stroke: 200,
}

// Whether two samples differ by more than rounding each mass's reading could make them.
pub fn differ(a: Channels, b: Channels) -> Bool {
  max((a.vertical - b.vertical).abs(), max((a.north - b.north).abs(), (a.east - b.east).abs())) > 2
}
