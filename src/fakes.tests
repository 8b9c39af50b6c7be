// What the tests of several modules share.
import ./channels { Channels }
import ./journal { Event, Journal }
import ./station { Recorder, Sample }
import ./simulator/mass { Build }

// Keeps all that's recorded, and says that it has failed once it has `room` samples.
pub type Tape { pub samples: List<Sample> = [], pub room: Size = 1 << 56 }

pub Tape is Recorder {
  fn write(edit self, sample: Sample) { @samples.push(sample) }

  fn flush(self) -> Recorder.flush {
    if @samples.size >= @room { :failed } else { :done }
  }
}

// Keeps each event, with the number of the sample that followed it.
pub type Diary { pub entries: List<(Size, Event)> = [] }

pub Diary is Journal {
  fn note(edit self, now: Size, event: Event) { @entries.push((now, event)) }

  fn flush(self) -> Journal.flush { :done }
}

pub fn Diary.events(self) -> List<Event> { @entries.map(entry => entry.1) }

// A mass in the middle of the datasheet's ranges, which is centered and doesn't drift.
pub const typical = Build {
  period: 5.0,
  damping: 0.7,
  creep_seconds: 6.5,
  millivolts_per_step: 10.0,
  millivolts_per_degree: 0.0,
  offset_millivolts: 0.0,
  backlash_steps: 5,
  clamp_stroke: 200,
}

// Whether two samples differ by more than rounding each mass's reading could make them.
pub fn differ(a: Channels, b: Channels) -> Bool {
  max((a.vertical - b.vertical).abs(), max((a.north - b.north).abs(), (a.east - b.east).abs())) > 2
}
