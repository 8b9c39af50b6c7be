// The instrument's datasheet, and the port through which it's driven.
//
// It has three pendulums on slanted springs. Each moves along a line 35.26° above the horizontal,
// U toward north, V toward 120° and W toward 240°, so the three lines are at right angles.

pub const samples_per_second = 100

// Arrays of three are in this order.
pub table Axis | label: Str {
  u            | "U"
  v            | "V"
  w            | "W"
}

claim Axis.u.label == "U" and Axis.v.label == "V" and Axis.w.label == "W"

// A mass's velocity against the frame, from a 24-bit digitizer. One count is 1 nm/s.
pub const full_scale = 8_388_607
pub type Counts = Int where -full_scale <= it <= full_scale

// A mass's distance from its center. One millivolt is 100 nm, and there's a stop on either side.
pub const stop_millivolts = 10_000
pub type Millivolts = Int where -stop_millivolts <= it <= stop_millivolts

// What an adjustment motor does during one sample. A step moves its mass by 7 to 13 mV, but the
// motor is sticky and has no encoder, so some steps are lost. The spring then creeps to its new
// length, with a time constant of 5 to 8 s.
pub type Step = down | stay | up

// Whether something holds for each mass.
pub type Masses = [Bool; 3]
pub const all_masses: Masses = [true; 3]

spec fn axis_if(is_included: Bool, axis: Axis) -> [Axis] {
  if is_included { [axis] } else { [] }
}

// Each of the masses once, in the order U, V, W.
pub spec fn in_order(masses: Masses) -> [Axis] {
  axis_if(masses[0], :u) + axis_if(masses[1], :v) + axis_if(masses[2], :w)
}

pub fn axes_of(masses: Masses) -> List<Axis> {
  claim result == in_order(masses)

  Axis.all.filter(axis => masses[Int(axis)])
}

// What the instrument is told to do during one sample. A clamp's full stroke takes up to 2.5 s. It
// may catch as it closes, and then has to be opened again.
pub type Drive =
  | idle
  | motors([Step; 3])
  | open_clamps(Masses)
  | close_clamps
  | coil  // The test coil pushes each mass by about 2 V.

pub fn Drive.runs_a_motor(self) -> Bool {
  match self {
    :motors(_) | :open_clamps(_) | :close_clamps => true
    :idle | :coil => false
  }
}

pub data Reading { velocity: Counts, position: Millivolts, is_switch_closed: Bool }

pub fn Reading.is_at_stop(self) -> Bool { @position.abs() == stop_millivolts }

pub fn Reading.is_clipped(self) -> Bool { @is_at_stop() or @velocity.abs() == full_scale }

// The readings of the three masses, at one moment.
pub type Frame = [Reading; 3]

pub port Instrument {
  // Applies `drive` for one sample, and returns the readings at the end of it.
  exchange(drive: Drive) -> Frame
}

// The number of whole samples in a length of time.
pub fn samples_in(length: Duration) -> Size {
  require length >= 0s

  length.ms() / (1000 / samples_per_second)
}

// The time that a number of samples take.
pub fn length_of(samples: Size) -> Duration { 1s / samples_per_second * samples }
