// Turns the motion of the three slanted masses into vertical and horizontal motion.
import ./instrument { Frame }

// The ground's velocity, in nm/s.
pub data Channels { vertical: Int, north: Int, east: Int }

// Weights are fractions of 2^32.
const one_over_root_2 = 3_037_000_500
const one_over_root_3 = 2_479_700_525
const one_over_root_6 = 1_753_413_056

// Rounds to the nearest count.
inline fn weigh(counts: Int, weight: Int) -> Int { (counts * weight + (1 << 31)) >> 32 }

pub fn from_frame(frame: Frame) -> Channels {
  (u, v, w) = (frame[0].velocity, frame[1].velocity, frame[2].velocity)
  Channels {
    vertical: weigh(u + v + w, one_over_root_3),
    north: weigh(2 * u - v - w, one_over_root_6),
    east: weigh(v - w, one_over_root_2),
  }
}
