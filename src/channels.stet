// Turns the motion of the three slanted masses into vertical and horizontal motion.
import ./instrument { Frame }

// The ground's velocity, in nm/s.
pub data Channels { vertical: Int, north: Int, east: Int }

// Weights are fractions of 2^32.
const one_over_root_2 = 3_037_000_500
const one_over_root_3 = 2_479_700_525
const one_over_root_6 = 1_753_413_056

// Rounds to the nearest count.
inline fn weigh(counts: Int, weight: Int) -> Int { (counts * weight + (1 << 31)) >> 32 }

// Whether `counts` is within 0.51 of `sum` times a factor that's given to twelve places.
spec fn is_rounded(counts: Int, sum: Int, trillionths: Int) -> Bool {
  -510_000_000_000 <= counts * 1_000_000_000_000 - sum * trillionths <= 510_000_000_000
}

pub fn from_frame(frame: Frame) -> Channels {
  // These are the datasheet's lines: the factors are 1/√3, 1/√6 and 1/√2.
  claim {
    (u, v, w) = (frame[0].velocity, frame[1].velocity, frame[2].velocity)
    is_rounded(result.vertical, u + v + w, 577_350_269_190)
      and is_rounded(result.north, 2 * u - v - w, 408_248_290_464)
      and is_rounded(result.east, v - w, 707_106_781_187)
  }

  (u, v, w) = (frame[0].velocity, frame[1].velocity, frame[2].velocity)
  Channels {
    vertical: weigh(u + v + w, one_over_root_3),
    north: weigh(2 * u - v - w, one_over_root_6),
    east: weigh(v - w, one_over_root_2),
  }
}
