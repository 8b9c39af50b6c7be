// The ground at a site: a city's hum in the bedrock, and soft soil that rings above it.
import random
import ../instrument { samples_in, samples_per_second }
import ../triples
import ./oscillator { Oscillator }

pub const step_seconds = 1.0 / F64(samples_per_second)

// A spell in which the ground moves `strength` times as much as usual.
pub data Shake { start: Duration, length: Duration, strength: F64 }
  where start >= 0s and length >= 0s

// The ground's velocity, in nm/s.
pub data Motion { up: F64 = 0.0, north: F64 = 0.0, east: F64 = 0.0 }

pub type Ground {
  rng: random.Rng,
  hum: F64,
  shakes: List<Shake>,
  strength: F64 = 1.0,
  strength_until: Size = 0,  // the next sample at which a shake starts or ends
  bedrock: [Oscillator; 3],
  soil: [Oscillator; 2],
}

pub fn uniform(edit rng: random.Rng, low: F64, high: F64) -> F64 {
  low + (high - low) * rng.float()
}

// Cuts one random word into three numbers from -1 to 1, which is quicker than three draws.
pub fn three_noises(edit rng: random.Rng) -> [F64; 3] {
  word = rng.next()
  triples.map([0, 21, 42], shift => F64(Int((word >> shift) & 0x1f_ffff)) / 1_048_575.5 - 1.0)
}

pub fn Ground.new(take rng: random.Rng, shakes: List<Shake>) -> Ground {
  hum = uniform(edit rng, 1000.0, 5000.0)
  soil_hertz = uniform(edit rng, 1.0, 4.0)
  Ground {
    rng,
    hum,
    shakes,
    bedrock: [Oscillator.new(0.2, 0.7, step_seconds); 3],
    soil: [Oscillator.new(1.0 / soil_hertz, 0.15, step_seconds); 2],
  }
}

// Where shakes overlap, the strongest counts.
fn Ground.update_strength(edit self, now: Size) {
  var strength = 1.0, until: Size = 1 << 56
  for shake in @shakes {
    start = samples_in(shake.start)
    end = samples_in(shake.start + shake.length)
    if now < start {
      until = min(until, start)
    } else if now < end {
      until = min(until, end)
      strength = max(strength, shake.strength)
    }
  }

  @strength = strength
  @strength_until = until
}

// Returns the motion at sample `now`. Call it for each sample in turn.
pub fn Ground.advance(edit self, now: Size) -> Motion {
  if now >= @strength_until { @update_strength(now) }
  noises = three_noises(edit @rng)
  for i in 0..3 { @bedrock[i].advance(noises[i] * @hum * @strength) }
  for i in 0..2 { @soil[i].advance(@bedrock[i + 1].position) }
  Motion { up: @bedrock[0].position, north: @soil[0].position, east: @soil[1].position }
}
