// A damped mass on a spring. The simulator uses it for the pendulums, the bedrock and the soil.
import math { tau }

pub type Oscillator {
  pub position: F64 = 0.0,
  pub velocity: F64 = 0.0,  // per second

  // What one step makes of a unit of displacement and of a unit of velocity, each as a
  // (displacement, velocity). They're the exact solution, so the step's length adds no error.
  from_displacement: (F64, F64),
  from_velocity: (F64, F64),
}

// `period` and `step` are in seconds, and `damping` is a fraction of critical.
pub fn Oscillator.new(period: F64, damping: F64, step: F64) -> Oscillator {
  // Oscillators are only made with the site, so this can't happen while a mass is unlocked.
  if not (period > 0.0 and 0.0 <= damping < 1.0) { panic("it has to be an underdamped spring") }

  natural = tau / period
  decay = damping * natural
  ringing = natural * (1.0 - damping * damping).sqrt()
  fade = (-decay * step).exp()
  cosine = fade * (ringing * step).cos()
  sine = fade * (ringing * step).sin() / ringing
  Oscillator {
    from_displacement: (cosine + decay * sine, -natural * natural * sine),
    from_velocity: (sine, cosine - decay * sine),
  }
}

// Moves on by one step, during which the spring pulls toward `rest`.
pub fn Oscillator.advance(edit self, rest: F64) {
  displacement = @position - rest
  @position = rest + displacement * @from_displacement.0 + @velocity * @from_velocity.0
  @velocity = displacement * @from_displacement.1 + @velocity * @from_velocity.1
}
