// The moving parts around one mass: its adjustment motor and its clamp.
import random
import ../instrument { Step }

// The screw turns this many steps either way from where it starts, and then the motor slips.
const screw_travel = 4000
const most_stuck_steps = 10

pub type Backlash = Int where 0 <= it <= screw_travel
type Shaft = Int where -screw_travel <= it <= screw_travel

pub type Motor {
  pub readonly screw: Int = 0,  // in steps
  backlash: Backlash,
  shaft: Shaft = 0,  // It drags the screw along once it's `backlash` steps away.
  last_step: Step = :stay,
  stuck_steps: Int = 0,
}

pub fn Motor.new(backlash: Backlash) -> Motor { Motor { backlash } }

pub fn Motor.advance(edit self, step: Step, edit rng: random.Rng) {
  if step != @last_step { @stuck_steps = rng.below(most_stuck_steps + 1) }
  @last_step = step
  if step is :stay { return }

  if @stuck_steps > 0 {
    @stuck_steps -= 1
    return
  }

  @shaft = (@shaft + if step is :up { 1 } else { -1 }).clamp(-screw_travel, screw_travel)
  @screw = @screw.clamp(@shaft - @backlash, @shaft + @backlash)
}

const catch_chance = 0.1

// A clamp closes the stops in on its mass, until they hold it at the center.
pub type Clamp {
  stroke: Int,          // the samples that it takes to open or close
  gap: Int = 0,         // from 0, which is closed, to `stroke`
  catches_at: Int = 0,  // It closes no further than this until it's opened again.
}

pub fn Clamp.new(stroke: Int) -> Clamp { Clamp { stroke } }

pub fn Clamp.open(edit self, edit rng: random.Rng) {
  if @gap == @stroke { return }
  @gap += 1
  if @gap == @stroke {
    @catches_at = if rng.chance(catch_chance) { @stroke / 4 } else { 0 }
  }
}

pub fn Clamp.close(edit self) {
  if @gap > @catches_at { @gap -= 1 }
}

pub fn Clamp.is_closed(self) -> Bool { @gap == 0 }

// The fraction of its travel that the mass has.
pub fn Clamp.opening(self) -> F64 { F64(@gap) / F64(@stroke) }
