// How a centering ended, and how the journal tells that.
import ./centering { Centering }
import ./instrument { Axis, Masses, Millivolts, axes_of, in_order }
import ./journal { Journal }

// The `named` masses are those that the centering gave up on.
pub type Outcome =
  | centered([Millivolts; 3])
  | failed(named: Masses, in_doubt: Masses)
  | cut_short(named: Masses)  // The recording ended first. It may name none.

pub fn Outcome.named(self) -> Masses {
  match self {
    :centered(_) => [false; 3]
    :failed(masses, _) | :cut_short(masses) => masses
  }
}

pub fn report(now: Size, outcome: Outcome) {
  claim told() == mentions_in(outcome)
  claim were_named(outcome.named())

  // A centering that didn't fail has one line that ends it, which comes first.
  claim Journal.note.calls.count(call => call.args.event is :recentering(_)) == 0
  claim Journal.note.calls.count(call => call.args.event is :centered(_) | :cut_short)
    == Int(outcome is not :failed(_, _))
  claim before Journal.note(_, event) {
    event is :not_centered(_) | :in_doubt(_)
      or (event is :centered(_) and outcome is :centered(_) and Journal.note never called)
      or (event is :cut_short and outcome is :cut_short(_) and Journal.note never called)
  }

  if outcome is :centered(positions) { Journal.note(now, :centered(positions)) }
  if outcome is :cut_short(_) { Journal.note(now, :cut_short) }
  for axis in axes_of(outcome.named()) { Journal.note(now, :not_centered(axis)) }
  if outcome is :failed(_, in_doubt) {
    for axis in axes_of(in_doubt) { Journal.note(now, :in_doubt(axis)) }
  }
}

// What a verdict says of one mass: it couldn't be centered, or its motor is in doubt.
pub spec type Mention = named(Axis) | in_doubt(Axis)

// The names come before the doubts, and both are in the order U, V, W.
pub spec fn mentions_in(outcome: Outcome) -> [Mention] {
  match outcome {
    :centered(_) => []
    :failed(named, in_doubt) => in_order(named).map(axis => Mention.named(axis))
      + in_order(in_doubt).map(axis => Mention.in_doubt(axis))
    :cut_short(named) => in_order(named).map(axis => Mention.named(axis))
  }
}

// What the centerings so far have found, in order. Only the last can have been cut short.
pub spec fn found() -> [Mention] {
  Centering.plan.calls.flat_map(call => if call.result is some(:finish(outcome)) {
    mentions_in(outcome)
  } else {
    []
  })
    + Centering.cut_short.calls.flat_map(call => if call.result is some(outcome) {
      mentions_in(outcome)
    } else {
      []
    })
}

// What the journal has told so far, in order.
pub spec fn told() -> [Mention] {
  Journal.note.calls.flat_map(call => match call.args.event {
    :not_centered(axis) => [Mention.named(axis)]
    :in_doubt(axis) => [Mention.in_doubt(axis)]
    else => []
  })
}

// A centering has failed, or has named a mass as it was cut short. No other finds anything.
pub spec fn has_failure() -> Bool { found().size > 0 }

// The journal has named these masses, and no others.
pub spec fn were_named(masses: Masses) -> Bool {
  masses[0] == told().has(:named(:u))
    and masses[1] == told().has(:named(:v))
    and masses[2] == told().has(:named(:w))
}
