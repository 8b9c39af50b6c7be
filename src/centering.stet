// Centers the three masses side by side, so that it takes no longer than centering one.
import arrays
import ./instrument { Masses, Millivolts, Step }
import ./search { Search }
import ./settling
import ./station { Station }

// A forecast from further away than this is checked by another.
const arrived_millivolts = 500

// A sound motor needs about four. This many can run a screw from end to end.
const most_rounds = 14

pub type Outcome = centered([Millivolts; 3]) | stuck(Masses)

// Starts the three motors together, and turns each by its steps, with up positive.
fn turn_motors(edit station: Station, steps: [Int; 3]) {
  for done in 0..max(steps[0].abs(), max(steps[1].abs(), steps[2].abs())) {
    turns =
      arrays.map(steps, n => if done >= n.abs() { Step.stay } else if n > 0 { :up } else { :down })
    _ = station.tick(:motors(turns))
  }
}

pub fn center(edit station: Station) -> Outcome {
  var searches = [Search.new(); 3], rounds = 0
  loop {
    forecasts = settling.forecast(edit station)
    var steps = [0; 3], off_center = [false; 3]
    for i, forecast in forecasts {
      steps[i] = searches[i].next_steps(forecast.settled)
      off_center[i] = steps[i] != 0 or forecast.current.abs() > arrived_millivolts
    }

    if not off_center.has(true) {
      return :centered(arrays.map(forecasts, forecast => forecast.settled))
    }

    rounds += 1
    if rounds == most_rounds { return :stuck(off_center) }
    turn_motors(edit station, steps)
  }
}
