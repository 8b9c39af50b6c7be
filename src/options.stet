// The command line.
import cli
import ./curve_file
import ./instrument { Axis }
import ./simulator/ground { Shake }
import ./simulator/mass { Fault }
import ./simulator/site { Conditions }
import ./survey { WindowCount }

// Unlocks, centers and tests a simulated seismometer, records the ground's motion as CSV, and
// locks the seismometer again.
pub data Options {
  record: Length = 30m,                     // how long to record, after the setup
  center_at: List<Length>,                  // center the masses this long after arrival
  survey: WindowCount?,                     // find the resonance from this many windows
  curve: cli.File?,                         // save the survey's H/V curve there, as CSV
  site: Int = 1,                            // which site and instrument to simulate
  warming: Degrees = 6.0,                   // how many °C warmer the site is than the van
  shake: List<(Length, Length, Strength)>,  // shake the ground, STRENGTH times as much as usual
  fault: List<(Axis, Fault)>,               // give one mass a fault
} where curve is none or survey is not none, "--curve needs --survey"

pub Options is cli.Cli {
  record as "--record LENGTH",
  center_at as "--center-at TIME",
  survey as "--survey WINDOWS",
  curve as "--curve FILE",
  site as "--site NUMBER",
  warming as "--warming DEGREES",
  shake as "--shake START LENGTH STRENGTH",
  fault as "--fault MASS FAULT"
}

pub type Length = Duration where it >= 0s, "can't be negative"
pub type Strength = Int where it >= 1
pub type Degrees = F64 where -100.0 <= it <= 100.0, "has to be from -100 to 100"

pub fn Options.conditions(self) -> Conditions {
  Conditions {
    seed: @site,
    warming_degrees: @warming,
    shakes: @shake.map(((start, length, strength)) => Shake {
      start,
      length,
      strength: F64(strength),
    }),
    faults: @fault,
  }
}

// A file that can't be looked at isn't a wrong option. That's left for `curve_file.save` to report.
pub fn read_options() -> Options {
  claim succeeds
    == (cli.read<Options> returned _ and not curve_file.would_replace_output returned true)
  claim if succeeds and result.curve is some(file) {
    curve_file.would_replace_output(file.path()) called
  }

  options = cli.read<Options>("seismo")
  if options.curve is some(file)
      and (curve_file.would_replace_output(file.path()) catch _ { false }) {
    fail cli.invalid("seismo", "--curve would replace the file that the rows or the journal go to")
  }

  options
}
