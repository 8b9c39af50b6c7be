import random
import ./centering
import ./fakes { Tape, unlocked }
import ./instrument { Instrument }
import ./simulator/mass { Build }
import ./simulator/site { Conditions, Site }
import ./station { Recorder }

with Recorder = Tape {}

test "straight after centering, one pulse finds each period and damping to 2%" (seed: Int) {
  var rng = random.new(seed)
  builds = [Build.draw(edit rng), Build.draw(edit rng), Build.draw(edit rng)]
  with Instrument = Site.with_builds(Conditions { seed, warming_degrees: 6.0 }, builds) {
    var station = unlocked()
    expect centering.center_at_once(edit station, 60_000) is some(:centered(_))
    for i, found in measure(edit station) {
      expect found.period.is_near(builds[i].period, 0.1)
      expect found.damping.is_near(builds[i].damping, 0.014)
    }
  }
}
