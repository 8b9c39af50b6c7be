import random
import ./channels { Channels }
import ./model

// Each stretch is a number of samples of noise, with the same marks.
fn recording(stretches: [(Int, Marks)]) -> List<Sample> {
  var samples = List<Sample>(), rng = random.new(1)
  for (length, marks) in stretches {
    for _ in 0..length {
      channels = Channels { vertical: rng.below(99), north: rng.below(99), east: rng.below(99) }
      samples.push(Sample { number: samples.size, channels, marks })
    }
  }

  samples
}

fn survey_of(samples: [Sample], wanted: WindowCount) -> Survey {
  var survey = Survey.new(wanted)
  for sample in samples { survey.add(sample) }
  survey
}

test "one sample with any mark discards the unfinished window" {
  marks = each(
    Marks { motor: true },
    Marks { pulse: true },
    Marks { shaking: true },
    Marks { clipped: true },
    Marks { out_of_service: true },
  )
  (after, windows) = each((2047, 1), (2048, 2))
  samples = recording([(2048 + 2047, Marks {}), (1, marks), (after, Marks {})])
  expect survey_of(samples, 10).tally().windows == windows
}

test "it takes ten whole windows to give a curve, and all that were asked for to be complete" {
  (length, has_curve, is_complete) = each(
    (10 * 2048 - 1, false, false),
    (10 * 2048, true, false),
    (11 * 2048 - 1, true, false),
    (11 * 2048, true, true),
  )
  survey = survey_of(recording([(length, Marks {})]), 11)
  expect (survey.curve() is not none) == has_curve and survey.is_complete() == is_complete
}

type Length = Int where 0 <= it <= 5000
type Gaps = List<(Length, u8, Marks)> where it.size <= 6

test "the windows and the losses are those of the plain version" (gaps: Gaps) {
  set_time_limit(120s)
  var stretches = List<(Int, Marks)>()
  for (clean, marked, marks) in gaps { stretches.extend([(clean, Marks {}), (Int(marked), marks)]) }
  samples = recording(stretches)
  survey = survey_of(samples, 1000)
  expect survey.windows
    == model.window_starts(samples).map(start => curve.log_ratios(samples[start..start + 2048]))

  lost = survey.tally().lost
  expect (lost.shaking, lost.clipping, lost.adjusting) == model.losses(samples)
}
