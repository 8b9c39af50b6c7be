// Cuts a recording's unmarked samples into windows, until there are enough for the site's curve.
import ./curve { Curve, LogRatios }
import ./fourier { window_samples }
import ./station { Marks, Sample }

// A curve from fewer windows would mislead.
const fewest_windows = 10

pub type WindowCount = Int where fewest_windows <= it <= 1000, "has to be from 10 to 1000"

// How many marked samples were lost to each cause.
pub data Losses { shaking: Size = 0, clipping: Size = 0, adjusting: Size = 0 }

pub data Tally { windows: Size, wanted: WindowCount, lost: Losses }

pub type Survey {
  pub readonly wanted: WindowCount,
  windows: List<LogRatios> = [],
  unfinished: List<Sample> = [],
  lost: Losses = Losses {},
  pub readonly samples: ProofOnly<List<Sample>> = proof_only([]),  // all that it has been given
}
  claim @windows.size == whole_windows(@samples)
  claim @unfinished.size == last_stretch(@samples) % 2048
  claim @unfinished == @samples[@samples.size - @unfinished.size..]
  claim every sample in @unfinished { sample.marks == Marks {} }

  // Each marked sample is lost once: to shaking, else to clipping, else to adjusting.
  claim @lost.shaking == @samples.count(sample => sample.marks.shaking)
  claim @lost.clipping
    == @samples.count(sample => sample.marks.clipped and not sample.marks.shaking)
  claim @lost.shaking + @lost.clipping + @lost.adjusting
    == @samples.count(sample => sample.marks != Marks {})

  // No sample counts toward two windows, and no marked one toward any.
  claim 2048 * @windows.size + @unfinished.size
    <= @samples.count(sample => sample.marks == Marks {})

// How many unmarked samples there are after the last marked one.
pub spec fn last_stretch(samples: [Sample]) -> Int {
  claim 0 <= result <= samples.size

  last = samples.last() else return 0
  if last.marks == Marks {} { last_stretch(samples[..samples.size - 1]) + 1 } else { 0 }
}

// A window ends at every 2048th sample of an unmarked stretch.
pub spec fn whole_windows(samples: [Sample]) -> Int {
  if samples.size == 0 { return 0 }
  stretch = last_stretch(samples)
  whole_windows(samples[..samples.size - 1]) + Int(stretch > 0 and stretch % 2048 == 0)
}

pub fn Survey.new(wanted: WindowCount) -> Survey {
  claim result.wanted == wanted and result.samples == []

  Survey { wanted }
}

// Call it for each sample of the recording in turn.
pub fn Survey.add(edit self, sample: Sample) {
  claim @samples == old @samples + [sample] and @wanted == old @wanted

  // A window's figures are from its own 2048 samples, and those of earlier windows stay as they
  // are.
  claim before curve.log_ratios(window) {
    window == (old @samples + [sample])[(old @samples).size - 2047..]
  }

  claim if last curve.log_ratios returned logs {
    identical(@windows, old @windows + [logs])
  } else {
    identical(@windows, old @windows)
  }

  @samples = proof_only(@samples + [sample])
  if sample.marks != Marks {} {
    @unfinished.clear()
    if sample.marks.shaking {
      @lost.shaking += 1
    } else if sample.marks.clipped {
      @lost.clipping += 1
    } else {
      @lost.adjusting += 1
    }

    return
  }

  @unfinished.push(sample)
  if @unfinished.size == window_samples {
    @windows.push(curve.log_ratios(@unfinished))
    @unfinished.clear()
  }
}

pub fn Survey.is_complete(self) -> Bool {
  claim result == (whole_windows(@samples) >= @wanted)

  @windows.size >= @wanted
}

pub fn Survey.is_filling_last_window(self) -> Bool {
  claim result == (whole_windows(@samples) == @wanted - 1 and last_stretch(@samples) % 2048 > 0)

  @windows.size == @wanted - 1 and not @unfinished.is_empty()
}

pub fn Survey.tally(self) -> Tally {
  claim result.windows == whole_windows(@samples) and result.wanted == @wanted

  Tally { windows: @windows.size, wanted: @wanted, lost: @lost }
}

pub fn Survey.curve(self) -> Curve? {
  claim (result is not none) == (whole_windows(@samples) >= 10)
  claim before Curve.new(windows) { identical(windows, @windows[..]) }

  if @windows.size >= fewest_windows { Curve.new(@windows) } else { none }
}
