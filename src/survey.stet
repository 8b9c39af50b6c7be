// Cuts a recording's unmarked samples into windows, until there are enough for the site's curve.
import ./curve { Curve, LogRatios }
import ./fourier { window_samples }
import ./station { Marks, Sample }

// A curve from fewer windows would mislead.
const fewest_windows = 10

pub type WindowCount = Int where fewest_windows <= it <= 1000, "has to be from 10 to 1000"

// How many marked samples were lost to each cause.
pub data Losses { shaking: Size = 0, clipping: Size = 0, adjusting: Size = 0 }

pub data Tally { windows: Size, wanted: WindowCount, lost: Losses }

pub type Survey {
  wanted: WindowCount,
  windows: List<LogRatios> = [],
  unfinished: List<Sample> = [],
  lost: Losses = Losses {},
}

pub fn Survey.new(wanted: WindowCount) -> Survey { Survey { wanted } }

// Call it for each sample of the recording in turn.
pub fn Survey.add(edit self, sample: Sample) {
  if sample.marks != Marks {} {
    @unfinished.clear()
    if sample.marks.shaking {
      @lost.shaking += 1
    } else if sample.marks.clipped {
      @lost.clipping += 1
    } else {
      @lost.adjusting += 1
    }

    return
  }

  @unfinished.push(sample)
  if @unfinished.size == window_samples {
    @windows.push(curve.log_ratios(@unfinished))
    @unfinished.clear()
  }
}

pub fn Survey.is_complete(self) -> Bool { @windows.size >= @wanted }

pub fn Survey.is_filling_last_window(self) -> Bool {
  @windows.size == @wanted - 1 and not @unfinished.is_empty()
}

pub fn Survey.tally(self) -> Tally {
  Tally { windows: @windows.size, wanted: @wanted, lost: @lost }
}

pub fn Survey.curve(self) -> Curve? {
  if @windows.size >= fewest_windows { Curve.new(@windows) } else { none }
}
