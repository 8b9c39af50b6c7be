import ./channels { Channels }

fn row(sample: Sample) -> Text {
  var out = List<u8>()
  add_row(edit out, sample)
  out.utf8_lossy()
}

const motion = Channels { vertical: 12, north: -345, east: 0 }

expect row(Sample { number: 7, channels: motion, marks: Marks {} }) == "0.07,12,-,-345,-,0,-\n"

expect row(Sample { number: 12_340, channels: motion, marks: Marks { motor: true, pulse: true } })
  == "123.40,12,MP,-345,MP,0,MP\n"

fn plain_row(sample: Sample) -> Text {
  var letters = ""
  for (is_set, letter) in [
    (sample.marks.motor, "M"),
    (sample.marks.pulse, "P"),
    (sample.marks.shaking, "S"),
    (sample.marks.clipped, "C"),
    (sample.marks.out_of_service, "X"),
  ] {
    if is_set { letters += letter }
  }

  if letters == "" { letters = "-" }
  Channels { vertical, north, east } = sample.channels
  time = "{sample.number / 100}.{(sample.number % 100).zero_pad(2)}"
  "{time},{vertical},{letters},{north},{letters},{east},{letters}\n"
}

test "every mark is on all three channels, as in the plain version" (sample: Sample) {
  expect row(sample) == plain_row(sample)
}
