// The output's format: CSV, with a row for each sample. A day has 8.6 million, so the rows are
// written straight into a buffer.
import ./instrument { samples_per_second }
import ./station { Marks, Sample }

pub const header = "seconds,z,z_marks,n,n_marks,e,e_marks\n"

inline fn add_marks(edit out: List<u8>, marks: Marks) {
  if marks == Marks {} {
    out.push('-')
    return
  }

  if marks.motor { out.push('M') }
  if marks.pulse { out.push('P') }
  if marks.shaking { out.push('S') }
  if marks.clipped { out.push('C') }
  if marks.out_of_service { out.push('X') }
}

pub fn add_row(edit out: List<u8>, sample: Sample) {
  hundredths = sample.number % samples_per_second * 100 / samples_per_second
  out.extend_number(sample.number / samples_per_second, 10)
  out.extend(['.', '0' + u8(hundredths / 10), '0' + u8(hundredths % 10)])

  // Each channel has its own column of marks, so that it keeps them when it's cut out of the file.
  for velocity in [sample.channels.vertical, sample.channels.north, sample.channels.east] {
    out.push(',')
    out.extend_number(velocity, 10)
    out.push(',')
    add_marks(edit out, sample.marks)
  }

  out.push('\n')
}
