// The output's format: CSV, with a row for each sample. A day has 8.6 million, so the rows are
// written straight into a buffer.
import ./instrument { samples_per_second }
import ./station { Marks, Sample }

pub const header = "seconds,z,z_marks,n,n_marks,e,e_marks\n"

spec fn letter_if(is_set: Bool, letter: u8) -> [u8] {
  if is_set { [letter] } else { [] }
}

spec fn marks_text(marks: Marks) -> [u8] {
  letters = letter_if(marks.motor, 'M')
    + letter_if(marks.pulse, 'P')
    + letter_if(marks.shaking, 'S')
    + letter_if(marks.clipped, 'C')
    + letter_if(marks.out_of_service, 'X')
  if letters.size == 0 { "-" } else { letters }
}

spec fn channel_text(velocity: Int, marks: Marks) -> [u8] {
  "," + signed_decimal(velocity) + "," + marks_text(marks)
}

// A row, as README.md gives it.
pub spec fn row_text(sample: Sample) -> [u8] {
  signed_decimal(sample.number / 100)
    + "."
    + zero_padded(sample.number % 100, 2)
    + channel_text(sample.channels.vertical, sample.marks)
    + channel_text(sample.channels.north, sample.marks)
    + channel_text(sample.channels.east, sample.marks)
    + "\n"
}

inline fn add_marks(edit out: List<u8>, marks: Marks) {
  claim out == old out + marks_text(marks)

  if marks == Marks {} {
    out.push('-')
    return
  }

  if marks.motor { out.push('M') }
  if marks.pulse { out.push('P') }
  if marks.shaking { out.push('S') }
  if marks.clipped { out.push('C') }
  if marks.out_of_service { out.push('X') }
}

pub fn add_row(edit out: List<u8>, sample: Sample) {
  claim out == old out + row_text(sample)

  hundredths = sample.number % samples_per_second * 100 / samples_per_second
  out.extend_number(sample.number / samples_per_second, 10)
  out.extend(['.', '0' + u8(hundredths / 10), '0' + u8(hundredths % 10)])

  // Each channel has its own column of marks, so that it keeps them when it's cut out of the file.
  for velocity in [sample.channels.vertical, sample.channels.north, sample.channels.east] {
    out.push(',')
    out.extend_number(velocity, 10)
    out.push(',')
    add_marks(edit out, sample.marks)
  }

  out.push('\n')
}
