// Writes the samples to standard output. After a failure it drops them, since the visit still has
// to lock the masses. Once a signal has come, a write fails too.
import io
import ./rows
import ./station { Recorder, Sample }

pub type Output {
  pub readonly buffer: List<u8>,
  pub readonly is_incomplete: Bool = false,
  pub readonly samples: ProofOnly<List<Sample>> = proof_only([]),  // all that it has been given
  written: ProofOnly<List<u8>> = proof_only([]),                   // all that it has passed on
}
  // Until a write fails, the output is the header and then each sample's row, once and in order.
  claim @is_incomplete
    or @written + @buffer
      == "seconds,z,z_marks,n,n_marks,e,e_marks\n"
        + @samples.flat_map(sample => rows.row_text(sample))

pub fn Output.new() -> Output { Output { buffer: copy rows.header.bytes } }

pub fn Output.write_rows(edit self) {
  claim @buffer.is_empty() and @samples == old @samples
  claim if old @is_incomplete {
    io.write_stdout never called
  } else {
    io.write_stdout.calls.size == 1 and @written == old @written + old @buffer
  }

  claim before io.write_stdout(bytes) { bytes == old @buffer }

  // A failure is never missed or forgotten.
  claim @is_incomplete == (old @is_incomplete or io.write_stdout failed _)

  if not @is_incomplete {
    io.write_stdout(@buffer) catch _ { @is_incomplete = true }
    @written = proof_only(@written + @buffer)
  }

  @buffer.clear()
}

pub Output is Recorder {
  fn write(edit self, sample: Sample) {
    claim @samples == old @samples + [sample] and @is_incomplete == old @is_incomplete

    rows.add_row(edit @buffer, sample)
    @samples = proof_only(@samples + [sample])
  }

  fn flush(edit self) -> Recorder.flush {
    claim @buffer.is_empty() and @samples == old @samples
    claim @is_incomplete == (old @is_incomplete or io.write_stdout failed _)
    claim (result is :done) == not @is_incomplete

    @write_rows()
    if @is_incomplete { :failed } else { :done }
  }
}
