// seismo [OPTIONS]
//
// Makes one visit to a simulated site. The samples go to standard output, and the journal to
// standard error.

// A panic would end the visit with the masses loose.
must only panic explicitly

import cli
import io
import sockets
import tasks
import ./curve { Curve }
import ./instrument { Axis, Instrument, samples_in }
import ./journal { Journal }
import ./messages { Messages }
import ./rows
import ./simulator/ground { Shake }
import ./simulator/mass { Fault }
import ./simulator/site { Conditions, Site }
import ./station { Recorder, Sample }
import ./survey { WindowCount }
import ./visit { Outcome }

// Unlocks, centers and tests a simulated seismometer, records the ground's motion as CSV, and
// locks the seismometer again.
data Options {
  record: Length = 30m,                     // how long to record, after the setup
  center_at: List<Length>,                  // center the masses this long after arrival
  survey: WindowCount?,                     // find the resonance from this many windows
  curve: cli.File?,                         // save the survey's H/V curve there, as CSV
  site: Int = 1,                            // which site and instrument to simulate
  warming: Degrees = 6.0,                   // how many °C warmer the site is than the van
  shake: List<(Length, Length, Strength)>,  // shake the ground, STRENGTH times as much as usual
  fault: List<(Axis, Fault)>,               // give one mass a fault
} where curve is none or survey is not none, "--curve needs --survey"

Options is cli.Cli {
  record as "--record LENGTH",
  center_at as "--center-at TIME",
  survey as "--survey WINDOWS",
  curve as "--curve FILE",
  site as "--site NUMBER",
  warming as "--warming DEGREES",
  shake as "--shake START LENGTH STRENGTH",
  fault as "--fault MASS FAULT"
}

type Length = Duration where it >= 0s, "can't be negative"
type Strength = Int where it >= 1
type Degrees = F64 where -100.0 <= it <= 100.0, "has to be from -100 to 100"

fn Options.conditions(self) -> Conditions {
  Conditions {
    seed: @site,
    warming_degrees: @warming,
    shakes: @shake.map(((start, length, strength)) => Shake {
      start,
      length,
      strength: F64(strength),
    }),
    faults: @fault,
  }
}

// Writes the samples to standard output. After a failure it drops them, since the visit still has
// to lock the masses. Once a signal has come, a write fails too.
type Output {
  buffer: List<u8>,
  is_incomplete: Bool = false,
  samples: ProofOnly<List<Sample>> = proof_only([]),  // all that it has been given
  written: ProofOnly<List<u8>> = proof_only([]),      // all that it has passed on
}
  // Until a write fails, the output is the header and then each sample's row, once and in order.
  claim @is_incomplete
    or @written + @buffer
      == "seconds,z,z_marks,n,n_marks,e,e_marks\n"
        + @samples.flat_map(sample => rows.row_text(sample))

// Nothing else writes to standard output, apart from `--help`.
claim never uses Stdout except [Output.write_rows, cli.read, cli.report]

fn Output.write_rows(edit self) {
  claim @buffer.is_empty() and @samples == old @samples
  claim if old @is_incomplete {
    io.write_stdout never called
  } else {
    io.write_stdout.calls.size == 1 and @written == old @written + old @buffer
  }

  claim before io.write_stdout(bytes) { bytes == old @buffer }

  // A failure is never missed or forgotten.
  claim @is_incomplete == (old @is_incomplete or io.write_stdout failed _)

  if not @is_incomplete {
    io.write_stdout(@buffer) catch _ { @is_incomplete = true }
    @written = proof_only(@written + @buffer)
  }

  @buffer.clear()
}

Output is Recorder {
  fn write(edit self, sample: Sample) {
    claim @samples == old @samples + [sample] and @is_incomplete == old @is_incomplete

    rows.add_row(edit @buffer, sample)
    @samples = proof_only(@samples + [sample])
  }

  fn flush(edit self) -> Recorder.flush {
    claim @buffer.is_empty() and @samples == old @samples
    claim @is_incomplete == (old @is_incomplete or io.write_stdout failed _)
    claim (result is :done) == not @is_incomplete

    @write_rows()
    if @is_incomplete { :failed } else { :done }
  }
}

// Only the visit's journal can say "ready to carry".
claim never uses Messages.add except [visit.run, finish]
claim never uses Log except [Messages.add, cli.report]
claim never uses Net except [Messages.add, Messages.send]

// A visit runs with signals caught, a closed pipe can't end the command in the middle of one, and
// no row or line can hold one up for good. A plain print would block past a signal, and die at a
// closed pipe.
claim before visit.run(_, _) inside sockets.until_signal { true }
claim before visit.run(_, _) inside sockets.receive_signals { true }
claim never uses Stdout.write except [io.write_stdout, cli.read, cli.report]
claim never uses Stderr.write except [cli.read, cli.report]

// Whether `path` leads to the ordinary file that the rows or the journal are going to. The streams'
// own names don't count, since a save adds to those.
fn would_replace_output(path: Path) -> Bool uses files.read {
  if path.display() is "/dev/stdout" | "/dev/stderr" { return false }
  found = io.stat(path) else return false
  found.kind is :file
    and (io.is_same_file(path, "/dev/stdout") or io.is_same_file(path, "/dev/stderr"))
}

// A file that can't be looked at isn't a wrong option. That's left for `save_curve` to report.
fn read_options() -> Options {
  claim succeeds == (cli.read<Options> returned _ and not would_replace_output returned true)
  claim if succeeds and result.curve is some(file) { would_replace_output(file.path()) called }

  options = cli.read<Options>("seismo")
  if options.curve is some(file) and (would_replace_output(file.path()) catch _ { false }) {
    fail cli.invalid("seismo", "--curve would replace the file that the rows or the journal go to")
  }

  options
}

// Returns whether it could.
fn save_curve(path: Path, found: Curve) -> Bool {
  claim result == io.save returned _
  claim before io.save(saved, _) {
    last would_replace_output(checked) returned false and identical(checked, saved)
  }

  // The files may have been renamed or linked since the options were read.
  if would_replace_output(path) catch _ { true } { return false }

  text = found.csv()
  {
    io.save(path, text) catch io.Error { reason: :canceled, .. } {
      // After a signal there's no time to wait for the disk.
      tasks.uncanceled(1.5s, () => io.save(path, text, durable: false))
    }
  } catch _ {
    return false
  }

  true
}

// Writes the last rows and lines, and returns the exit code.
fn finish(
  edit output: Output,
  edit messages: Messages,
  outcome: Outcome,
  is_curve_lost: Bool,
) -> u8 {
  claim output.buffer.is_empty() and output.samples == (old output).samples
  claim output.is_incomplete == ((old output).is_incomplete or io.write_stdout failed _)
  claim before Messages.add(_, text) { not text.contains("ready") }
  claim Messages.finish called
  claim before Messages.add(_, _) { Messages.finish never called }

  // A loose mass comes before any other trouble, and 0 means that there was none.
  claim (result == 3) == (outcome is :not_locked)
  claim (result == 0) == (outcome is :sound and not output.is_incomplete and not is_curve_lost)
  claim result is 0 | 1 | 3

  messages.send()
  output.write_rows()
  if output.is_incomplete and tasks.is_canceled() {
    messages.add("seismo: the visit was stopped, so the output is incomplete")
  } else if output.is_incomplete {
    messages.add("seismo: a write failed, so the output is incomplete")
  }

  if is_curve_lost { messages.add("seismo: the curve couldn't be written") }
  messages.finish()

  match outcome {
    :sound => if output.is_incomplete or is_curve_lost { 1 } else { 0 }
    :faulty => 1
    :not_locked => 3
  }
}

// Does all that the command line asks, and returns the exit code.
fn run() -> u8 {
  // Valid options give one visit, and its outcome decides the exit code.
  claim visit.run.calls.size == Int(read_options returned _)
  claim after visit.run returned findings { finish(outcome: findings.outcome) returned result }
  claim after save_curve returned false { finish(is_curve_lost: true) called }
  claim if result == 3 { Signals.exit_with_signal never called }

  // No file is changed but for a survey's curve, and only once the masses' locking is over.
  claim before save_curve(_, saved) {
    last visit.run returned findings and identical(findings.curve, saved)
  }

  claim never uses files except [save_curve, would_replace_output]

  options = read_options() catch e { return cli.report(e) }

  // A signal cancels the visit's waits. Rows that are half written then get 2 s, locking takes
  // milliseconds, the curve gets 1.5 s and the last lines 5 s. The 9 s have to outlast those, or a
  // 3 would be lost.
  (exit_code, received) = sockets.until_signal([:int, :term, :hup, :quit, :xcpu], 9s, () => {
    var output = Output { buffer: copy rows.header.bytes }, messages = Messages.new()
    findings = with Instrument = Site.new(options.conditions()),
        Recorder = edit output,
        Journal = edit messages {
      visit.run(samples_in(options.record), options.survey, options.center_at)
    }

    // This comes first, since the last rows and lines may have to wait for their readers.
    is_curve_lost = options.curve is some(file)
      and findings.curve is some(found)
      and not save_curve(file.path(), found)
    finish(edit output, edit messages, findings.outcome, is_curve_lost)
  })

  // A shell expects the command to end by the signal, but a loose mass matters more.
  if received is some(signal) and exit_code != 3 { Signals.exit_with_signal(signal) }
  exit_code
}

fn main() -> u8 {
  claim before tasks.Exit.quit(exit_code) { not visit.run called or last run returned exit_code }

  // These signals are ignored, since their queue is never read. It quits while they still are, or
  // one that came in the last moment would take the place of the exit code.
  sockets.receive_signals([:usr1, :usr2, :alrm], _ => tasks.quit(run()))
}
