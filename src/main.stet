// seismo [OPTIONS]
//
// Makes one visit to a simulated site. The samples go to standard output, and the journal to
// standard error.

// A panic would end the visit with the masses loose.
must only panic explicitly

import cli
import io
import sockets
import tasks
import unix
import ./curve_file
import ./grace
import ./instrument { Instrument, samples_in }
import ./journal { Journal }
import ./messages { Messages }
import ./options { read_options }
import ./output { Output }
import ./simulator/site { Site }
import ./station { Recorder }
import ./visit { Outcome }

const stopping_signals: List<unix.SignalKind> = [:int, :term, :hup, :quit, :xcpu]
const ignored_signals: List<unix.SignalKind> = [:usr1, :usr2, :alrm]

// Only `Output` writes to standard output, apart from `--help`.
claim never uses Stdout except [Output.write_rows, cli.read, cli.report]

// Only the visit's journal can say "ready to carry".
claim never uses Messages.add except [visit.run, finish]
claim never uses Log except [Messages.add, cli.report]
claim never uses Net except [Messages.add, Messages.send]

// A visit runs with signals caught, a closed pipe can't end the command in the middle of one, and
// no row or line can hold one up for good. A plain print would block past a signal, and die at a
// closed pipe.
claim before visit.run(_, _) inside sockets.until_signal { true }
claim before visit.run(_, _) inside sockets.receive_signals { true }
claim never uses Stdout.write except [io.write_stdout, cli.read, cli.report]
claim never uses Stderr.write except [cli.read, cli.report]

// Writes the last rows and lines, and returns the exit code.
fn finish(
  edit output: Output,
  edit messages: Messages,
  outcome: Outcome,
  is_curve_lost: Bool,
) -> u8 {
  claim output.buffer.is_empty() and output.samples == (old output).samples
  claim output.is_incomplete == ((old output).is_incomplete or io.write_stdout failed _)
  claim before Messages.add(_, text) { not text.contains("ready") }
  claim Messages.finish called
  claim before Messages.add(_, _) { Messages.finish never called }

  // A loose mass comes before any other trouble, and 0 means that there was none.
  claim (result == 3) == (outcome is :not_locked)
  claim (result == 0) == (outcome is :sound and not output.is_incomplete and not is_curve_lost)
  claim result is 0 | 1 | 3

  messages.send()
  output.write_rows()
  if output.is_incomplete and tasks.is_canceled() {
    messages.add("seismo: the visit was stopped, so the output is incomplete")
  } else if output.is_incomplete {
    messages.add("seismo: a write failed, so the output is incomplete")
  }

  if is_curve_lost { messages.add("seismo: the curve couldn't be written") }
  messages.finish()

  match outcome {
    :sound => if output.is_incomplete or is_curve_lost { 1 } else { 0 }
    :faulty => 1
    :not_locked => 3
  }
}

// Does all that the command line asks, and returns the exit code.
fn run() -> u8 {
  // Valid options give one visit, and its outcome decides the exit code.
  claim visit.run.calls.size == Int(read_options returned _)
  claim after visit.run returned findings { finish(outcome: findings.outcome) returned result }
  claim after curve_file.save returned false { finish(is_curve_lost: true) called }
  claim if result == 3 { Signals.exit_with_signal never called }

  // No file is changed but for a survey's curve, and only once the masses' locking is over.
  claim before curve_file.save(_, saved) {
    last visit.run returned findings and identical(findings.curve, saved)
  }

  claim never uses files except [curve_file.save, curve_file.would_replace_output]

  options = read_options() catch e { return cli.report(e) }

  (exit_code, received) = sockets.until_signal(stopping_signals, grace.total, () => {
    var output = Output.new(), messages = Messages.new()
    findings = with Instrument = Site.new(options.conditions()),
        Recorder = edit output,
        Journal = edit messages {
      visit.run(samples_in(options.record), options.survey, options.center_at)
    }

    // This comes first, since the last rows and lines may have to wait for their readers.
    is_curve_lost = options.curve is some(file)
      and findings.curve is some(found)
      and not curve_file.save(file.path(), found)
    finish(edit output, edit messages, findings.outcome, is_curve_lost)
  })

  // A shell expects the command to end by the signal, but a loose mass matters more.
  if received is some(signal) and exit_code != 3 { Signals.exit_with_signal(signal) }
  exit_code
}

fn main() -> u8 {
  claim before tasks.Exit.quit(exit_code) { not visit.run called or last run returned exit_code }

  // These signals are ignored, since their queue is never read. It quits while they still are, or
  // one that came in the last moment would take the place of the exit code.
  sockets.receive_signals(ignored_signals, _ => tasks.quit(run()))
}
