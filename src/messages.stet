// Writes the journal to standard error, whose reader may have stalled, as a pager does on its first
// page. A line that there's no room for is held until the next flush, which a signal can cancel.
import exec
import net
import system
import tasks
import ./grace
import ./journal { Event, Journal }

pub type Messages {
  stream: net.ConnId?,  // none if standard error can't be opened, as on a simulated machine
  held: List<u8> = [],
}

pub fn Messages.new() -> Messages {
  Messages { stream: if Exec.standard_stream(:error) is :ok(stream) { stream } else { none } }
}

// Never waits, unless there's no stream. The log then waits for 5 s at most after a signal.
pub fn Messages.add(edit self, line: Str) {
  // The line is offered at once, behind those that are held, and what isn't taken is kept.
  spec offered = old @held + line.bytes + "\n"
  claim Net.write_some.calls.size + Log.line.calls.size == 1
  claim before Net.write_some(_, bytes) { bytes == offered }
  claim if last Net.write_some returned :sent(count) { @held == offered[count..] }

  stream = @stream else return Log.line(system.unquoted_line(line))
  @held.extend(line)
  @held.push('\n')
  if Net.write_some(stream, @held) is :sent(count) {
    @held.remove_range(0, count)
  } else {
    @held.clear()
  }
}

// Waits until the reader has taken all that's held, or has gone, or the task is canceled.
pub fn Messages.send(edit self) {
  claim net.write_counted.calls.size == Int(@stream is not none and not (old @held).is_empty())
  claim before net.write_counted(_, bytes, idle) { bytes == old @held and idle == forever }
  claim if last net.write_counted returned (answer, count) {
    answer is :closed or @held == (old @held)[count..]
  }

  stream = @stream else return
  if @held.is_empty() { return }
  (answer, count) = net.write_counted(stream, @held, forever)
  if answer is :closed { @held.clear() } else { @held.remove_range(0, count) }
}

// Sends the last lines. A signal, before or during that, leaves the reader a little longer.
pub fn Messages.finish(edit self) {
  @send()
  tasks.uncanceled(grace.last_lines_wait, () => @send())
}

pub Messages is Journal {
  fn note(edit self, now: Size, event: Event) {
    claim Messages.add.calls.size == 1
    claim before Messages.add(_, text) { text == journal.line(now, event) }

    @add(journal.line(now, event))
  }

  fn flush(edit self) -> Journal.flush {
    @send()
    :done
  }
}
