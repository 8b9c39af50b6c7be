// Saves a survey's curve, but never in place of the rows or the journal.
import io
import tasks
import ./curve { Curve }
import ./grace

// Whether `path` leads to the ordinary file that the rows or the journal are going to. The streams'
// own names don't count, since a save adds to those.
pub fn would_replace_output(path: Path) -> Bool uses files.read {
  if path.display() is "/dev/stdout" | "/dev/stderr" { return false }
  found = io.stat(path) else return false
  found.kind is :file
    and (io.is_same_file(path, "/dev/stdout") or io.is_same_file(path, "/dev/stderr"))
}

// Returns whether it could.
pub fn save(path: Path, found: Curve) -> Bool {
  claim result == io.save returned _
  claim before io.save(saved, _) {
    last would_replace_output(checked) returned false and identical(checked, saved)
  }

  // The files may have been renamed or linked since the options were read.
  if would_replace_output(path) catch _ { true } { return false }

  text = found.csv()
  {
    io.save(path, text) catch io.Error { reason: :canceled, .. } {
      // After a signal there's no time to wait for the disk.
      tasks.uncanceled(grace.curve_wait, () => io.save(path, text, durable: false))
    }
  } catch _ {
    return false
  }

  true
}
