// How long the command may go on after a signal. The signal cancels the visit's waits, and locking
// takes only milliseconds, but each of these may then use all of its time, one after another.

// `io.write_stdout` gives this to a write that has begun. It can't be changed from here.
const rows_wait = 2s

pub const curve_wait = 1.5s
pub const last_lines_wait = 5s

// This is for the work between the waits.
const margin = 0.5s

// After this long the signal ends the command, and an exit code of 3 would be lost.
pub const total = rows_wait + curve_wait + last_lines_wait + margin

// README.md promises that a signal ends the command within 10 s.
claim total < 10s
