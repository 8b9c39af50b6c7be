// These tests run the real main on a simulated machine, as do those in end_to_end/.
import server/scenarios { CommandResult, run_command }

with scenarios

pub fn with_tool(scene: fn()) { scenarios.run(main, autostart: false, scene) }

// Runs the command once, on a new machine.
pub fn seismo(arguments: Str) -> CommandResult {
  var ended = CommandResult {}
  with_tool(() => { ended = run_command(arguments) })
  ended
}

// Has a letter for each mass that the journal says couldn't be centered, after the first one's
// time.
pub fn not_centered(journal: Str) -> Text {
  lines = journal.lines().filter_map(line => line.strip_suffix(" couldn't be centered"))
  first = lines.first() else return ""
  "{first.cut(' ').0} {lines.map(line => line.last_bytes(1)).join("")}"
}

// The visit exited with 1, and its only fault is among these lines.
pub fn has_one_fault(visit: CommandResult, lines: Str) -> Bool {
  visit.exit_code == 1 and visit.stderr.count("FAULT") == 1 and visit.stderr.contains(lines)
}

pub const cut_short = "  routine centering was cut short by the end of the recording\n"

test "it prints the samples, and tells the team when they can carry it" {
  visit = seismo("--record 2s")
  expect visit.exit_code == 0
  expect visit.stdout.starts_with("seconds,z,z_marks,n,n_marks,e,e_marks\n0.00,")
  expect visit.stdout.lines().count(row => not row.ends_with("X")) == 1 + 200
  expect visit.stderr.starts_with("0:00:03  unlocked\n")
  expect visit.stderr.ends_with("  all three masses are confirmed locked: ready to carry\n")
}

test "the exit code says whether there was a fault, and whether it can be carried" {
  seized = seismo("--record 1s --fault v seized-clamp")
  expect seized.exit_code == 1 and seized.stderr.contains("FAULT: V didn't unlock")
  loose = seismo("--record 1s --fault w slipping-clamp")
  expect loose.exit_code == 3 and not loose.stderr.contains("ready")
  expect loose.stderr.ends_with("  DO NOT CARRY: W isn't confirmed locked\n")
}

test "a clamp that stays shut ends the visit at once, and the masses are locked" {
  visit = seismo("--fault v seized-clamp")
  expect visit.exit_code == 1
  expect visit.stderr.lines() == [
    "0:00:03  FAULT: V didn't unlock",
    "0:00:03  locking",
    "0:00:07  all three masses are confirmed locked: ready to carry",
  ]
}

test "each loose mass gets its own line, after six tries" {
  visit = seismo("--fault u blocked-clamp --fault w slipping-clamp --record 0s")
  expect visit.exit_code == 3
  expect visit.stderr.lines()[5..] == [
    "0:01:07  setup is finished, recording",
    "0:01:07  locking",
    "0:01:46  DO NOT CARRY: U isn't confirmed locked",
    "0:01:46  DO NOT CARRY: W isn't confirmed locked",
  ]
}

test "the journal says what's wrong with which mass" {
  (arguments, message) = each(
    ("--fault u jammed-motor", "FAULT: U couldn't be centered\n"),
    ("--fault v dead-coil", "FAULT: V gave no clear response to the test pulse\n"),
    ("--fault w soft-spring", "FAULT: W's response is out of range: period 5.9"),
  )
  visit = seismo(arguments)
  expect visit.exit_code == 1 and visit.stderr.contains(message)
  expect visit.stderr.ends_with("ready to carry\n")
}

test "shaking that lasts for half an hour ends the setup" {
  visit = seismo("--shake 0s 2h 100000")
  expect visit.exit_code == 1
  expect visit.stderr.lines()[..3] == [
    "0:00:03  unlocked",
    "0:30:04  FAULT: the ground shook too much to finish the setup",
    "0:30:04  locking",
  ]
}
