// These tests run the real main on a simulated machine.
import server/scenarios { CommandResult, read_file, run_command, write_file }
import ./fakes { trains }
import ./simulator/ground { Shake }

with scenarios

fn with_tool(scene: fn()) { scenarios.run(main, autostart: false, scene) }

// Runs the command once, on a new machine.
fn seismo(arguments: Str) -> CommandResult {
  var ended = CommandResult {}
  with_tool(() => { ended = run_command(arguments) })
  ended
}

test "it prints the samples, and tells the team when they can carry it" {
  visit = seismo("--record 2s")
  expect visit.exit_code == 0
  expect visit.stdout.starts_with("seconds,z,z_marks,n,n_marks,e,e_marks\n0.00,")
  expect visit.stdout.lines().count(row => not row.ends_with("X")) == 1 + 200
  expect visit.stderr.starts_with("0:00:03  unlocked\n")
  expect visit.stderr.ends_with("  all three masses are confirmed locked: ready to carry\n")
}

test "the journal gives each mass its own figures" {
  expect seismo("--record 1s").stderr.lines()[2..5] == [
    "0:01:07  U responds well: period 5.10 s, damping 0.702, push 2001 mV",
    "0:01:07  V responds well: period 5.19 s, damping 0.702, push 1997 mV",
    "0:01:07  W responds well: period 4.79 s, damping 0.700, push 2002 mV",
  ]
}

test "the exit code says whether there was a fault, and whether it can be carried" {
  seized = seismo("--record 1s --fault v seized-clamp")
  expect seized.exit_code == 1 and seized.stderr.contains("FAULT: V didn't unlock")
  loose = seismo("--record 1s --fault w slipping-clamp")
  expect loose.exit_code == 3 and not loose.stderr.contains("ready")
  expect loose.stderr.ends_with("  DO NOT CARRY: W isn't confirmed locked\n")
}

test "a clamp that stays shut ends the visit at once, and the masses are locked" {
  visit = seismo("--fault v seized-clamp")
  expect visit.exit_code == 1
  expect visit.stderr.lines() == [
    "0:00:03  FAULT: V didn't unlock",
    "0:00:03  locking",
    "0:00:07  all three masses are confirmed locked: ready to carry",
  ]
}

test "each loose mass gets its own line, after six tries" {
  visit = seismo("--fault u blocked-clamp --fault w slipping-clamp --record 0s")
  expect visit.exit_code == 3
  expect visit.stderr.lines()[5..] == [
    "0:01:07  setup is finished, recording",
    "0:01:07  locking",
    "0:01:46  DO NOT CARRY: U isn't confirmed locked",
    "0:01:46  DO NOT CARRY: W isn't confirmed locked",
  ]
}

test "shaking that lasts for half an hour ends the setup" {
  visit = seismo("--shake 0s 2h 100000")
  expect visit.exit_code == 1
  expect visit.stderr.lines()[..3] == [
    "0:00:03  unlocked",
    "0:30:04  FAULT: the ground shook too much to finish the setup",
    "0:30:04  locking",
  ]
}

test "the journal says what's wrong with which mass" {
  (arguments, message) = each(
    ("--fault u jammed-motor", "FAULT: U couldn't be centered\n"),
    ("--fault v dead-coil", "FAULT: V gave no clear response to the test pulse\n"),
    ("--fault w soft-spring", "FAULT: W's response is out of range: period 5.9"),
  )
  visit = seismo(arguments)
  expect visit.exit_code == 1 and visit.stderr.contains(message)
  expect visit.stderr.ends_with("ready to carry\n")
}

// Has a letter for each mass that the journal says couldn't be centered, after the first one's
// time.
fn not_centered(journal: Str) -> Text {
  lines = journal.lines().filter_map(line => line.strip_suffix(" couldn't be centered"))
  first = lines.first() else return ""
  "{first.cut(' ').0} {lines.map(line => line.last_bytes(1)).join("")}"
}

test "a jammed motor doesn't get the sound masses blamed" {
  set_time_limit(120s)
  (arguments, verdict) = each(
    ("--site 21 --fault w jammed-motor", "0:04:36 W"),
    ("--site 21 --fault u jammed-motor", "0:05:15 U"),
    ("--site 6 --warming -15 --fault v jammed-motor", "0:03:56 V"),
    ("--site 1 --warming 25 --fault u jammed-motor --fault w jammed-motor", "0:05:03 UW"),
    // This one passes the setup, and fails in routine centering.
    ("--site 1 --warming 25 --fault w jammed-motor", "0:10:22 W"),
  )
  visit = seismo(arguments)
  expect not_centered(visit.stderr) == verdict
  expect visit.exit_code == 1 and visit.stderr.ends_with("ready to carry\n")
}

// Each of these would fool a simpler way to tell a jammed mass from a sound one.
test "it tells jammed masses from sound ones, wherever they've drifted" {
  set_time_limit(120s)
  (arguments, jammed) = each(
    // V has drifted into its center by the end, just as a sound mass has drifted out.
    ("--site 25918 --fault w weak-damping", "V"),
    // One of them drifts through its center, and out on the other side.
    ("--site 512 --warming 40", "UW"),
    // Shaking scatters the sound masses just before the last round.
    ("--site 444360 --warming 40 --shake 299s 246s 2274", "V"),
    // Shaking that the detector has got used to makes a jammed mass seem to move.
    ("--site 11614 --warming -34 --shake 0s 50m 10", "UV"),
    // A sound mass is moved to and fro in shaking, and ends up where it was.
    ("--site 4025 --warming -3 --shake 41s 5m 2 --shake 103s 1m 32 --shake 157s 2s 41", "U"),
  )
  faults = jammed.lower_ascii().char_list().map(mass => " --fault {mass} jammed-motor").join("")
  expect not_centered(seismo("{arguments}{faults}").stderr).ends_with(" {jammed}")
}

test "a jammed motor and a loose clamp are each put down to their own mass" {
  visit = seismo("--site 21 --fault w jammed-motor --fault v slipping-clamp")
  expect not_centered(visit.stderr) == "0:04:36 W"
  expect visit.exit_code == 3
  expect visit.stderr.ends_with("  DO NOT CARRY: V isn't confirmed locked\n")
}

test "without the jammed motor, that site is centered in about a minute" {
  visit = seismo("--site 21 --record 1s")
  expect visit.exit_code == 0 and not visit.stderr.contains("FAULT")
  expect visit.stderr.contains("0:01:07  centered: U 36 mV, V 2 mV, W 11 mV\n")
}

test "a pulse that fails is repeated after another centering, and then reported" {
  visit = seismo("--fault w soft-spring")
  expect visit.exit_code == 1
  expect visit.stderr.lines().last_items(7)[..6] == [
    "0:01:26  the test pulse didn't pass, and will be repeated in calm",
    "0:01:35  centered: U -43 mV, V 87 mV, W -21 mV",
    "0:01:45  U responds well: period 5.11 s, damping 0.700, push 2000 mV",
    "0:01:45  V responds well: period 5.18 s, damping 0.705, push 1999 mV",
    "0:01:45  FAULT: W's response is out of range: period 5.98 s, damping 0.699, push 1998 mV",
    "0:01:45  locking",
  ]
}

// V's fault is why there's a third pulse, which is the one that the jolt spoils.
test "a soft spring doesn't get the masses that passed their pulse blamed" {
  visit = seismo("--site 9429 --fault v soft-spring --shake 90s 1s 375")
  expect visit.exit_code == 1 and visit.stderr.count("FAULT") == 1
  expect visit.stderr.contains("0:01:40  FAULT: V's response is out of range")
}

test "a jolt in a test pulse doesn't get a sound mass reported as faulty" {
  (arguments, lines) = each(
    (
      "--site 63 --fault u dead-coil --shake 97s 1s 40",
      "0:01:46  FAULT: U gave no clear response to the test pulse\n"
        + "0:01:46  V responds well: period 4.78 s, damping 0.717, push 2001 mV\n"
        + "0:01:46  W responds well: period 4.78 s, damping 0.669, push 2003 mV\n"
        + "0:01:46  locking",
    ),
    (
      "--site 215 --fault u weak-damping --shake 98400ms 200ms 171",
      "0:01:48  FAULT: U's response is out of range: period 4.88 s, damping 0.410, push 1997 mV\n"
        + "0:01:48  V responds well: period 4.93 s, damping 0.681, push 2001 mV\n"
        + "0:01:48  W responds well",
    ),
    (
      "--site 63 --shake 59s 1s 40 --shake 78s 1s 40 --shake 97s 1s 40",
      "0:01:46  V responds well: period 4.72 s, damping 0.748, push 2047 mV\n"
        + "0:01:46  FAULT: the ground shook too much to finish the setup",
    ),
  )
  visit = seismo(arguments)
  expect visit.exit_code == 1 and visit.stderr.contains(lines)
  expect visit.stderr.count("FAULT") == 1
}

fn shake_options(shakes: [Shake]) -> Text {
  shakes.map(shake => "--shake {shake.start} {shake.length} {shake.strength}").join(" ")
}

test "shaking that makes a sound motor seem to ignore a move doesn't fail the setup" {
  visit =
    seismo("--site 180 --warming -40 --record 1m {shake_options(trains(43s, 7s, 2000.0, 20, 38s))}")
  expect visit.exit_code == 0 and visit.stderr.contains("0:14:01  setup is finished, recording")
}

test "a motor that ignored only a move or two is in doubt, and its mass isn't named" {
  set_time_limit(120s)
  (arguments, lines) = each(
    (
      "--site 2356 --fault w jammed-motor --center-at 94s",
      "W 249 mV\n0:03:42  FAULT: W couldn't be centered\n0:03:42  V's motor is in doubt\n0:30:44",
    ),
    (
      "--site 2908 --fault u jammed-motor {shake_options(trains(12s, 2s, 100_000.0, 3, 79s))}",
      "unlocked\n0:03:50  FAULT: U couldn't be centered\n0:03:50  W's motor is in doubt\n0:03:50",
    ),
    (
      "--site 432 --fault u jammed-motor --fault v jammed-motor",
      "unlocked\n0:03:25  FAULT: V couldn't be centered\n0:03:25  U's motor is in doubt\n0:03:25",
    ),
    (
      "--site 1840 --warming -40 --fault w jammed-motor {shake_options(trains(45s, 25s, 1000.0, 3, 85s))}",
      "unlocked\n0:05:31  FAULT: W couldn't be centered\n0:05:31  V's motor is in doubt\n0:05:31",
    ),
    // V leaves its center only two moves before the end.
    (
      "--site 3629 --warming 2 --fault u jammed-motor --fault v jammed-motor",
      "unlocked\n0:05:15  FAULT: U couldn't be centered\n0:05:15  V's motor is in doubt\n0:05:15",
    ),
    (
      "--site 390 --fault v jammed-motor --fault w jammed-motor",
      "0:02:28  FAULT: V couldn't be centered\n0:02:28  FAULT: W couldn't be centered\n0:02:28",
    ),
  )
  visit = seismo(arguments)
  expect visit.exit_code == 1 and visit.stderr.contains("{lines}  locking\n")
}

// V's fault is why there's a second centering, which is the one that the trains keep undoing.
test "a soft spring and passing trains don't get three sound motors blamed" {
  visit = seismo("--site 16 --fault v soft-spring {shake_options(trains(75s, 20s, 1000.0, 12))}")
  expect visit.exit_code == 1 and visit.stderr.count("FAULT") == 1
  expect visit.stderr.contains("FAULT: V's response is out of range")
}

test "trains that keep postponing a routine centering don't make it fail" {
  visit =
    seismo("--site 18 --warming 40 --record 25m {shake_options(trains(150s, 38s, 100.0, 18))}")
  expect visit.exit_code == 0 and not visit.stderr.contains("FAULT")
  expect visit.stderr.count("centered: U") >= 2
}

// The noise becomes the background, so the pulses that it spoils seem to be in calm.
test "a steady noise that spoils the test pulse isn't blamed on sound masses" {
  arguments = each(
    "--site 46011 --warming 0 --shake 0s 2h 10",
    // W is faulty, but its last pulse leaves 7,500 counts unexplained.
    "--site 45060 --warming 31 --shake 22s 2h 13 --fault w weak-damping",
  )
  visit = seismo(arguments)
  expect visit.exit_code == 1 and visit.stderr.count("FAULT") == 1
  expect visit.stderr.contains("FAULT: the ground shook too much to finish the setup")
}

test "a faulty mass is still reported from a pulse that only blurred another" {
  jolts = "--shake 59s 1s 25 --shake 78s 1s 25 --shake 97s 1s 25"
  visit = seismo("--site 41 --fault u weak-damping {jolts}")
  expect visit.exit_code == 1
    and visit.stderr.lines().last_items(5)[..3] == [
      "0:01:44  FAULT: U's response is out of range: period 5.10 s, damping 0.398, push 1997 mV",
      "0:01:44  W responds well: period 4.93 s, damping 0.651, push 1952 mV",
      "0:01:44  FAULT: the ground shook too much to finish the setup",
    ]
}

test "a routine centering waits for calm, whether it's for drift or a time" {
  set_time_limit(120s)
  (arguments, lines) = each(
    (
      "--record 1h30m --shake 50m 10m 40",
      "0:52:52  routine centering is postponed while the ground shakes\n"
        + "1:00:13  routine centering, from U 1716 mV, V 2102 mV, W 1507 mV\n"
        + "1:00:35  centered: U 49 mV, V 13 mV, W -36 mV\n"
        + "1:31:07  locking\n"
        + "1:31:11  all three masses are confirmed locked: ready to carry",
    ),
    (
      "--center-at 10m --shake 9m 3m 40 --record 15m",
      "0:10:07  routine centering is postponed while the ground shakes\n"
        + "0:12:13  routine centering, from U 507 mV, V 725 mV, W 464 mV\n"
        + "0:12:32  centered: U -164 mV, V 38 mV, W 57 mV\n"
        + "0:16:07  locking",
    ),
  )
  visit = seismo(arguments)
  expect visit.exit_code == 0 and visit.stderr.contains(lines)
}

test "a routine centering that fails is tried again after half an hour" {
  set_time_limit(120s)
  visit = seismo("--warming 25 --fault w jammed-motor --record 50m")
  expect visit.exit_code == 1
  expect visit.stderr.lines().last_items(5)[..4] == [
    "0:10:22  FAULT: W couldn't be centered",
    "0:40:22  routine centering, from U 4470 mV, V 5069 mV, W 5654 mV",
    "0:44:08  FAULT: W couldn't be centered",
    "0:51:06  locking",
  ]
}

// The first shake swings the masses so far that a centering seems to be due.
test "an earlier earthquake doesn't hide that a centering is postponed" {
  visit = seismo("--warming 25 --record 9m --shake 3m 1m 3000 --shake 7m 5m 40")
  expect visit.stderr.contains("0:08:00  routine centering is postponed")
}

const cut_short = "  routine centering was cut short by the end of the recording\n"

test "a centering that's cut short is noted, and names a motor that ignored two moves" {
  set_time_limit(120s)
  jammed = "--fault w jammed-motor"
  (arguments, end, is_named, exit_code) = each(
    ("{jammed} --record 9m", "0:10:06", true, 1),
    ("{jammed} --site 2 --record 10m", "0:11:08", true, 1),
    ("{jammed} --record 10m --shake 9m 1h 40", "0:11:06", true, 1),
    ("{jammed} --fault v slipping-clamp --record 8m", "0:09:06", true, 3),
    // There's too little evidence against W's motor yet.
    ("{jammed} --record 7m", "0:08:06", false, 0),
    ("--site 5 --record 10m", "0:11:05", false, 0),
    // This one has paused for shaking.
    ("--record 10m --shake 475s 1h 40", "0:11:06", false, 0),
  )
  fault = if is_named { "{end}  FAULT: W couldn't be centered\n" } else { "" }
  visit = seismo("--warming 25 {arguments}")
  expect visit.stderr.contains("{end}{cut_short}{fault}{end}  locking\n")
  expect visit.stderr.count(cut_short) == 1 and visit.stderr.count("FAULT") == Int(is_named)
  expect visit.exit_code == exit_code
}

test "a centering that was postponed and never began isn't cut short" {
  visit = seismo("--warming 25 --record 10m --shake 6m 1h 40")
  expect visit.stderr.contains("0:08:00  routine centering is postponed while the ground shakes")
  expect not visit.stderr.contains(cut_short) and not visit.stderr.contains("FAULT")
  expect visit.exit_code == 0
}

test "a survey stops when it has enough, and says what it found and what it lost" {
  set_time_limit(120s)
  (arguments, line) = each(
    // A centering falls due in this one's last window.
    ("--warming 25 --survey 16", "0:07:56  resonance at 2.24 Hz, H/V 3.48"),
    ("--survey 30", "0:12:43  resonance at 2.24 Hz, H/V 3.51"),
    (
      "--site 3 --shake 5m 2m 40 --shake 10m 20s 100000 --survey 30",
      "0:16:05  survey: 30 of 30 windows, with 171 s lost to shaking, 19 s to clipping and 82 s "
        + "to adjusting",
    ),
    (
      "--site 2 --warming 40 --survey 30",
      "0:17:30  survey: 30 of 30 windows, with 0 s lost to shaking, 0 s to clipping and 337 s "
        + "to adjusting",
    ),
  )
  visit = seismo(arguments)
  expect visit.exit_code == 0 and visit.stderr.contains("\n{line}\n")
}

test "a survey that runs out of time is a fault, and has a resonance only with ten windows" {
  lost = "with 0 s lost to shaking, 0 s to clipping and 91 s to adjusting"
  longer = seismo("--site 4 --record 6m --survey 30")
  expect longer.exit_code == 1
    and longer.stderr.lines().last_items(5)[..4] == [
      "0:07:06  survey: 13 of 30 windows, {lost}",
      "0:07:06  resonance at 2.38 Hz, H/V 3.20",
      "0:07:06  FAULT: the survey is incomplete",
      "0:07:06  locking",
    ]

  shorter = seismo("--site 4 --record 4m --survey 10")
  expect shorter.exit_code == 1
    and shorter.stderr.lines().last_items(4)[..3] == [
      "0:05:06  survey: 7 of 10 windows, {lost}",
      "0:05:06  FAULT: the survey is incomplete",
      "0:05:06  locking",
    ]
}

test "a survey's lines take their place among a visit's other faults" {
  set_time_limit(120s)
  jammed = "--warming 25 --fault w jammed-motor"
  expect not seismo("--survey 10 --fault v dead-coil").stderr.contains("survey")
  expect seismo("--survey 10 --record 0s --fault v slipping-clamp").exit_code == 3

  cut = seismo("{jammed} --record 9m --survey 1000")
  expect cut.stderr.contains("{cut_short}0:10:06  FAULT: W couldn't be centered\n0:10:06  survey")

  failed = seismo("{jammed} --survey 20")
  expect failed.exit_code == 1 and not_centered(failed.stderr) == "0:10:22 W"
  expect failed.stderr.contains("20 of 20 windows") and failed.stderr.count("FAULT") == 1
}

test "the curve replaces an old one" {
  with_tool(() => {
    write_file("curve.csv", "old\n".repeat(9999))
    expect run_command("--survey 30 --curve curve.csv").exit_code == 0
    saved = read_file("curve.csv") else panic("no curve")
    expect saved.starts_with("hertz,ratio,scatter\n0.500,1.011,1.942\n0.515,1.033,1.834\n")
    expect saved.count("\n") == 122 and saved.lines()[121].starts_with("16.000,")
  })
}

test "the curve is written just when there's a resonance" {
  set_time_limit(120s)
  (arguments, is_written, exit_code) = each(
    ("--site 4 --record 6m --survey 30", true, 1),
    ("--survey 10 --fault w slipping-clamp", true, 3),
    ("--site 4 --record 4m --survey 10", false, 1),
    ("--survey 10 --fault v seized-clamp", false, 1),
  )
  with_tool(() => {
    write_file("curve.csv", "old")
    visit = run_command("{arguments} --curve curve.csv")
    expect visit.exit_code == exit_code and visit.stderr.contains("resonance") == is_written
    expect (read_file("curve.csv") != "old") == is_written
  })
}

test "a curve that can't be written is a fault, though a loose mass matters more" {
  (fault, exit_code) = each(("", 1), (" --fault w slipping-clamp", 3))
  visit = seismo("--survey 10 --curve no-such-folder/curve.csv{fault}")
  expect visit.exit_code == exit_code
  expect visit.stderr.ends_with("\nseismo: the curve couldn't be written\n")
}

test "a curve needs a survey" {
  refused = seismo("--curve curve.csv")
  expect refused.exit_code == 2 and refused.stdout == "" and refused.stderr.contains("--survey")
}

test "a centering at the team's time takes the place of the one that drift would start" {
  set_time_limit(120s)
  visit = seismo("--record 1h --center-at 40m")
  expect visit.exit_code == 0
    and visit.stderr.lines()[5..9] == [
      "0:01:07  setup is finished, recording",
      "0:40:07  routine centering, from U 1399 mV, V 1742 mV, W 1233 mV",
      "0:40:28  centered: U 19 mV, V -14 mV, W -30 mV",
      "1:01:07  locking",
    ]
}

test "each time gets a centering, unless another serves it or it's held back" {
  set_time_limit(120s)
  (arguments, lines, exit_code) = each(
    (
      "--site 2 --center-at 20m --center-at 5m",
      "0:05:10  centered: U -159 mV, V 184 mV, W 23 mV\n"
        + "0:20:01  routine centering, from U 435 mV, V 767 mV, W 374 mV",
      0,
    ),
    ("--warming 0 --center-at 10m", "0:10:07  centered: U -107 mV, V 6 mV, W -112 mV", 0),
    (
      "--center-at 10m --center-at 605s --center-at 620s",
      "0:10:26  centered: U -153 mV, V 36 mV, W 61 mV\n0:31:07  locking",
      0,
    ),
    (
      "--center-at 30s --center-at 1h",
      "0:01:07  setup is finished, recording\n0:31:07  locking",
      0,
    ),
    (
      "--warming 25 --fault w jammed-motor --center-at 20m",
      "0:23:14  FAULT: W couldn't be centered",
      1,
    ),
    (
      "--survey 30 --center-at 10m",
      "0:14:51  survey: 30 of 30 windows, with 0 s lost to shaking, 0 s to clipping and 202 s "
        + "to adjusting",
      0,
    ),
    (
      "--survey 30 --center-at 750s",
      "0:01:07  setup is finished, recording\n0:12:43  survey: 30 of 30 windows",
      0,
    ),
  )
  visit = seismo(arguments)
  expect visit.exit_code == exit_code and visit.stderr.contains("\n{lines}")
}

test "a wrong option is told its limits" {
  refused = seismo("--warming 101")
  expect refused.exit_code == 2 and refused.stderr.contains("--warming: has to be from -100 to 100")
}

test "a wrong option unlocks nothing" {
  for arguments in [
    "--record -1s",
    "--record soon",
    "--warming 101",
    "--warming nan",
    "--shake 1m 1m",
    "--shake 1m 1m 0",
    "--shake -1m 1m 5",
    "--fault x dead-coil",
    "--survey 9",
    "--survey 1001",
    "--survey 10.5",
    "--survey",
    "--survey 10 --curve",
    "--center-at -1s",
    "--center-at 5m --center-at -1ms",
    "--center-at soon",
    "--center-at",
  ] {
    refused = seismo(arguments)
    expect refused.exit_code == 2 and refused.stdout == ""
  }
}
