// Which masses the command names when a centering fails, and which it doesn't.
import server/scenarios
import ../fakes { trains }
import ../main { has_one_fault, not_centered, seismo }
import ../simulator/ground { Shake }

with scenarios

fn shake_options(shakes: [Shake]) -> Text {
  shakes.map(shake => "--shake {shake.start} {shake.length} {shake.strength}").join(" ")
}

test "a jammed motor doesn't get the sound masses blamed" {
  set_time_limit(120s)
  (arguments, verdict) = each(
    ("--site 21 --fault w jammed-motor", "0:04:36 W"),
    ("--site 21 --fault u jammed-motor", "0:05:15 U"),
    ("--site 6 --warming -15 --fault v jammed-motor", "0:03:56 V"),
    ("--site 1 --warming 25 --fault u jammed-motor --fault w jammed-motor", "0:05:03 UW"),
    // This one passes the setup, and fails in routine centering.
    ("--site 1 --warming 25 --fault w jammed-motor", "0:10:22 W"),
  )
  visit = seismo(arguments)
  expect not_centered(visit.stderr) == verdict
  expect visit.exit_code == 1 and visit.stderr.ends_with("ready to carry\n")
}

test "without the jammed motor, that site is centered in about a minute" {
  visit = seismo("--site 21 --record 1s")
  expect visit.exit_code == 0 and not visit.stderr.contains("FAULT")
  expect visit.stderr.contains("0:01:07  centered: U 36 mV, V 2 mV, W 11 mV\n")
}

// Each of these would fool a simpler way to tell a jammed mass from a sound one.
test "it tells jammed masses from sound ones, wherever they've drifted" {
  set_time_limit(120s)
  (arguments, jammed) = each(
    // V has drifted into its center by the end, just as a sound mass has drifted out.
    ("--site 25918 --fault w weak-damping", "V"),
    // One of them drifts through its center, and out on the other side.
    ("--site 512 --warming 40", "UW"),
    // Shaking scatters the sound masses just before the last round.
    ("--site 444360 --warming 40 --shake 299s 246s 2274", "V"),
    // Shaking that the detector has got used to makes a jammed mass seem to move.
    ("--site 11614 --warming -34 --shake 0s 50m 10", "UV"),
    // A sound mass is moved to and fro in shaking, and ends up where it was.
    ("--site 4025 --warming -3 --shake 41s 5m 2 --shake 103s 1m 32 --shake 157s 2s 41", "U"),
  )
  faults = jammed.lower_ascii().char_list().map(mass => " --fault {mass} jammed-motor").join("")
  expect not_centered(seismo("{arguments}{faults}").stderr).ends_with(" {jammed}")
}

test "a jammed motor and a loose clamp are each put down to their own mass" {
  visit = seismo("--site 21 --fault w jammed-motor --fault v slipping-clamp")
  expect not_centered(visit.stderr) == "0:04:36 W"
  expect visit.exit_code == 3
  expect visit.stderr.ends_with("  DO NOT CARRY: V isn't confirmed locked\n")
}

test "a motor that ignored only a move or two is in doubt, and its mass isn't named" {
  set_time_limit(120s)
  jolts = shake_options(trains(12s, 2s, 100_000.0, 3, 79s))
  spells = shake_options(trains(45s, 25s, 1000.0, 3, 85s))
  (arguments, lines) = each(
    (
      "--site 2356 --fault w jammed-motor --center-at 94s",
      "W 249 mV\n0:03:42  FAULT: W couldn't be centered\n0:03:42  V's motor is in doubt\n0:30:44",
    ),
    (
      "--site 2908 --fault u jammed-motor {jolts}",
      "unlocked\n0:03:50  FAULT: U couldn't be centered\n0:03:50  W's motor is in doubt\n0:03:50",
    ),
    (
      "--site 432 --fault u jammed-motor --fault v jammed-motor",
      "unlocked\n0:03:25  FAULT: V couldn't be centered\n0:03:25  U's motor is in doubt\n0:03:25",
    ),
    (
      "--site 1840 --warming -40 --fault w jammed-motor {spells}",
      "unlocked\n0:05:31  FAULT: W couldn't be centered\n0:05:31  V's motor is in doubt\n0:05:31",
    ),
    // V leaves its center only two moves before the end.
    (
      "--site 3629 --warming 2 --fault u jammed-motor --fault v jammed-motor",
      "unlocked\n0:05:15  FAULT: U couldn't be centered\n0:05:15  V's motor is in doubt\n0:05:15",
    ),
  )
  visit = seismo(arguments)
  expect visit.exit_code == 1 and visit.stderr.contains("{lines}  locking\n")
}

test "two motors that have both failed are both named, and neither is in doubt" {
  visit = seismo("--site 390 --fault v jammed-motor --fault w jammed-motor")
  expect visit.exit_code == 1 and not visit.stderr.contains("in doubt")
  expect visit.stderr.lines().last_items(4)[..3] == [
    "0:02:28  FAULT: V couldn't be centered",
    "0:02:28  FAULT: W couldn't be centered",
    "0:02:28  locking",
  ]
}

test "shaking that makes a sound motor seem to ignore a move doesn't fail the setup" {
  shakes = shake_options(trains(43s, 7s, 2000.0, 20, 38s))
  visit = seismo("--site 180 --warming -40 --record 1m {shakes}")
  expect visit.exit_code == 0 and visit.stderr.contains("0:14:01  setup is finished, recording")
}

// V's fault is why there's a second centering, which is the one that the trains keep undoing.
test "a soft spring and passing trains don't get three sound motors blamed" {
  visit = seismo("--site 16 --fault v soft-spring {shake_options(trains(75s, 20s, 1000.0, 12))}")
  expect has_one_fault(visit, "FAULT: V's response is out of range")
}

test "trains that keep postponing a routine centering don't make it fail" {
  shakes = shake_options(trains(150s, 38s, 100.0, 18))
  visit = seismo("--site 18 --warming 40 --record 25m {shakes}")
  expect visit.exit_code == 0 and not visit.stderr.contains("FAULT")
  expect visit.stderr.count("centered: U") >= 2
}
