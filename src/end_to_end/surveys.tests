// What the command reports of a survey, and the curve that it saves.
import server/scenarios { read_file, run_command, write_file }
import ../main { cut_short, not_centered, seismo, with_tool }

with scenarios

test "a survey stops when it has enough, and says what it found and what it lost" {
  set_time_limit(120s)
  (arguments, line) = each(
    // A centering falls due in this one's last window.
    ("--warming 25 --survey 16", "0:07:56  resonance at 2.24 Hz, H/V 3.48"),
    ("--survey 30", "0:12:43  resonance at 2.24 Hz, H/V 3.51"),
    (
      "--site 3 --shake 5m 2m 40 --shake 10m 20s 100000 --survey 30",
      "0:16:05  survey: 30 of 30 windows, with 171 s lost to shaking, 19 s to clipping and 82 s "
        + "to adjusting",
    ),
    (
      "--site 2 --warming 40 --survey 30",
      "0:17:30  survey: 30 of 30 windows, with 0 s lost to shaking, 0 s to clipping and 337 s "
        + "to adjusting",
    ),
  )
  visit = seismo(arguments)
  expect visit.exit_code == 0 and visit.stderr.contains("\n{line}\n")
}

test "a survey that runs out of time is a fault, and has a resonance only with ten windows" {
  lost = "with 0 s lost to shaking, 0 s to clipping and 91 s to adjusting"
  longer = seismo("--site 4 --record 6m --survey 30")
  expect longer.exit_code == 1
    and longer.stderr.lines().last_items(5)[..4] == [
      "0:07:06  survey: 13 of 30 windows, {lost}",
      "0:07:06  resonance at 2.38 Hz, H/V 3.20",
      "0:07:06  FAULT: the survey is incomplete",
      "0:07:06  locking",
    ]

  shorter = seismo("--site 4 --record 4m --survey 10")
  expect shorter.exit_code == 1
    and shorter.stderr.lines().last_items(4)[..3] == [
      "0:05:06  survey: 7 of 10 windows, {lost}",
      "0:05:06  FAULT: the survey is incomplete",
      "0:05:06  locking",
    ]
}

test "a survey's lines take their place among a visit's other faults" {
  set_time_limit(120s)
  jammed = "--warming 25 --fault w jammed-motor"
  expect not seismo("--survey 10 --fault v dead-coil").stderr.contains("survey")
  expect seismo("--survey 10 --record 0s --fault v slipping-clamp").exit_code == 3

  cut = seismo("{jammed} --record 9m --survey 1000")
  expect cut.stderr.contains("{cut_short}0:10:06  FAULT: W couldn't be centered\n0:10:06  survey")

  failed = seismo("{jammed} --survey 20")
  expect failed.exit_code == 1 and not_centered(failed.stderr) == "0:10:22 W"
  expect failed.stderr.contains("20 of 20 windows") and failed.stderr.count("FAULT") == 1
}

test "the curve replaces an old one" {
  with_tool(() => {
    write_file("curve.csv", "old\n".repeat(9999))
    expect run_command("--survey 30 --curve curve.csv").exit_code == 0
    saved = read_file("curve.csv") else panic("no curve")
    expect saved.starts_with("hertz,ratio,scatter\n0.500,1.011,1.942\n0.515,1.033,1.834\n")
    expect saved.count("\n") == 122 and saved.lines()[121].starts_with("16.000,")
  })
}

test "the curve is written just when there's a resonance" {
  set_time_limit(120s)
  (arguments, is_written, exit_code) = each(
    ("--site 4 --record 6m --survey 30", true, 1),
    ("--survey 10 --fault w slipping-clamp", true, 3),
    ("--site 4 --record 4m --survey 10", false, 1),
    ("--survey 10 --fault v seized-clamp", false, 1),
  )
  with_tool(() => {
    write_file("curve.csv", "old")
    visit = run_command("{arguments} --curve curve.csv")
    expect visit.exit_code == exit_code and visit.stderr.contains("resonance") == is_written
    expect (read_file("curve.csv") != "old") == is_written
  })
}

test "a curve that can't be written is a fault, though a loose mass matters more" {
  (fault, exit_code) = each(("", 1), (" --fault w slipping-clamp", 3))
  visit = seismo("--survey 10 --curve no-such-folder/curve.csv{fault}")
  expect visit.exit_code == exit_code
  expect visit.stderr.ends_with("\nseismo: the curve couldn't be written\n")
}
