// When the command's routine centerings begin, and how they end.
import server/scenarios
import ../main { cut_short, seismo }

with scenarios

test "a routine centering waits for calm, whether it's for drift or a time" {
  set_time_limit(120s)
  (arguments, lines) = each(
    (
      "--record 1h30m --shake 50m 10m 40",
      "0:52:52  routine centering is postponed while the ground shakes\n"
        + "1:00:13  routine centering, from U 1716 mV, V 2102 mV, W 1507 mV\n"
        + "1:00:35  centered: U 49 mV, V 13 mV, W -36 mV\n"
        + "1:31:07  locking\n"
        + "1:31:11  all three masses are confirmed locked: ready to carry",
    ),
    (
      "--center-at 10m --shake 9m 3m 40 --record 15m",
      "0:10:07  routine centering is postponed while the ground shakes\n"
        + "0:12:13  routine centering, from U 507 mV, V 725 mV, W 464 mV\n"
        + "0:12:32  centered: U -164 mV, V 38 mV, W 57 mV\n"
        + "0:16:07  locking",
    ),
  )
  visit = seismo(arguments)
  expect visit.exit_code == 0 and visit.stderr.contains(lines)
}

// The first shake swings the masses so far that a centering seems to be due.
test "an earlier earthquake doesn't hide that a centering is postponed" {
  visit = seismo("--warming 25 --record 9m --shake 3m 1m 3000 --shake 7m 5m 40")
  expect visit.stderr.contains("0:08:00  routine centering is postponed")
}

test "a routine centering that fails is tried again after half an hour" {
  set_time_limit(120s)
  visit = seismo("--warming 25 --fault w jammed-motor --record 50m")
  expect visit.exit_code == 1
  expect visit.stderr.lines().last_items(5)[..4] == [
    "0:10:22  FAULT: W couldn't be centered",
    "0:40:22  routine centering, from U 4470 mV, V 5069 mV, W 5654 mV",
    "0:44:08  FAULT: W couldn't be centered",
    "0:51:06  locking",
  ]
}

test "a centering at the team's time takes the place of the one that drift would start" {
  set_time_limit(120s)
  visit = seismo("--record 1h --center-at 40m")
  expect visit.exit_code == 0
    and visit.stderr.lines()[5..9] == [
      "0:01:07  setup is finished, recording",
      "0:40:07  routine centering, from U 1399 mV, V 1742 mV, W 1233 mV",
      "0:40:28  centered: U 19 mV, V -14 mV, W -30 mV",
      "1:01:07  locking",
    ]
}

test "each time gets a centering, unless another serves it or it's held back" {
  set_time_limit(120s)
  (arguments, lines, exit_code) = each(
    (
      "--site 2 --center-at 20m --center-at 5m",
      "0:05:10  centered: U -159 mV, V 184 mV, W 23 mV\n"
        + "0:20:01  routine centering, from U 435 mV, V 767 mV, W 374 mV",
      0,
    ),
    ("--warming 0 --center-at 10m", "0:10:07  centered: U -107 mV, V 6 mV, W -112 mV", 0),
    (
      "--center-at 10m --center-at 605s --center-at 620s",
      "0:10:26  centered: U -153 mV, V 36 mV, W 61 mV\n0:31:07  locking",
      0,
    ),
    (
      "--center-at 30s --center-at 1h",
      "0:01:07  setup is finished, recording\n0:31:07  locking",
      0,
    ),
    (
      "--warming 25 --fault w jammed-motor --center-at 20m",
      "0:23:14  FAULT: W couldn't be centered",
      1,
    ),
    (
      "--survey 30 --center-at 10m",
      "0:14:51  survey: 30 of 30 windows, with 0 s lost to shaking, 0 s to clipping and 202 s "
        + "to adjusting",
      0,
    ),
    (
      "--survey 30 --center-at 750s",
      "0:01:07  setup is finished, recording\n0:12:43  survey: 30 of 30 windows",
      0,
    ),
  )
  visit = seismo(arguments)
  expect visit.exit_code == exit_code and visit.stderr.contains("\n{lines}")
}

test "a centering that's cut short is noted, and names a motor that ignored two moves" {
  set_time_limit(120s)
  jammed = "--fault w jammed-motor"
  (arguments, end, is_named, exit_code) = each(
    ("{jammed} --record 9m", "0:10:06", true, 1),
    ("{jammed} --site 2 --record 10m", "0:11:08", true, 1),
    ("{jammed} --record 10m --shake 9m 1h 40", "0:11:06", true, 1),
    ("{jammed} --fault v slipping-clamp --record 8m", "0:09:06", true, 3),
    // There's too little evidence against W's motor yet.
    ("{jammed} --record 7m", "0:08:06", false, 0),
    ("--site 5 --record 10m", "0:11:05", false, 0),
    // This one has paused for shaking.
    ("--record 10m --shake 475s 1h 40", "0:11:06", false, 0),
  )
  fault = if is_named { "{end}  FAULT: W couldn't be centered\n" } else { "" }
  visit = seismo("--warming 25 {arguments}")
  expect visit.stderr.contains("{end}{cut_short}{fault}{end}  locking\n")
  expect visit.stderr.count(cut_short) == 1 and visit.stderr.count("FAULT") == Int(is_named)
  expect visit.exit_code == exit_code
}

test "a centering that was postponed and never began isn't cut short" {
  visit = seismo("--warming 25 --record 10m --shake 6m 1h 40")
  expect visit.stderr.contains("0:08:00  routine centering is postponed while the ground shakes")
  expect not visit.stderr.contains(cut_short) and not visit.stderr.contains("FAULT")
  expect visit.exit_code == 0
}
