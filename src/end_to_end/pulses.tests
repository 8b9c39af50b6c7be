// What the command reports of its test pulses.
import server/scenarios
import ../main { has_one_fault, seismo }

with scenarios

test "the journal gives each mass its own figures" {
  expect seismo("--record 1s").stderr.lines()[2..5] == [
    "0:01:07  U responds well: period 5.10 s, damping 0.702, push 2001 mV",
    "0:01:07  V responds well: period 5.19 s, damping 0.702, push 1997 mV",
    "0:01:07  W responds well: period 4.79 s, damping 0.700, push 2002 mV",
  ]
}

test "a pulse that fails is repeated after another centering, and then reported" {
  visit = seismo("--fault w soft-spring")
  expect visit.exit_code == 1
  expect visit.stderr.lines().last_items(7)[..6] == [
    "0:01:26  the test pulse didn't pass, and will be repeated in calm",
    "0:01:35  centered: U -43 mV, V 87 mV, W -21 mV",
    "0:01:45  U responds well: period 5.11 s, damping 0.700, push 2000 mV",
    "0:01:45  V responds well: period 5.18 s, damping 0.705, push 1999 mV",
    "0:01:45  FAULT: W's response is out of range: period 5.98 s, damping 0.699, push 1998 mV",
    "0:01:45  locking",
  ]
}

// V's fault is why there's a third pulse, which is the one that the jolt spoils.
test "a soft spring doesn't get the masses that passed their pulse blamed" {
  visit = seismo("--site 9429 --fault v soft-spring --shake 90s 1s 375")
  expect has_one_fault(visit, "0:01:40  FAULT: V's response is out of range")
}

test "a jolt in a test pulse doesn't get a sound mass reported as faulty" {
  (arguments, lines) = each(
    (
      "--site 63 --fault u dead-coil --shake 97s 1s 40",
      "0:01:46  FAULT: U gave no clear response to the test pulse\n"
        + "0:01:46  V responds well: period 4.78 s, damping 0.717, push 2001 mV\n"
        + "0:01:46  W responds well: period 4.78 s, damping 0.669, push 2003 mV\n"
        + "0:01:46  locking",
    ),
    (
      "--site 215 --fault u weak-damping --shake 98400ms 200ms 171",
      "0:01:48  FAULT: U's response is out of range: period 4.88 s, damping 0.410, push 1997 mV\n"
        + "0:01:48  V responds well: period 4.93 s, damping 0.681, push 2001 mV\n"
        + "0:01:48  W responds well",
    ),
    (
      "--site 63 --shake 59s 1s 40 --shake 78s 1s 40 --shake 97s 1s 40",
      "0:01:46  V responds well: period 4.72 s, damping 0.748, push 2047 mV\n"
        + "0:01:46  FAULT: the ground shook too much to finish the setup",
    ),
  )
  expect has_one_fault(seismo(arguments), lines)
}

// The noise becomes the background, so the pulses that it spoils seem to be in calm.
test "a steady noise that spoils the test pulse isn't blamed on sound masses" {
  arguments = each(
    "--site 46011 --warming 0 --shake 0s 2h 10",
    // W is faulty, but its last pulse leaves 7,500 counts unexplained.
    "--site 45060 --warming 31 --shake 22s 2h 13 --fault w weak-damping",
  )
  visit = seismo(arguments)
  expect has_one_fault(visit, "FAULT: the ground shook too much to finish the setup")
}

test "a faulty mass is still reported from a pulse that only blurred another" {
  jolts = "--shake 59s 1s 25 --shake 78s 1s 25 --shake 97s 1s 25"
  visit = seismo("--site 41 --fault u weak-damping {jolts}")
  expect visit.exit_code == 1
    and visit.stderr.lines().last_items(5)[..3] == [
      "0:01:44  FAULT: U's response is out of range: period 5.10 s, damping 0.398, push 1997 mV",
      "0:01:44  W responds well: period 4.93 s, damping 0.651, push 1952 mV",
      "0:01:44  FAULT: the ground shook too much to finish the setup",
    ]
}
