// These tests run the real main, with options that it refuses.
import server/scenarios
import ./main { seismo }

with scenarios

test "a wrong option unlocks nothing" {
  for arguments in [
    "--record -1s",
    "--record soon",
    "--warming 101",
    "--warming nan",
    "--shake 1m 1m",
    "--shake 1m 1m 0",
    "--shake -1m 1m 5",
    "--fault x dead-coil",
    "--survey 9",
    "--survey 1001",
    "--survey 10.5",
    "--survey",
    "--survey 10 --curve",
    "--center-at -1s",
    "--center-at 5m --center-at -1ms",
    "--center-at soon",
    "--center-at",
  ] {
    refused = seismo(arguments)
    expect refused.exit_code == 2 and refused.stdout == ""
  }
}

test "a wrong option is told its limits" {
  refused = seismo("--warming 101")
  expect refused.exit_code == 2 and refused.stderr.contains("--warming: has to be from -100 to 100")
}

test "a curve needs a survey" {
  refused = seismo("--curve curve.csv")
  expect refused.exit_code == 2 and refused.stdout == "" and refused.stderr.contains("--survey")
}
