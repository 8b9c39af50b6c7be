# Notes

## Open questions about the spec
None.

## Rules that must always hold
1. Routine centering never starts while the shaking detector is active.
2. Every sample that a motor or a test pulse affected is flagged, on all three channels.
3. I'm told that the instrument is ready to carry only after all three masses are confirmed locked.
4. Whatever goes wrong at a site, the command tries to lock the masses before it ends. Only the
   signals that README.md warns of can prevent that.
5. A sample with no marks is the ground's motion, from an instrument that was centered and passed
   its test pulse.
6. A sound mass is never blamed for another mass's fault, within the limit that README.md gives:
   naming rests on evidence. Saying that a motor is in doubt isn't blame.
7. When a centering fails, I'm told of each mass that couldn't be centered. Saying that its motor is
   in doubt is enough.
8. Every routine centering that begins gets exactly one ending in the journal: centered, failed or
   cut short.
9. A sound mass is never named just because the recording ended.
10. The resonance and the curve never draw on a marked sample.
11. A survey passes as complete only with as many whole windows as I asked for.
12. A TIME of `--center-at` starts one centering at most, and never early.
13. Until the earliest TIME, the rows and the journal are those of the same visit without
    `--center-at`.
14. Saving the curve never replaces the file that the command is writing its rows or journal to.
15. No mass is reported as faulty from a pulse that left 5,000 counts or more of its motion
    unexplained.
16. When a centering fails after its 14 rounds, every mass with an ignored move standing against it
    is either named or said to be in doubt.

## Other rules
- The first centering doesn't wait for calm. Only routine centering does.
- A sample is affected until the disturbance is below half a count, in the slowest instrument that
  the datasheet allows.
- A switch alone doesn't confirm a lock. The mass also has to stay still while the coil pushes it.
- The instrument's figures are those in README.md and src/instrument.stet.
- Routine centering is due when a mass is more than 2 V from its center, or a TIME has come that
  isn't served yet. It then centers every mass that's more than 200 mV out, since the marks cover
  all three channels anyway.
- A TIME is served by the setup or the routine centering that ends at or after it, even one that
  fails. It's compared exactly, and not as the journal's whole seconds.
- A TIME that shaking or a survey's last window holds back stays due. In shaking it gets the usual
  "postponed" line, even if the recording then ends without serving it.
- Each move of a routine centering waits for calm, and not only the first. A move that has begun is
  finished, which takes at most 15 s.
- With all three masses on their stops the detector hears nothing, so one move may start to free
  them, even in strong shaking. The next move waits.
- The journal says "postponed" once for each spell of shaking in which a centering is due. Very
  strong shaking swings a mass past 2 V, so one may seem due and then not follow.
- The detector comes on at 4 times the background, and goes off after 10 s below twice the
  background. It can't hear while a motor or the coil is on, and stays as it was. A mass that hits
  its stop can set it off.
- A lasting noise becomes the background over tens of minutes, so that a factory doesn't prevent
  centering for good. Strong shaking never does, and at the loudest sites 8 times the hum is strong.
  While a mass is on its stop, even a mild noise may not become the background.
- No round of a routine centering begins in the last 24 s, so the recording ends on time.
- A centering fails after 14 rounds in calm. That happens with a jammed motor, a center that's
  beyond the screw's reach, or sometimes a temperature that changes by more than 1.5 °C a minute.
- A centering that fails names the masses whose motors have failed, by three or more ignored moves,
  once each, in the order U, V, W. If none has, it names those that are off center in its last
  round. A followed move cancels an ignored one, and can cancel just one in advance.
- If none has and the ground shook between those rounds, the centering doesn't fail, but begins its
  count again, with the ignored moves still standing. So trains can keep it going, and the samples
  marked `M`, until the drift slows.
- A motor in doubt doesn't count as named, or as having failed before.
- Shaking alone never gets a mass named, within the same limit as rule 6.
- A jammed mass whose motor was never tried isn't named, since it looks just like a sound one.
- A center beyond the screw's reach counts as a fault, so that mass is named. It can happen with no
  `--fault`, after an hour or more at a `--warming` near ±40.
- If a routine centering fails, the recording goes on, drift starts no other for half an hour, and
  the exit code is 1. A TIME still starts one. If that fails too, the half hour begins again, and if
  it succeeds, the half hour runs on.
- A routine centering is cut short however the recording ends, even if it had paused for shaking.
  One that was postponed and never began isn't. Its last move isn't judged unless a round followed.
- When a centering is cut short, moves that began on a stop take six to name a mass, unless it has
  failed before.
- A mass passes its test with a period of 4.5 to 5.5 s, a damping of 0.6 to 0.8, a push of 1.5 to
  2.5 V, and a fit that leaves at most 15% of the motion unexplained. A pulse that fails is repeated
  in calm, after another centering, until three have failed in calm. The journal then gives the last
  pulse in which a mass passed and all that didn't had figures out of range and under 5,000 counts
  unexplained, or else the last pulse.
- In that last pulse, a mass that failed with 5,000 counts or more unexplained isn't reported,
  whatever its figures. The journal says that the ground shook too much, though that mass may be
  faulty as well.
- A fault in the setup ends the visit with nothing recorded in service. So does shaking that still
  prevents the setup half an hour after arrival.
- Exit code 0 doesn't mean that any row is unmarked.
- A clamp that isn't confirmed is opened and closed again, for six tries in all.
- If the output can't be written, as on a full disk or a closed pipe, the recording stops, the
  masses are locked and the exit code is 1. A journal that's lost to a full disk changes nothing.
- Ctrl-C, SIGTERM, SIGHUP, SIGQUIT and SIGXCPU stop the recording and the output, and the masses are
  locked. A setup that's under way is finished first. The command ends within 10 s of real time,
  whether or not anything is reading the journal or the rows.
- A survey's last window is filling from its first sample on. So a move may still start just as the
  window before it is completed.
- While it's filling, no routine centering begins. One that had paused for shaking can still be
  centered or fail, since that takes no move. A round that would move it counts for nothing.
- The survey ends the recording at once, even in the middle of a round.
- If a write of the rows fails, the survey still counts the samples that were recorded until the
  recording stopped.
- The curve is written even if a mass is loose, and doesn't wait for a reader of the journal or the
  rows. FILE is replaced whole or not at all, so it can't be a pipe. /dev/stdout and /dev/stderr are
  written directly, and the curve then comes before the last rows or lines.
- Only those two names are let off. Any other name for a stream that goes to an ordinary file, such
  as /dev/fd/1, is refused like the file's own.
- FILE is looked at again just before it's saved. If it has become the rows' or the journal's file,
  or that can't be told, it's left alone, and the curve "couldn't be written".
- If the sensors don't move at all in a window, which the simulator never gives, H/V is "unknown".
