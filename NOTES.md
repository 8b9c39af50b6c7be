# Notes

## Open questions about the spec
- **Does the first centering wait for shaking to end?** The spec postpones "later adjustments" and
  wants a short setup, so the first centering goes ahead at once. Only routine centering waits.
- **When is a sample no longer "affected"?** A spring's creep never quite ends. A sample counts as
  affected until the disturbance is below half a count, in the slowest instrument that the
  datasheet allows.
- **What confirms a lock?** A switch can close on a mass that's still free. So a mass is confirmed
  locked only if its switch stays closed and it stays still while the test coil pushes it.
- **Which instrument?** The spec gives no figures. Those in README.md are made up, after the
  5-second sensors that are used in soil surveys.

## Rules that must always hold
1. Routine centering never starts while the shaking detector is active.
2. Every sample that a motor or a test pulse affected is flagged, on all three channels.
3. I'm told that the instrument is ready to carry only after all three masses are confirmed locked.
4. Whatever goes wrong at a site, the command tries to lock the masses before it ends.
5. A sample with no marks is the ground's motion, from an instrument that was centered and passed
   its test pulse.

## Other rules
- Routine centering is due when a mass is more than 2 V from its center. It then centers every mass
  that's more than 200 mV out, since the marks cover all three channels anyway.
- Each move of a routine centering waits for calm, and not only the first. A move that has begun is
  finished, which takes at most 15 s.
- The detector comes on at 4 times the background, and goes off after 10 s below twice the
  background. It can't hear while a motor or the coil is on, and stays as it was. A mass that hits
  its stop can set it off.
- A lasting noise becomes the background over tens of minutes, so that a factory doesn't prevent
  centering for good. Strong shaking never does.
- No round of a routine centering begins in the last 24 s, so the recording ends on time.
- A centering fails after 14 rounds in calm. That happens with a jammed motor, a center that's
  beyond the screw's reach, or sometimes a temperature that changes by more than 1.5 °C a minute.
- If a routine centering fails, the recording goes on, the next try is half an hour later, and the
  exit code is 1.
- A mass passes its test with a period of 4.5 to 5.5 s, a damping of 0.6 to 0.8, a push of 1.5 to
  2.5 V, and a fit that leaves at most 15% of the motion unexplained. A pulse that fails is repeated
  in calm, after another centering, until three have failed in calm.
- A fault in the setup ends the visit with nothing recorded in service. So does shaking that still
  prevents the setup half an hour after arrival.
- A clamp that isn't confirmed is opened and closed again, for six tries in all.
- If the output can't be written, the recording stops, the masses are locked and the exit code is 1.
  A signal or a closed pipe ends the command at once, and it then never says "ready to carry".
