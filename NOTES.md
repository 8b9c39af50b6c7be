# Notes

## Open questions about the spec
- **Does the first centering wait for shaking to end?** The spec postpones "later adjustments" and
  wants a short setup, so the first centering goes ahead at once. Only routine centering waits.
- **When is a sample no longer "affected"?** A spring's creep never quite ends. A sample counts as
  affected until the disturbance is below half a count, in the slowest instrument that the
  datasheet allows.
- **What confirms a lock?** A switch can close on a mass that's still free. So a mass is confirmed
  locked only if its switch stays closed and it stays still while the test coil pushes it.
- **Which instrument?** The spec gives no figures. Those in README.md are made up, after the
  5-second sensors that are used in soil surveys.

## Rules that must always hold
1. Routine centering never starts while the shaking detector is active.
2. Every sample that a motor or a test pulse affected is flagged, on all three channels.
3. I'm told that the instrument is ready to carry only after all three masses are confirmed locked.
4. Whatever goes wrong at a site, the command tries to lock the masses before it ends.
5. A sample with no marks is the ground's motion, from an instrument that was centered and passed
   its test pulse.
