# Notes

## Open questions about the spec
None.

## Rules that must always hold
1. Routine centering never starts while the shaking detector is active.
2. Every sample that a motor or a test pulse affected is flagged, on all three channels. One with no
   marks is the ground's motion, from an instrument that was centered and passed its test pulse.
3. I'm told that the instrument is ready to carry only after all three masses are confirmed locked.
4. Whatever goes wrong at a site, the command tries to lock the masses before it ends. Only the
   signals that README.md warns of can prevent that.
5. Blame follows the evidence. A sound mass is never blamed for shaking or for another mass's fault,
   within the limit that README.md warns of, and never just because the recording ended. No mass is
   blamed from a pulse that left 5,000 counts or more of its motion unexplained. When a centering
   fails, I'm told of each mass that couldn't be centered, and after its 14 rounds, of each with an
   ignored move standing against it. Saying that its motor is in doubt is enough, and isn't blame.
6. Every routine centering that begins gets exactly one ending in the journal: centered, failed or
   cut short.
7. The resonance and the curve never draw on a marked sample, and a survey passes as complete only
   with as many whole windows as I asked for.
8. Saving the curve never replaces the file that the command is writing its rows or journal to.
9. A TIME of `--center-at` starts one centering at most, and never early, so the rows and the
   journal don't depend on the option until the earliest TIME.

## Other rules
### The setup and the locking
- The first centering doesn't wait for calm. A fault in the setup ends the visit with nothing
  recorded in service, as does shaking that still prevents it half an hour after arrival.
- A mass passes its pulse with a period of 4.5 to 5.5 s, a damping of 0.6 to 0.8, a push of 1.5 to
  2.5 V, and a fit that leaves at most 15% of the motion unexplained. A pulse that fails is repeated
  in calm, after another centering, until three have failed in calm.
- The journal then gives the last pulse in which a mass passed and all that didn't had figures out
  of range and under 5,000 counts unexplained, or else the last pulse. In place of a mass that
  failed with that many or more, it says that the ground shook too much, though that mass may be
  faulty as well.
- A clamp that isn't confirmed is opened and closed again, while the others stay closed.

### Shaking and the marks
- The detector comes on at 4 times the background, and goes off after 10 s below twice the
  background. It can't hear while a motor or the coil is on, and stays as it was. A mass that hits
  its stop can set it off.
- A lasting noise becomes the background over tens of minutes, so that a factory doesn't prevent
  centering for good. Strong shaking never does, and at the loudest sites 8 times the hum is strong.
- A sample is affected until the disturbance is below half a count, in the slowest instrument that
  the datasheet allows.

### Routine centering
- It centers every mass that's more than 200 mV out, since the marks cover all three channels
  anyway. If none is, both of its lines come at once, no motor runs and no row gains a mark.
- Each of its moves waits for calm, but one that has begun is finished, which takes at most 15 s.
  The journal says "postponed" once for each spell of shaking in which a centering is due. Very
  strong shaking swings a mass past 2 V, so one may seem due and then not follow.
- No round begins in the last 24 s, so the recording ends on time. No centering begins while a
  survey's last window is filling, which is from its first sample on. One that had paused can still
  be centered or fail then, but a round that would move it counts for nothing.
- A TIME stays due while it's held back. It's served by the setup or the centering that ends at or
  after it, even one that fails, and is compared exactly, not as the journal's whole seconds.
- If it fails, the exit code is 1, but the recording goes on. Drift starts no other for half an
  hour, though a TIME does. If that fails too, the half hour begins again, and otherwise it runs on.
- It's cut short however the recording ends, even if it had paused for shaking, but not if it was
  postponed and never began. Its last move isn't judged unless a round followed.

### When a mass is named
- A centering fails after 14 rounds in calm. That happens with a jammed motor, sometimes with a
  temperature that changes by more than 1.5 °C a minute, and with a center beyond the screw's reach.
  That counts as a fault, and an hour or more at a `--warming` near ±40 can cause it.
- Which masses are named depends on the ignored moves that stand against them. A followed move
  cancels an ignored one, and can cancel just one in advance. The names come in the order U, V, W,
  and then so do the doubts. A doubt doesn't count as having been named.

  | The centering | It names | It doubts |
  |-|-|-|
  | has had 14 rounds, and a motor has three | the masses with three | the others with any |
  | has had 14 rounds with no shaking between them, and no motor has three | the masses that are off center in the last round | the others with any |
  | is cut short | the masses with six, with two that didn't begin on a stop, or with two if they were named before | none |

  If no motor has three and the ground shook, the rounds are counted again, with the ignored moves
  still standing. So trains can keep a centering going, and the samples marked `M`, until the drift
  slows. A centering that's cut short counts as failed only if it names a mass.

### Surveys
- The survey ends the recording at once, even in the middle of a round. Its lines come however the
  recording ends, and count the samples until then even if a write failed, but don't come after a
  failed setup.
- A marked sample is lost to shaking if it has `S`, else to clipping if it has `C`, else to
  adjusting.
- If the sensors don't move at all in a window, which the simulator never gives, H/V is "unknown".
- The curve is written even if a mass is loose, and doesn't wait for a reader of the journal or the
  rows. FILE is replaced whole or not at all, so it can't be a pipe. If it can't be written, that's
  a fault.
- /dev/stdout and /dev/stderr are written directly, and the curve then comes before the last rows or
  lines. Any other name for a stream that goes to an ordinary file, such as /dev/fd/1, is refused
  like the file's own, before anything is unlocked.
- FILE is looked at again just before it's saved. If it has become the rows' or the journal's file,
  or that can't be told, it's left alone, and the curve "couldn't be written".

### Stopping
- If the rows can't be written, as on a full disk or a closed pipe, the recording stops, the masses
  are locked and the exit code is 1. A journal that's lost to a full disk changes nothing.
- A signal that stops the recording stops the rows too. A setup that's under way is finished first.
- With no signal, the visit waits for a slow reader. If standard error can't be opened a second
  time, even a line of the setup or the locking waits, for up to 5 s after a signal.
