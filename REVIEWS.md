# Reviews

## 2027-01-09, at 16985f6

### What I tried
- About 350,000 visits through the built program, with drawn or swept sites, warming from -40 to 40,
  faults, shaking, surveys and `--center-at`. Each was checked for which masses the journal names.
  The bugs below came from those. They're rare: 3 in 100,000 and 2 in 128,000 in the two broadest
  draws.
- 3,000 visits with and without `--center-at`. Nothing differed before the earliest TIME, rows that
  were unmarked in both agreed within 2 counts, and in calm no TIME was passed over.
- Odd and huge options, times at both ends of the recording, and a day with 8,640 times (1.6 s).
- `--curve` to a link, a folder, a pipe and /dev/stdout. Closed, full and shared outputs, and all
  four signals with stalled readers. These did what README.md says.

### Bugs
README.md says that `couldn't be centered` names just the masses whose motors don't bring them
there, "for `--warming` from -40 to 40, with or without shaking". All three bugs break that. Each
visit below exits with 1.

**1. A centering that `--center-at` starts blames a sound mass along with a jammed one.** It takes
no shaking, and the default warming.

    tmp/seismo --site 2356 --fault w jammed-motor --center-at 94s > /dev/null

    0:01:38  routine centering, from U 149 mV, V 128 mV, W 249 mV
    0:03:42  FAULT: V couldn't be centered
    0:03:42  FAULT: W couldn't be centered

Only W should be named, since V has no fault (NOTES.md, rule 6). With `89s` or `99s` it's W alone,
and without the fault all three are centered by 0:01:47. I saw it at nine sites. For example,
`--site 6692 --warming -6 --fault u jammed-motor --center-at 370s` names U and V.

**2. Shaking gets a mass named on an instrument with no fault at all.**

    tmp/seismo --site 180 --warming -40 \
      $(for t in $(seq 43 38 765); do echo --shake ${t}s 7s 2000; done) > /dev/null

    0:13:41  FAULT: V couldn't be centered

No mass should be named: "Shaking alone never gets a mass named" (NOTES.md). The last shake ends at
0:12:52, so the setup should go on and finish. The visit ends with nothing recorded in service.
`--site 466 --warming 40 --fault u dead-coil --fault w dead-coil`, with `--shake ${t}s 18s 1000` for
each t in `seq 54 48 486`, likewise says that U couldn't be centered, though its motor is sound.

**3. With shaking in the setup, a sound mass is blamed along with a jammed one.**

    tmp/seismo --site 1840 --warming -40 --fault w jammed-motor \
      --shake 45s 25s 1000 --shake 130s 25s 1000 --shake 215s 25s 1000 > /dev/null

    0:05:31  FAULT: V couldn't be centered
    0:05:31  FAULT: W couldn't be centered

Only W should be named (rule 6). Without the fault, the same visit passes its setup. At the default
warming, `--site 2908 --fault u jammed-motor`, with `--shake ${t}s 2s 100000` for t of 12, 91 and
170, names U and the sound W.

### For the owner to decide
None of these breaks a written rule, and README.md or NOTES.md admits most of them. Each could hurt
a team.

- **`--curve` can replace the recording.** `--survey 10 --curve a.csv > a.csv` exits with 0 and
  leaves only the curve. All the rows are lost, with no warning. Should it be refused?
- **A second Ctrl-C leaves the masses loose, and nothing says so.** With a stalled reader and two
  presses half a second apart, the journal's last line was `setup is finished, recording`.
- **A jammed motor can exit with 0,** as with `--warming 25 --fault w jammed-motor --record 7m`.
- **A sound mass is named when its center drifts out of reach, or too fast,** in the words that a
  jammed motor gets: `--site 226 --warming 40 --record 3h`, or `--warming 100`.
- **Long shaking becomes the background.** `--site 2 --warming 40 --record 3h --shake 2m 4h 40`
  postpones a centering at 0:06:32, and makes it at 0:57:05 with the ground shaking just as hard.
  I didn't manage to start a move by having all three masses on their stops.
- **A steady noise fails a sound instrument's setup,** at 55 of the sites 1 to 100 with
  `--shake 0s 3h 10`. The journal rightly blames the ground, but nothing is recorded in service.
- **A mass on its stop is reported as shaking.** With no `--shake`,
  `--site 24 --warming 40 --fault v jammed-motor --record 1h` says three times that centering "is
  postponed while the ground shakes". The sound U has also drifted to 8.4 V by then, in the half
  hour's rest after V's failure.
- **A TIME near the end can be dropped, or spoil the last rows for nothing.** In the default visit,
  which ends at 0:31:07, `--center-at 1850s` adds no line. `--center-at 1849s` begins a centering at
  0:30:49 that's then cut short. That's 18 s from the end, since the ticket's "last 24 s" only hold
  back a check that starts in them.
