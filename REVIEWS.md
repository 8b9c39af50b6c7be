# Reviews
Bugs 1 to 4 below have since been fixed, as have the curve that replaced the recording and SIGXCPU,
SIGUSR1 and SIGALRM. The owner has settled the other points, and bug 5, as the program has them.

## 2027-01-09, at 16985f6

### What I tried
- About 350,000 visits through the built program, with drawn or swept sites, warming from -40 to 40,
  faults, shaking, surveys and `--center-at`. Each was checked for which masses the journal names.
  The bugs below came from those. They're rare: 3 in 100,000 and 2 in 128,000 in the two broadest
  draws.
- 3,000 visits with and without `--center-at`. Nothing differed before the earliest TIME, rows that
  were unmarked in both agreed within 2 counts, and in calm no TIME was passed over.
- Odd and huge options, times at both ends of the recording, and a day with 8,640 times (1.6 s).
- `--curve` to a link, a folder, a pipe and /dev/stdout. Closed, full and shared outputs, and all
  four signals with stalled readers. These did what README.md says.

### Bugs
README.md says that `couldn't be centered` names just the masses whose motors don't bring them
there, "for `--warming` from -40 to 40, with or without shaking". All three bugs break that. Each
visit below exits with 1.

**1. A centering that `--center-at` starts blames a sound mass along with a jammed one.** It takes
no shaking, and the default warming.

    tmp/seismo --site 2356 --fault w jammed-motor --center-at 94s > /dev/null

    0:01:38  routine centering, from U 149 mV, V 128 mV, W 249 mV
    0:03:42  FAULT: V couldn't be centered
    0:03:42  FAULT: W couldn't be centered

Only W should be named, since V has no fault (NOTES.md, rule 6). With `89s` or `99s` it's W alone,
and without the fault all three are centered by 0:01:47. I saw it at nine sites. For example,
`--site 6692 --warming -6 --fault u jammed-motor --center-at 370s` names U and V.

**2. Shaking gets a mass named on an instrument with no fault at all.**

    tmp/seismo --site 180 --warming -40 \
      $(for t in $(seq 43 38 765); do echo --shake ${t}s 7s 2000; done) > /dev/null

    0:13:41  FAULT: V couldn't be centered

No mass should be named: "Shaking alone never gets a mass named" (NOTES.md). The last shake ends at
0:12:52, so the setup should go on and finish. The visit ends with nothing recorded in service.
`--site 466 --warming 40 --fault u dead-coil --fault w dead-coil`, with `--shake ${t}s 18s 1000` for
each t in `seq 54 48 486`, likewise says that U couldn't be centered, though its motor is sound.

**3. With shaking in the setup, a sound mass is blamed along with a jammed one.**

    tmp/seismo --site 1840 --warming -40 --fault w jammed-motor \
      --shake 45s 25s 1000 --shake 130s 25s 1000 --shake 215s 25s 1000 > /dev/null

    0:05:31  FAULT: V couldn't be centered
    0:05:31  FAULT: W couldn't be centered

Only W should be named (rule 6). Without the fault, the same visit passes its setup. At the default
warming, `--site 2908 --fault u jammed-motor`, with `--shake ${t}s 2s 100000` for t of 12, 91 and
170, names U and the sound W.

### For the owner to decide
None of these breaks a written rule, and README.md or NOTES.md admits most of them. Each could hurt
a team.

- **`--curve` can replace the recording.** `--survey 10 --curve a.csv > a.csv` exits with 0 and
  leaves only the curve. All the rows are lost, with no warning. Should it be refused?
- **A second Ctrl-C leaves the masses loose, and nothing says so.** With a stalled reader and two
  presses half a second apart, the journal's last line was `setup is finished, recording`.
- **A jammed motor can exit with 0,** as with `--warming 25 --fault w jammed-motor --record 7m`.
- **A sound mass is named when its center drifts out of reach, or too fast,** in the words that a
  jammed motor gets: `--site 226 --warming 40 --record 3h`, or `--warming 100`.
- **Long shaking becomes the background.** `--site 2 --warming 40 --record 3h --shake 2m 4h 40`
  postpones a centering at 0:06:32, and makes it at 0:57:05 with the ground shaking just as hard.
  I didn't manage to start a move by having all three masses on their stops.
- **A steady noise fails a sound instrument's setup,** at 55 of the sites 1 to 100 with
  `--shake 0s 3h 10`. The journal rightly blames the ground, but nothing is recorded in service.
- **A mass on its stop is reported as shaking.** With no `--shake`,
  `--site 24 --warming 40 --fault v jammed-motor --record 1h` says three times that centering "is
  postponed while the ground shakes". The sound U has also drifted to 8.4 V by then, in the half
  hour's rest after V's failure.
- **A TIME near the end can be dropped, or spoil the last rows for nothing.** In the default visit,
  which ends at 0:31:07, `--center-at 1850s` adds no line. `--center-at 1849s` begins a centering at
  0:30:49 that's then cut short. That's 18 s from the end, since the ticket's "last 24 s" only hold
  back a check that starts in them.

## 2027-01-09, a second review, at 03fdcfc
The code is the same as above, so those three bugs still stand.

### What I tried
I looked at the test pulse, the detector's background, the survey's figures and terminals.
- About 65,000 setups with coil and spring faults, in calm, in steady noise and with a short jolt
  during a pulse. Bug 4 came from those. In calm, every verdict was right.
- 39,000 jolts aimed at getting a nearly passable soft spring through its test. None passed.
- About 3,000 recordings of hours with a lasting noise, which led to bug 5, and 4,000 visits with
  trains and drawn jammed motors, in which no sound mass was named.
- 20,000 setups with two or three jammed motors, looking for one that's off center and isn't named.
  The one candidate had drifted to its center.
- 2,000 surveys with shaking and any warming. The windows and losses always matched the rows.
- A real terminal (Ctrl-C, Ctrl-\, Ctrl-S and a hang-up), a socket, a non-blocking pipe, `nohup`, a
  limit on file size, and stopping and continuing. These did what README.md says.

### Bugs
**4. A jolt during the test pulse gets a sound mass reported as faulty.** One second of shaking
does it, at the default warming.

    tmp/seismo --site 63 --fault u dead-coil --shake 97s 1s 40 > /dev/null

    0:01:46  FAULT: U gave no clear response to the test pulse
    0:01:46  V responds well: period 4.72 s, damping 0.748, push 2047 mV
    0:01:46  FAULT: W gave no clear response to the test pulse

Only U should be named (NOTES.md, rule 6). W has no fault, and without the jolt it "responds well".
Its line is word for word that of the dead coil, and nothing mentions shaking. I saw this in 35 of
about 52,000 visits with a jolt in the last pulse, with each of the three faults that a pulse finds,
as in `--site 215 --fault u weak-damping --shake 98400ms 200ms 171`, which blames V too.

With a jolt in each pulse, it happens to an instrument with no fault at all:

    tmp/seismo --site 63 --shake 59s 1s 40 --shake 78s 1s 40 --shake 97s 1s 40 > /dev/null

    0:01:46  FAULT: W gave no clear response to the test pulse

No mass should be named: "Shaking alone never gets a mass named" (NOTES.md). If the setup fails,
the journal should blame the ground. It exits with 1, and the team is told that W is broken.

**5. With a mass on its stop, a mild lasting noise prevents centering for good.**

    tmp/seismo --site 24 --warming 40 --fault v jammed-motor --record 8h --shake 1h 24h 5 > /dev/null

    1:14:26  routine centering is postponed while the ground shakes
    8:01:36  locking

NOTES.md says that "a lasting noise becomes the background over tens of minutes, so that a factory
doesn't prevent centering for good". This noise isn't too strong for that: without the fault, `S`
clears at 1:12:43 and a centering follows. With the fault, every row has `S` for seven hours, and
the sound U and W are never centered again, as they are with no noise. The harm is small here, since
V's stop marks those rows `C` anyway. A sound instrument can lose good rows, though only with a
noise that's nearly too strong: `--site 9 --record 24h --shake 2m 25h 10` clears `S` at 2:04:36, but
with `--warming 25` a mass reaches its stop first, and `S` lasts until 11:18:36.

### For the owner to decide
- **A recording with no usable row can look perfect.** `--site 3 --shake 2m 24h 10` marks every row
  of the recording, yet exits with 0, and the journal never mentions shaking. Should it say how much
  was marked, as a survey does?
- **Other signals leave the masses loose, with no line.** SIGUSR1, SIGALRM and SIGXCPU each end the
  command in the middle of the recording. README.md warns only of `kill -9` and a second Ctrl-C,
  and rule 4 says "whatever goes wrong".
