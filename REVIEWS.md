# Reviews

## 2027-01-08, at 39e053a: three bugs

Tried on the built program, with no fault found:
- 1,500 random surveys with `--split`, `--broad`, `--margin` and `--bins`, against a model of the
  halves, regions, patches and verdicts. RUNS and TRACKS were the same with and without `--split`.
- The edges of TIME and the other options. Files with a byte-order mark, CR LF, quotes, spaces, odd
  names or extra cells. Pipes, links, copies, a file cut short, and a full disk for the output.

Below, bins are 1 degree, detectors are upright, and counts are tracks for each bin.

### Bugs, worst first

**1. A broad fault of the first campaign alone is a CANDIDATE, "in both", with no warning.**
The pyramid is solid, and its rates are right. In March, 8 by 8 bins get 6% too many. April is clean.

```python
import random
random.seed(2)
bins = [(x, y) for x in range(20) for y in range(20)]
def write(name, *rows): open(name + ".csv", "w").write("\n".join(rows) + "\n")
def tracks():
    for run, month in ("r1", 3), ("r2", 4):
        for x, y in bins:
            rate, hour = 5.3 if run == "r1" and x < 8 and y < 8 else 5, 0
            while (hour := hour + random.expovariate(rate)) < 600:
                day, at = divmod(int(hour * 60), 1440)
                yield f"{run},2026-0{month}-{day + 1:02}T{at // 60:02}:{at % 60:02}:00Z,{x}.5,{y}.5"
write("rates", "setup,east_from,east_to,north_from,north_to,per_hour",
      *(f"a,{x},{x + 1},{y},{y + 1},5" for x, y in bins))
write("runs", "run,setup,azimuth,tilt,roll", "r1,a,0,0,0", "r2,a,0,0,0")
write("working", "run,start,end", "r1,2026-03-01T00:00:00Z,2026-03-26T00:00:00Z",
      "r2,2026-04-01T00:00:00Z,2026-04-26T00:00:00Z")
write("tracks", "run,time,x_angle,y_angle", *tracks())
```

- *Right answer:* with `--split 2026-04-01T00:00:00Z`, no candidate. The option is there so that a
  first campaign's fault can't pass as "in both". April has 192,608 tracks in those 64 bins for 192,000
  expected, which is no excess. This isn't among README.md's ways for a solid pyramid to give one.
- *What it did:* "1 candidate", of 37 of those bins, with `p anywhere` 2.2e-48, early +6.8%, late +1.0%
  and "in both". Of 100 such surveys, 65 gave a CANDIDATE, with or without `--split`, though April was
  an excess in the 64 bins in just 2. With no fault, none did. With a fifth of the tracks and a fault
  of 16%, 3 did. The verdict does follow README.md's steps, so it's the check itself that falls short.

**2. A perfectly steady run is rejected as unstable if its tracks' times are coarse.**
One bin has a rate of 100. One run works from 00:00 to 10:00, with exactly 100 tracks at each of 00:00,
01:00 and so on to 09:00, as from a detector that's read out hourly.

- *Right answer:* the run is kept, since every hour has the same count. README.md asks for no
  precision of time, and `slice_count`'s comment says that coarse timestamps don't look unsteady.
- *What it did:* "rejected: 160.0 an hour in working hours 5.0 to 6.3, and 91.4 an hour otherwise",
  and exit code 1. An 18-hour run with 2,000 tracks every ten minutes is rejected too, while a 16-hour
  one is kept. With its times cut to the hour, README.md's example loses all five runs and its chamber.
  Times to the minute were fine.

**3. Many short runs with a noisy spell take minutes.** This needs an unusual number of runs.
One setup has 10 by 10 bins at a rate of 12, and a run for each minute of 180 days (259,200 runs, and
6 million tracks). A run's tracks are Poisson, with a mean of 60 for the first 18 days and then of 20.

- *Right answer:* seconds. With a mean of 20 throughout, it takes 2.6 s.
- *What it did:* 219 s. On one bin, 30 days took 5 s, 90 days 43 s, and 180 days 166 s.

### For the owner to decide

Each of these follows the rules as written, and could hurt a user. Each was run.

A solid pyramid gave a CANDIDATE with no warning, in ways that README.md doesn't spell out:
- **Servicing changes the whole view a little.** On 20 by 20 bins, each half expects 500. The early has
  490, with a fault of 530 in 7 by 7 bins, and the late has 510 everywhere. With `--split --broad 7` the
  patch is "in both", though the late half is flat. With Poisson counts, that was 68 surveys of 100.
  With the view right in both halves and a fault of 540, it was still 17. NOTES.md has both halves
  raised by the same fraction. Should each be raised by its own?
- **The halves show different bins.** Each expects 500. One bin has 700 early only, and its neighbor 700
  late only, as when a noisy channel moves with the detector. They're one region, "in both".
- **One passing fault is in both halves through two setups.** Setup a's run is under way at TIME, and
  b's begins then. Both have a noisy bin for the 100 hours after TIME, and that's "in both".
- **One setup's fault is near the tolerance.** Each of two expects 3,000. In 5 by 5 bins, a has 3,180
  and b has 3,000. The region stands, although b has as much data and shows nothing.
- **Dead bins hide low rates.** All of 20 by 20 bins get 1,040 for 1,000, but for a dead row. The whole
  view is then 1.2% low, so nothing is raised, and `--broad 11` gives 5 candidates.

It also did in the ways that README.md lists: a 20-hour fault across the middle of 1,000 hours, a fault
through 40 runs of an hour, rates 8% low in 3 by 3 bins, a lopsided detector given a half turn, and a
second setup with too little data. Doubling a file's rows gave one too, with a warning that blames the rates.

With `--split`, **runs that take turns aren't kept whole,** which is NOTES.md's open question. Run r1
works for 200 hours before TIME and 200 more after r2, with one bin 50% high throughout. Run r2 is the
only one that began at TIME or after, and its 100 hours are clean. The ticket's whole runs would leave
that `unconfirmed`. The program gives a CANDIDATE, with its warning that r1 is in both halves.

A real chamber was lost:
- A chamber of 2 by 2 bins at +30% is `unconfirmed` if a bin beside it is doubled in one half.
- With `--split`, one at +60% is `unconfirmed`, with no warning, if the late half is an hour long, or
  its only setup doesn't see the chamber, or sees no bin at all.
- If servicing adds 10% to the rate, the second campaign is rejected, and the late half is warned of as empty.
- `--broad 9` misses a chamber of +5% that fills 81 of 100 bins, and the warning blames the rates.

## 2027-01-08, at 0eb20b1: two more bugs

The code is the same as above, so those three bugs stand. This review looked elsewhere.

Tried on the built program, with no fault found:
- 1,200 random surveys with tilted and rolled detectors and offset, oblong grids, against a model of
  the rotations, each track's fate and which runs are kept. Shuffling every file's rows, and dividing
  the tracks between two files in another way, changed nothing in `--bins`.
- Odd spellings of times and numbers, CR alone, blank rows, huge cells, and files that end in zeros.
- A million working periods (1 s), 360 setups on 10,000 bins (3 s), 20,000 runs that take turns (3 s),
  and 202,500 bins (4 s, or 18 s with `--broad 51`).

### Bugs, worst first

**1. A chamber that both setups show is `unconfirmed`, and the report says that only one shows it.**
No detector has a fault, and the rates are right. Setups a and b both see a chamber of +6% in 9 by 9
bins. Setup b also sees a strong one, 10 degrees away, as it might a known gallery. Use `--broad 9`.

```python
import random
random.seed(1)
views = {"a": (range(0, 30), 0.5), "b": (range(20, 50), 0.25)}
bins = [(s, x, y, rate) for s, (xs, rate) in views.items() for x in xs for y in range(30)]
def write(name, *rows): open(name + ".csv", "w").write("\n".join(rows) + "\n")
def tracks():
    for s, x, y, rate in bins:
        hour, more = 0, 1.06 if 21 <= x < 30 and y < 9 else 1.5 if 40 <= x < 45 and y < 20 else 1
        while (hour := hour + random.expovariate(rate * more)) < 600:
            day, at = divmod(int(hour * 60), 1440)
            yield f"{s},2026-03-{day + 1:02}T{at // 60:02}:{at % 60:02}:00Z,{x}.5,{y}.5"
write("rates", "setup,east_from,east_to,north_from,north_to,per_hour",
      *(f"{s},{x},{x + 1},{y},{y + 1},{rate}" for s, x, y, rate in bins))
write("runs", "run,setup,azimuth,tilt,roll", *(f"{s},{s},0,0,0" for s in views))
write("working", "run,start,end", *(f"{s},2026-03-01T00:00:00Z,2026-03-26T00:00:00Z" for s in views))
write("tracks", "run,time,x_angle,y_angle", *tracks())
```

- *Right answer:* two candidates, and no word of a dispute. In the patch's bins, a has 25,901 tracks for
  24,300 (+6.6%), and b has 12,768 for 12,150 (+5.1%, or over five standard deviations). NOTES.md's rule 7
  says that a patch "that the other setups also show" keeps its verdict.
- *What it did:* "1 candidate". The patch has `p anywhere` 3.2e-9 and is "in both", but is `unconfirmed`:
  "patch 1 is an excess only with setup a, and the other setups disagree." That sends the team looking
  for a fault in a. With seeds 1 to 100, 86 got such a warning, and 77 had no candidate at the faint
  chamber. Without setup b, or without the strong chamber, all 100 had one, and none got the warning.
- It also happens if b is a follow-up that sees just the chamber's bins, or has one very noisy bin far
  away. In those two, both setups had exactly the same excess in the patch.
- The verdict follows step 7 and the ticket for `--broad`, so those conflict with rule 7. README.md says
  that raised rates can weaken a chamber, but not that they can turn a setup that agrees against it.

**2. A setup takes twice the memory that README.md allows.** This is minor.
Give `--rates` 100 setups with 10,000 bins each, with one run and no tracks.

- *Right answer:* about 80 MB, since "each setup needs up to about 80 bytes a bin".
- *What it did:* it peaked at 160 MB. With 360 setups and a run for each, it was 568 MB.

### For the owner to decide

Each of these follows the rules as written, and could hurt a user. Each was run.

A solid pyramid gave a CANDIDATE with no warning:
- **The whole view is under 1% above its rates,** as the weather alone could make it. With 10 by 10 bins
  that expect 30,720 and get 0.8% more, each of 10 surveys gave 1 to 4 candidates. The warning begins at
  1%, however many tracks there are. Where it was tried, `--margin 1` removed them.
- **The same 0.8% lets a setup back up another's fault.** Two setups expect 3,000 in each of 30 by 30
  bins, and a has 3,900 in 5 by 5 of them. If b has 3,000 everywhere, that's `unconfirmed`. If it has
  3,024 everywhere, it's a CANDIDATE, at +30% against +0.8%. Halves can be "unequal", but setups can't.
- **A fault comes back.** A run of 1,000 hours expects 1,000 in each of 20 by 20 bins. One bin has 100
  more at one instant of hour 100, and again at hour 800. That's "in both". README.md doesn't list it.

The faulty run was kept and the good one rejected, since it was a little longer (510 hours against 490).
Each of 10 by 10 bins has a rate of 1, and the only warning blames the rates:
- If the longer run has one bin at 11 times its rate, that bin is a CANDIDATE. The run that matches the
  rates, and shows nothing there, is rejected.
- If the longer run has one track in all, it's kept. The other is rejected, since "its setup usually has
  2.0e-3 an hour", and its chamber of +50% is lost.

Data was left out with little or no notice:
- **An option that's given twice keeps only its last value.** With `--rates west.csv --rates east.csv`,
  a chamber in the west is lost, with "0 candidates" and no warning. Its tracks are under `no expected
  rate`. `--working` does the same. Files of tracks add up, so a user may expect these to.
- **`--bins` says nothing of rejected runs.** With one of two runs rejected, standard error is empty.
  With all of them rejected, it prints just the header, and exits with 1 with no message.
- **Other columns aren't quite ignored.** A note of `12" tube`, or of `20°C` in Latin-1, makes a track
  unreadable, and makes any other file be refused. Two ignored columns of one name do only the latter.
