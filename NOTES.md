# Notes

## Open questions about the spec
- **Do tracks have times?** The spec names only their angles. The program needs a time on each, to
  tell when its detector was off, whether its run was steady, and which half it belongs to. Emulsion
  films, which record no times, can't be analyzed.
- **What do the expected rates include?** The spec doesn't describe the detectors, so the program
  assumes nothing about their size or response. The team gives rates for each *setup*, which is one
  detector in one place and pointing one way, with all of that included.
- **Are detectors in different places pooled?** Yes, by direction alone, as the spec says. Detectors
  that are far apart see one chamber in different directions, and should be surveyed one at a time.
- **Must a candidate show in both halves?** The spec only says that regions are checked there. The
  program takes the safer reading, and a region that fails that check isn't a candidate.

## Rules that must always hold
1. Every track is counted once, in one direction bin or under one rejection reason.
2. Time when a detector was off never adds to expected counts.
3. A rejected run adds nothing to the map, neither its tracks nor its working time.
4. A region is called a candidate only after allowing for the number of directions examined, so a
   solid pyramid gives a candidate no more often than the false alarm rate that was asked for.
5. The two halves share no track and no working time, and together they are all of the kept data.
6. Tracks from one direction land in one bin, however their detectors were turned.
