test "a track is counted in its run, bin and part, or under its reason" {
  var tally = Tally.new(2, [(2, 2), (2, 4)])
  tally.add(:binned(Sighting { run: 1, bin: 0, part: 0, slice: 1 }))
  tally.add(:binned(Sighting { run: 1, bin: 1, part: 1, slice: 2 }))
  tally.add(:rejected(:detector_off))

  expect tally.tracks_read == 3
  expect Reason.all.map(reason => tally.rejections.count(reason)) == [0, 0, 0, 1, 0, 0, 0]
  expect tally.runs == [
    RunCounts { parts: [[0, 0], [0, 0]], slices: [0, 0] },
    RunCounts { parts: [[1, 0], [0, 1]], slices: [0, 1, 1, 0] },
  ]
}
