test "a track is counted in its run, bin and half, or under its reason" {
  var tally = Tally.new(2, [2, 4])
  tally.add(:binned(Sighting { run: 1, bin: 0, slice: 1 }))
  tally.add(:binned(Sighting { run: 1, bin: 1, slice: 2 }))
  tally.add(:rejected(:detector_off))

  expect tally.tracks_read == 3
  expect Reason.all.map(reason => tally.rejections.count(reason)) == [0, 0, 0, 1, 0, 0, 0]
  expect tally.runs == [
    RunCounts { first_half: [0, 0], second_half: [0, 0], slices: [0, 0] },
    RunCounts { first_half: [1, 0], second_half: [0, 1], slices: [0, 1, 1, 0] },
  ]
}
