test "slices last at least an hour, unless the run is short" {
  expect [0s, 239m, 4h, 24h, 9000h].map(worked => slice_count(worked.micros()))
    == [2, 2, 4, 16, 1024]
}
