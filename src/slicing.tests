test "slices last at least an hour, unless the run is short" {
  expect [0s, 239m, 4h, 24h, 9000h].map(worked => Slicing.of(worked.micros()).count)
    == [2, 2, 4, 16, 1024]
}

test "a slice ends just after its last microsecond" (before: u32, after: u32, halvings: u8) {
  slicing = Slicing { worked: Int(before) + 1 + Int(after), count: 2 << (halvings % 10) }
  slice = slicing.slice_at(before)
  expect slicing.slice_at(slicing.end_of(slice) - 1) == slice
  expect slicing.slice_at(slicing.end_of(slice)) > slice
}
