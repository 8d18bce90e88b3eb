// Cuts a run's working time into equal slices, whose tracks show whether it was steady. Times here
// are microseconds of work since the run began.

const max_slices = 1024

pub data Slicing { worked: Int, count: Size }

// Halves the working time once, and then for as long as the slices last at least an hour.
pub fn Slicing.of(worked: Int) -> Slicing {
  var count: Size = 2
  while count < max_slices and worked / (2 * count) >= (1h).micros() { count *= 2 }
  Slicing { worked, count }
}

pub fn Slicing.slice_at(self, time: Int) -> Size { Size(i128(time) * @count / @worked) }

// The first time that `slice_at` puts past this slice. That rounds down, so this rounds up.
pub fn Slicing.end_of(self, slice: Size) -> Int {
  Int((i128(slice + 1) * @worked + @count - 1) / @count)
}
