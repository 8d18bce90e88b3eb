import ./fixtures { survey_of }
import ./tally { Rejections }

test "the smallest rate for a microsecond, and the largest for ages, give usable expected counts" {
  expect expected_tracks(1e-100, 1).is_near(1e-100 / 3.6e9, 1e-120)
  expect expected_tracks(1e100, Int.max_value()) < 1e110
}

test "a bin is examined even if it was watched in only one half" {
  idle = Half { tracks: [0, 0], worked: [0, 0] }
  busy = Half { tracks: [7, 0], worked: [(1h).micros(), 0] }
  (early, late) = each((idle, busy), (busy, idle))
  pool = Pool { early, late, setup_tracks: [[7, 0], [0, 0]], rejections: Rejections.new() }
  expect bins_of(pool, survey_of([]).rates).map(bin => bin.whole())
    == [Count { observed: 7, expected: 10.0 }]
}
