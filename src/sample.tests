const exact = Sample { range: Range { earliest: 5000, latest: 5000 }, asked_at: 100, heard_at: 100 }

test "a new sample is widened only for the rounding of the clock" {
  expect exact.range_at(100, 0) == Range { earliest: 4999, latest: 5001 }
}

test "after ten seconds at 200 ppm, a sample is two milliseconds wider on each side" {
  expect exact.range_at(10_000_100, 200) == Range { earliest: 10_002_999, latest: 10_007_002 }
}

test "a slow answer may have been read at any time since it was asked for" {
  slow = Sample { ..exact, heard_at: 400 }
  expect slow.range_at(400, 0) == Range { earliest: 4999, latest: 5301 }
}

test "the oldest sample and the largest drift don't overflow" {
  expect exact.range_at(1 << 53, 100_000).latest == 9_907_919_180_219_983
}
