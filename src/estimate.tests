const limits = Limits { max_faulty: 1, max_drift_ppm: 1000, max_age_us: 5_000_000 }

fn heard(earliest: Int, latest: Int, at: Tick) -> Sample? {
  Sample { range: Range { earliest, latest }, asked_at: at, heard_at: at }
}

test "samples of different ages are brought to the same moment" {
  samples = [heard(0, 100, at: 0), heard(1_000_000, 1_000_100, at: 1_000_000), heard(9, 9, at: 9)]
  found = estimate(samples, Limits { ..limits, max_faulty: 0 }, 2_000_000)
  expect found.range == Range { earliest: 1_998_999, latest: 2_001_102 }
  expect found.standings == [:used, :used, :used]
}

test "a sample is dropped once it's older than the limit" {
  samples = [heard(0, 100, at: 0), heard(0, 100, at: 0), heard(0, 100, at: 1)]
  expect estimate(samples, limits, 5_000_000).range is not none
  expect estimate(samples, limits, 5_000_001)
    == Estimate { range: none, standings: [:silent, :silent, :used] }
}

test "a slow sample's age counts from when it was asked for" {
  slow = Sample { range: Range { earliest: 0, latest: 100 }, asked_at: 0, heard_at: 3_000_000 }
  expect estimate([slow, slow, slow], limits, 5_000_000).standings == [:used, :used, :used]
  expect estimate([slow, slow, slow], limits, 5_000_001).standings == [:silent, :silent, :silent]
}

test "before any clock is heard, the server is unsynchronized" {
  expect estimate([none, none, none], limits, 0).range is none
}

type Micros = Int where 0 <= it <= 1_000_000
type Lie = Int where -3000 <= it <= 3000
type Drift = Int where -1000 <= it <= 1000

// When one clock was read, how long the question and the answer took, and how it erred.
data Poll { at: Micros, there: u8, back: u8, below: u8, above: u8 }

// The proofs rest on `Sample.is_right`. This builds a world from a drifting clock instead.
test "the range has the true time, with a drifting clock and two liars in five" (
  polls: [Poll; 5],
  lies: [Lie; 2],
  drift: Drift,
  later: Micros,
) {
  start = 1_800_000_000_000_000
  now = 1_001_000 + later
  var samples = List<Sample?>()
  for i, poll in polls {
    read_at = 255 + poll.at
    shown = start + read_at * (1_000_000 + drift) / 1_000_000 + (lies.get(i) else 0)
    samples.push(Sample {
      range: Range { earliest: shown - poll.below, latest: shown + 1 + poll.above },
      asked_at: read_at - poll.there,
      heard_at: read_at + poll.back,
    })
  }

  found = estimate(samples, Limits { ..limits, max_faulty: 2 }, now)
  truth = start + now * (1_000_000 + drift) / 1_000_000
  expect found.range is some(range) and range.earliest <= truth <= range.latest
  expect found.standings[2..] == [:used, :used, :used]
}
