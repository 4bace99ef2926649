// A sample of a reference clock, and how it widens as it ages.
import ./range { FineTime, Range, picos_per_micro }

// A reading of this machine's monotonic clock, rounded down to a microsecond.
pub type Tick = Int where 0 <= it <= 1 << 53

// By how many microseconds a second on the monotonic clock may differ from a true second. That's
// also how many picoseconds each of its ticks may be off by.
pub type DriftPpm = Int where 0 <= it <= 100_000

// The limit on drift: it says how much true time can pass while the clock counts `ticks`. Readings
// are rounded down, so the clock may really have moved by up to one tick more or less.
pub spec fn is_within_drift(ticks: Int, true_picos: Int, drift: Int) -> Bool {
  (ticks - 1) * (1_000_000 - drift) <= true_picos <= (ticks + 1) * (1_000_000 + drift)
}

// At least this many microseconds have passed while the clock counted `ticks`.
fn least_elapsed(ticks: Tick, drift: DriftPpm) -> Int {
  picos = i128(ticks - 1) * (picos_per_micro - drift)
  Int(picos.floor_div(picos_per_micro))
}

// At most this many microseconds have passed while the clock counted `ticks`.
fn most_elapsed(ticks: Tick, drift: DriftPpm) -> Int {
  picos = i128(ticks + 1) * (picos_per_micro + drift)
  Int((picos + picos_per_micro - 1) / picos_per_micro)
}

// A clock reported `range` at some unknown moment between being asked and being heard.
pub data Sample { range: Range, asked_at: Tick, heard_at: Tick } where asked_at <= heard_at

// Whether the limit on drift has held since the sample was read, and the clock was right then.
// `truth` is the true time at `now`.
pub spec fn Sample.is_right(self, now: Int, truth: FineTime, drift: Int) -> Bool {
  any read_at: Int, truth_then: FineTime {
    @asked_at <= read_at <= @heard_at
      and @range.contains(truth_then)
      and is_within_drift(now - read_at, truth.picos - truth_then.picos, drift)
  }
}

// Returns what the sample says about the time at `now`.
pub fn Sample.range_at(self, now: Tick, drift: DriftPpm) -> Range {
  require @heard_at <= now
  claim every truth: FineTime {
    if @is_right(now, truth, drift) { result.contains(truth) }
  }

  Range {
    earliest: @range.earliest + least_elapsed(now - @heard_at, drift),
    latest: @range.latest + most_elapsed(now - @asked_at, drift),
  }
}
