// A sample of a reference clock, and how it widens as it ages.
must only panic explicitly

import ./range { FineTime, Range, fine, picos_per_micro }

// A reading of this machine's monotonic clock, rounded down to a microsecond.
pub type Tick = Int where 0 <= it <= 1 << 53

// By how many microseconds a second on the monotonic clock may differ from a true second. That's
// also how many picoseconds each of its ticks may be off by.
pub type DriftPpm = Int where 0 <= it <= 100_000

// The limit on drift: it says how much true time can pass while the clock counts `ticks`. Readings
// are rounded down, so the clock may really have moved by up to one tick more or less.
pub spec fn is_within_drift(ticks: Int, true_picos: Int, drift: Int) -> Bool {
  (ticks - 1) * (1_000_000 - drift) <= true_picos <= (ticks + 1) * (1_000_000 + drift)
}

// At least this many microseconds have passed while the clock counted `ticks`.
fn least_elapsed(ticks: Tick, drift: DriftPpm) -> Int {
  picos = i128(ticks - 1) * (picos_per_micro - drift)
  Int(picos.floor_div(picos_per_micro))
}

// At most this many microseconds have passed while the clock counted `ticks`.
fn most_elapsed(ticks: Tick, drift: DriftPpm) -> Int {
  picos = i128(ticks + 1) * (picos_per_micro + drift)
  Int((picos + picos_per_micro - 1) / picos_per_micro)
}

const ten_thousand_years = 10_000 * 365 * 24h.micros()

// What a reference clock can report. The bound takes in every time that the protocol can name.
pub type Report = Range where is_reportable(it.earliest) and is_reportable(it.latest)

pub fn is_reportable(micros: i128) -> Bool { -ten_thousand_years <= micros <= ten_thousand_years }

// A clock reported `range` at some unknown moment between being asked and being heard.
pub data Sample { range: Report, asked_at: Tick, heard_at: Tick } where asked_at <= heard_at

// Whether the limit on drift has held since the sample was read, and the clock was right then.
// `truth` is the true time at `now`.
pub spec fn Sample.is_right(self, now: Int, truth: FineTime, drift: Int) -> Bool {
  any read_at: Int, truth_then: FineTime {
    @asked_at <= read_at <= @heard_at
      and @range.contains(truth_then)
      and is_within_drift(now - read_at, truth.picos - truth_then.picos, drift)
  }
}

// The earliest and the latest that the true time can be at `now`, if the sample is right.
spec fn Sample.first_right(self, now: Int, drift: Int) -> FineTime {
  FineTime { picos: fine(@range.earliest).picos + (now - @heard_at - 1) * (1_000_000 - drift) }
}

spec fn Sample.last_right(self, now: Int, drift: Int) -> FineTime {
  FineTime { picos: fine(@range.latest).picos + (now - @asked_at + 1) * (1_000_000 + drift) }
}

// Whether `time` is in the widened sample, whose ends are rounded outward to whole microseconds.
pub spec fn Sample.allows(self, now: Int, time: FineTime, drift: Int) -> Bool {
  fine(@first_right(now, drift).picos.floor_div(picos_per_micro)).picos
    <= time.picos
    <= fine(@last_right(now, drift).picos.ceil_div(picos_per_micro)).picos
}

// A sample is widened as far as the limit on drift calls for, and no further than rounding adds.
pub proof fn widening_is_tight(sample: Sample, now: Tick, drift: DriftPpm) {
  require sample.heard_at <= now
  claim sample.is_right(now, sample.first_right(now, drift), drift)
  claim sample.is_right(now, sample.last_right(now, drift), drift)

  Sample { range, asked_at, heard_at } = sample
  right_if_read_at(sample, heard_at, range.earliest, now, sample.first_right(now, drift), drift)
  right_if_read_at(sample, asked_at, range.latest, now, sample.last_right(now, drift), drift)
}

proof fn right_if_read_at(
  sample: Sample,
  read_at: Tick,
  then: Int,
  now: Int,
  truth: FineTime,
  drift: Int,
) {
  require sample.asked_at <= read_at <= sample.heard_at, sample.range.contains(fine(then))
  require is_within_drift(now - read_at, truth.picos - fine(then).picos, drift)
  claim sample.is_right(now, truth, drift)
}

// Returns what the sample says about the time at `now`.
pub fn Sample.range_at(self, now: Tick, drift: DriftPpm) -> Range {
  require @heard_at <= now
  claim every truth: FineTime {
    if @is_right(now, truth, drift) { result.contains(truth) }
  }

  claim every time: FineTime { result.contains(time) == @allows(now, time, drift) }

  Range {
    earliest: @range.earliest + least_elapsed(now - @heard_at, drift),
    latest: @range.latest + most_elapsed(now - @asked_at, drift),
  }
}
