// A link between a caller's clock and the true time, and what it says about that clock's readings.
must only panic explicitly

import ./range { Instant, Range }
import ./sample { DriftPpm }

// The caller's clock read `sent` before it asked for the time, and `received` once it had been told
// a range from `earliest` to `latest`.
pub data Link { sent: Instant, received: Instant, earliest: Instant, latest: Instant }
  where sent <= received, earliest <= latest

pub fn Link.counts_for(self, reading: Instant, max_age_us: Size) -> Bool {
  @sent - max_age_us <= reading <= @received + max_age_us
}

// Returns what the link says about the time at which the caller's clock showed `reading`.
pub fn Link.range_at(self, reading: Instant, drift: DriftPpm) -> Range {
  // Readings are rounded down, so the clock may really have moved by up to one tick more or less.
  least = reading - @received - 1
  most = reading - @sent + 1
  Range {
    earliest: @earliest + least - drift_over(least.abs(), drift),
    latest: @latest + most + drift_over(most.abs(), drift),
  }
}

type Ticks = Int where 0 <= it <= 1 << 58

// How far a clock may drift while it counts `ticks`, rounded up to a microsecond.
fn drift_over(ticks: Ticks, drift: DriftPpm) -> Int {
  // Taking the whole seconds apart keeps this in 64 bits. One request may run it 131,072 times.
  ticks / 1_000_000 * drift + (ticks % 1_000_000 * drift + 999_999) / 1_000_000
}
