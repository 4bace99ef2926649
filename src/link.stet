// A link between a caller's clock and the true time, and what it says about that clock's readings.
must only panic explicitly

import ./range { FineTime, Instant, Range, fine }
import ./sample { DriftPpm }

// The caller's clock read `sent` before it asked for the time, and `received` once it had been told
// a range from `earliest` to `latest`.
pub data Link { sent: Instant, received: Instant, earliest: Instant, latest: Instant }
  where sent <= received, earliest <= latest

// One moment, as the caller's clock had it before any rounding, and as it truly was.
pub spec data Occasion { shown: FineTime, truth: FineTime }

pub spec fn Occasion.reads_between(self, first: Int, last: Int) -> Bool {
  fine(first).picos <= @shown.picos < fine(last + 1).picos
}

// The limit on drift, between two occasions that may come in either order.
spec fn keeps_within_drift(from: Occasion, to: Occasion, drift: Int) -> Bool {
  counted = to.shown.picos - from.shown.picos
  passed = to.truth.picos - from.truth.picos
  (passed - counted).abs() * 1_000_000 <= counted.abs() * drift
}

// Whether the link's range had the true time at some point of its round trip, and the clock kept
// within the limit on drift between then and `event`.
pub spec fn Link.is_right(self, event: Occasion, drift: Int) -> Bool {
  any answered: Occasion {
    answered.reads_between(@sent, @received)
      and fine(@earliest).picos <= answered.truth.picos <= fine(@latest).picos
      and keeps_within_drift(answered, event, drift)
  }
}

// The ends of what a link allows, as README.md gives them.
pub spec fn Link.first_allowed(self, reading: Int, drift: Int) -> Int {
  bracket = reading - @received - 1
  @earliest + bracket - (bracket.abs() * drift).ceil_div(1_000_000)
}

pub spec fn Link.last_allowed(self, reading: Int, drift: Int) -> Int {
  bracket = reading - @sent + 1
  @latest + bracket + (bracket.abs() * drift).ceil_div(1_000_000)
}

pub fn Link.counts_for(self, reading: Instant, max_age_us: Size) -> Bool {
  @sent - max_age_us <= reading <= @received + max_age_us
}

// Returns what the link says about the time at which the caller's clock showed `reading`.
pub fn Link.range_at(self, reading: Instant, drift: DriftPpm) -> Range {
  claim result.earliest == @first_allowed(reading, drift)
  claim result.latest == @last_allowed(reading, drift)
  claim every event: Occasion {
    if event.reads_between(reading, reading) and @is_right(event, drift) {
      result.contains(event.truth)
    }
  }

  // Readings are rounded down, so the clock may really have moved by up to one tick more or less.
  least = reading - @received - 1
  most = reading - @sent + 1
  Range {
    earliest: @earliest + least - drift_over(least.abs(), drift),
    latest: @latest + most + drift_over(most.abs(), drift),
  }
}

type Ticks = Int where 0 <= it <= 1 << 58

// How far a clock may drift while it counts `ticks`, rounded up to a microsecond.
fn drift_over(ticks: Ticks, drift: DriftPpm) -> Int {
  claim result == (ticks * drift).ceil_div(1_000_000)

  // Taking the whole seconds apart keeps this in 64 bits. One request may run it 131,072 times.
  ticks / 1_000_000 * drift + (ticks % 1_000_000 * drift + 999_999) / 1_000_000
}
