// Turns a reading of a caller's clock into a range of true times, by that clock's links.
must only panic explicitly

import ./estimate { Limits }
import ./link { Link }
import ./range { End, Instant, Order, Range }

pub type Stamp = range(Range) | unknown | conflict

pub type Comparison = ordered(Order) | unknown | conflict

// Returns the range that all the links which count for `reading` allow.
pub fn stamp(links: [Link], reading: Instant, limits: Limits) -> Stamp {
  // With no link that counts, these stay outside the protocol's times.
  var earliest: End = -(1 << 60), latest: End = 1 << 60
  for link in links {
    if not link.counts_for(reading, limits.max_age_us) { continue }
    allowed = link.range_at(reading, limits.max_drift_ppm)
    earliest = max(earliest, allowed.earliest)
    latest = min(latest, allowed.latest)
  }

  if earliest > latest { return :conflict }
  if Instant.of(earliest) is none or Instant.of(latest) is none { return :unknown }
  :range(Range { earliest, latest })
}

pub table compare(first: Stamp, second: Stamp) -> Comparison {
  :range(a) | :range(b) => :ordered(a.order(b))
  :unknown  | _         => :unknown
  :conflict | _         => :conflict
  _         | :unknown  => :unknown
  _         | :conflict => :conflict
}
