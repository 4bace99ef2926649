// Turns a reading of a caller's clock into a range of true times, by that clock's links.
must only panic explicitly

part proofs/stamping

import ./estimate { Limits }
import ./link { Link, Occasion }
import ./range { End, FineTime, Instant, Order, Range, fine }

pub type Stamp = range(Range) | unknown | conflict

pub type Comparison = ordered(Order) | unknown | conflict

spec fn counts(link: Link, reading: Int, limits: Limits) -> Bool {
  link.sent - reading <= limits.max_age_us and reading - link.received <= limits.max_age_us
}

spec fn all_allow(links: [Link], reading: Int, limits: Limits, instant: Int) -> Bool {
  drift = limits.max_drift_ppm
  every link in links {
    if counts(link, reading, limits) {
      link.first_allowed(reading, drift) <= instant <= link.last_allowed(reading, drift)
    }
  }
}

spec fn is_in_protocol(instant: Int) -> Bool { 0 <= instant < 253_402_300_800 * 1_000_000 }

// Whether `stamp` is the one that README.md gives. If no link counts, every instant is allowed.
pub spec fn is_stamp(stamp: Stamp, links: [Link], reading: Int, limits: Limits) -> Bool {
  match stamp {
    :range(range) => is_in_protocol(range.earliest)
      and is_in_protocol(range.latest)
      and every instant: Int {
        range.has(instant) == all_allow(links, reading, limits, instant)
      }
    :unknown => any instant: Int {
      all_allow(links, reading, limits, instant) and not is_in_protocol(instant)
    }
    :conflict => every instant: Int { not all_allow(links, reading, limits, instant) }
  }
}

// Whether the clock showed `reading` at `event`, and each link that counts for it is right.
pub spec fn links_hold(links: [Link], reading: Int, limits: Limits, event: Occasion) -> Bool {
  event.reads_between(reading, reading) and every link in links {
    if counts(link, reading, limits) { link.is_right(event, limits.max_drift_ppm) }
  }
}

pub spec fn Stamp.is_true(self, truth: FineTime) -> Bool {
  match self {
    :range(range) => range.contains(truth)
    :unknown => true
    :conflict => false
  }
}

// Returns the range that all the links which count for `reading` allow.
pub fn stamp(links: [Link], reading: Instant, limits: Limits) -> Stamp {
  claim is_stamp(result, links, reading, limits)
  claim every event: Occasion {
    if links_hold(links, reading, limits, event) { result.is_true(event.truth) }
  }

  // With no link that counts, these stay outside the protocol's times.
  var earliest: End = -(1 << 60), latest: End = 1 << 60
  for at, link in links {
    invariant every instant: End {
      (earliest <= instant <= latest) == all_allow(links[..at], reading, limits, instant)
    }

    invariant every event: Occasion {
      if links_hold(links, reading, limits, event) and earliest > -(1 << 60) {
        fine(earliest).picos <= event.truth.picos <= fine(latest).picos
      }
    }

    if not link.counts_for(reading, limits.max_age_us) { continue }
    allowed = link.range_at(reading, limits.max_drift_ppm)
    earliest = max(earliest, allowed.earliest)
    latest = min(latest, allowed.latest)
  }

  prove earliest > latest
    or (all_allow(links, reading, limits, earliest) and all_allow(links, reading, limits, latest))

  if earliest > latest { return :conflict }
  if Instant.of(earliest) is none or Instant.of(latest) is none { return :unknown }
  :range(Range { earliest, latest })
}

// Neither the order of the links nor a repeat among them makes any difference.
pub proof fn order_is_ignored(
  some_links: [Link],
  others: [Link],
  reading: Instant,
  limits: Limits,
) {
  require every link in some_links { others.has(link) }
  require every link in others { some_links.has(link) }
  claim stamp(some_links, reading, limits) == stamp(others, reading, limits)

  only_one_stamp(
    stamp(some_links, reading, limits),
    stamp(others, reading, limits),
    some_links,
    reading,
    limits,
  )
}

pub fn compare(first: Stamp, second: Stamp) -> Comparison {
  claim (result is :unknown) == (first is :unknown or (first is :range(_) and second is :unknown))
  claim (result is :conflict)
    == (first is :conflict or (first is :range(_) and second is :conflict))

  // Two stamps are put in order exactly when they share no instant.
  claim if first is :range(a) and second is :range(b) {
    result == :ordered(a.order(b))
      and (result is :ordered(:overlap)) == (max(a.earliest, b.earliest) <= min(a.latest, b.latest))
  }

  match (first, second) {
    (:range(a), :range(b)) => :ordered(a.order(b))
    (:unknown, _) | (:range(_), :unknown) => :unknown
    (:conflict, _) | (:range(_), :conflict) => :conflict
  }
}
