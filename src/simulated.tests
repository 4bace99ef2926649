const plain = Reference { name: "gps", error_us: 10 }

// How far ahead of the true time the clock is, that long after the start.
fn error_at(clock: Reference, uptime: Duration) -> Int? {
  (try clock.report(Moment.epoch(), uptime, 0)).earliest + clock.error_us
}

test "a clock reports its stated error around its offset and jitter" {
  clock = Reference { ..plain, offset_us: -4 }
  expect clock.report(Moment.from_ms(1), 0s, 1) == Range { earliest: 987, latest: 1008 }
}

test "a fault lasts from its start until just before its end" {
  clock = Reference { ..plain, faults: [Fault { effect: :silent, from_s: 2, until_s: 4 }] }
  expect error_at(clock, each(2s - 1us, 4s)) == 0
  expect error_at(clock, each(2s, 4s - 1us)) is none
}

test "a drift grows from when it began, and faults add up" {
  clock = Reference {
    ..plain,
    faults: [Fault { effect: :drift_ppm(-50), from_s: 10 }, Fault { effect: :jump_us(7) }],
  }

  expect error_at(clock, 10s) == 7
  expect error_at(clock, 12s) == -93
}

test "a drift grows between one millisecond and the next" {
  stopped = Reference { ..plain, faults: [Fault { effect: :drift_ppm(-1_000_000) }] }
  expect error_at(stopped, 2999us) == -2999
}

test "a drifting clock is within a microsecond of its rate" (
  rate: Rate,
  from_s: u8,
  since: Micros,
) {
  clock = Reference { ..plain, faults: [Fault { effect: :drift_ppm(rate), from_s }] }
  error = error_at(clock, from_s * 1s + since * 1us) else panic("the clock isn't silent")
  expect (i128(error) * 1_000_000 - i128(since) * rate).abs() < 1_000_000
}

test "a clock whose faults add up to more than 10,000 years is silent" {
  year = each(31_536_000_000_000, -31_536_000_000_000)
  years = each(9999, 10_001, 260_000, 300_000)
  clock = Reference { ..plain, faults: List.filled(years, Fault { effect: :jump_us(year) }) }
  expect error_at(clock, 0s) == if years < 10_000 { years * year } else { none }
}

test "a slow, noisy clock is right about some moment of its delay" {
  clock = Reference { ..plain, jitter_us: 10, delay_ms: 20 }
  var errors = Set<Int>()
  for _ in 0..50 {
    asked = Clock.now()
    range = clock.ask(Clock.monotonic()) else panic("the clock has no faults")
    expect Clock.now() - asked >= 20ms
    expect range.latest > asked.micros() and range.earliest <= Clock.now().micros()
    errors.add(range.earliest - asked.micros())
  }

  expect errors.size > 10
}

// The true time stands still here, so that only the jitter moves a report.
shared type StoppedClock {}

StoppedClock is TrueTime {
  fn now(self) -> Moment { Moment.epoch() }
}

test "jitter goes as far as it's told to on each side, and no further"
    with TrueTime = StoppedClock {} {
  clock = Reference { ..plain, jitter_us: 2 }
  var errors = Set<Int>()
  for _ in 0..200 {
    range = clock.ask(Clock.monotonic()) else panic("the clock has no faults")
    errors.add(range.earliest + clock.error_us)
  }

  expect errors == Set.of([-2, -1, 0, 1, 2])
}
