// Answers the questions about the present, by the vote of the clocks. Throughout, `samples` has the
// latest sample of each of the config's clocks.
import ../agreement { Standing }
import ../config { Config }
import ../estimate {
  Limits, could_be, estimate, has_enough_agreement, is_narrowest, is_outvoted, is_sound,
  limits_hold, standing_of,
}
import ../grammar
import ../passing { has_passed, is_long_enough, wait_until_passed }
import ../protocol { Answer, Name, Sources }
import ../range { FineTime, Instant, fine }
import ../sample { Sample, Tick }

pub fn is_synchronized(samples: [Sample?], limits: Limits, now: Tick) -> Bool {
  claim result == has_enough_agreement(samples, limits, now)

  // It's synchronized whenever the limits hold and most of the clocks are right.
  claim every truth: FineTime {
    if limits_hold(samples, limits, now, truth)
        and 2 * samples.count(sample => is_sound(sample, limits, now, truth)) > samples.size {
      result
    }
  }

  estimate(samples, limits, now).range is not none
}

pub fn answer_now(config: Config, samples: [Sample?], now: Tick) -> Answer {
  require samples.size == config.clocks.size

  spec limits = config.limits()

  // With enough agreement, the range says as much as the samples allow.
  claim if has_enough_agreement(samples, limits, now) {
    result is :time(range, _) and is_narrowest(range, samples, limits, now)
  } else {
    result is :no_time(_)
  }

  // While the limits hold, it contains the true time.
  claim every truth: FineTime {
    if limits_hold(samples, limits, now, truth) and result is :time(range, _) {
      range.contains(truth)
    }
  }

  // Each list has the names of just the clocks with that standing, in the config's order.
  claim if result is :time(_, sources) {
    sources.used == clocks_that_are(:used, config, samples, limits, now)
      and sources.excluded == clocks_that_are(:excluded, config, samples, limits, now)
      and sources.silent == clocks_that_are(:silent, config, samples, limits, now)
  }

  claim if result is :no_time(silent) {
    silent == clocks_that_are(:silent, config, samples, limits, now)
  }

  // A clock that the majority contradicts is named as excluded, and not as used.
  claim if result is :time(_, sources) {
    every i, clock in config.clocks {
      if is_outvoted(samples[i], samples, limits, now) {
        sources.excluded.has(clock.name) and not sources.used.has(clock.name)
      }
    }
  }

  // While the limits hold, a right clock is named as used, and is never blamed.
  claim if result is :time(_, sources) {
    every truth: FineTime {
      every i, clock in config.clocks {
        if limits_hold(samples, limits, now, truth) and is_sound(samples[i], limits, now, truth) {
          sources.used.has(clock.name) and not sources.excluded.has(clock.name)
        }
      }
    }
  }

  // This is what lets the reply fit its padding.
  claim grammar.clock_count(result) <= config.clocks.size

  found = estimate(samples, config.limits(), now)
  proof each_has_one_standing(found.standings)
  silent = names_with(:silent, found.standings, config)
  range = found.range else return :no_time(silent)
  used = names_with(:used, found.standings, config)
  excluded = names_with(:excluded, found.standings, config)
  :time(range, Sources { used, excluded, silent })
}

spec fn clocks_that_are(
  wanted: Standing,
  config: Config,
  samples: [Sample?],
  limits: Limits,
  now: Int,
) -> [Name] {
  range_list(0, min(samples.size, config.clocks.size))
    .filter(i => standing_of(samples[i], samples, limits, now) == wanted)
    .map(i => config.clocks[i].name)
}

fn names_with(wanted: Standing, standings: [Standing], config: Config) -> List<Name> {
  require standings.size == config.clocks.size
  claim result == range_list(0, standings.size)
    .filter(i => standings[i] == wanted)
    .map(i => config.clocks[i].name)
  claim every i, clock in config.clocks { result.has(clock.name) == (standings[i] == wanted) }
  claim result.size == standings.count(standing => standing == wanted)

  var names = List<Name>()
  for i, clock in config.clocks {
    if standings[i] == wanted { names.push(clock.name) }
  }

  names
}

proof fn each_has_one_standing(standings: [Standing]) {
  claim standings.size
    == standings.count(standing => standing == :used)
      + standings.count(standing => standing == :excluded)
      + standings.count(standing => standing == :silent)
}

// Returns none if the server is unsynchronized.
pub fn answer_passed(instant: Instant, samples: [Sample?], limits: Limits, now: Tick) -> Answer? {
  claim (result is not none) == has_enough_agreement(samples, limits, now)
  claim if result is some(answer) {
    answer == :passed(is_surely_past(instant, samples, limits, now))
  }

  // While the limits hold, an instant that's said to have passed really has.
  claim every truth: FineTime {
    if limits_hold(samples, limits, now, truth) and result is some(:passed(true)) {
      truth.picos > fine(instant).picos
    }
  }

  :passed(has_passed(instant, try estimate(samples, limits, now).range))
}

spec fn is_surely_past(instant: Int, samples: [Sample?], limits: Limits, now: Int) -> Bool {
  every time: FineTime {
    if could_be(samples, limits, now, time) { time.picos > fine(instant).picos }
  }
}

// Returns none if the server is unsynchronized.
pub fn answer_wait(instant: Instant, samples: [Sample?], limits: Limits, now: Tick) -> Answer? {
  claim (result is not none) == has_enough_agreement(samples, limits, now)
  claim if result is some(answer) {
    answer is :sleep(micros) and is_shortest_wait(micros, instant, samples, limits, now)
  }

  // While the limits hold, the instant has passed once the caller has waited that long.
  claim every truth: FineTime {
    if limits_hold(samples, limits, now, truth) and result is some(:sleep(micros)) {
      is_long_enough(micros, truth, instant, limits.max_drift_ppm)
    }
  }

  range = try estimate(samples, limits, now).range
  :sleep(wait_until_passed(instant, range, limits.max_drift_ppm))
}

spec fn is_safe_wait(
  wait: Int,
  instant: Int,
  samples: [Sample?],
  limits: Limits,
  now: Int,
) -> Bool {
  every time: FineTime {
    if could_be(samples, limits, now, time) {
      is_long_enough(wait, time, instant, limits.max_drift_ppm)
    }
  }
}

spec fn is_shortest_wait(
  wait: Int,
  instant: Int,
  samples: [Sample?],
  limits: Limits,
  now: Int,
) -> Bool {
  wait >= 0
    and is_safe_wait(wait, instant, samples, limits, now)
    and every shorter in 0..wait { not is_safe_wait(shorter, instant, samples, limits, now) }
}
