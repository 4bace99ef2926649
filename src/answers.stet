// Decides what each question is answered with.
import ./agreement { Standing }
import ./config { Config }
import ./estimate {
  Limits, could_be, has_enough_agreement, is_narrowest, is_outvoted, is_sound, limits_hold,
  standing_of,
}
import ./grammar
import ./keeping { Links }
import ./link { Occasion }
import ./passing { has_passed, is_long_enough, wait_until_passed }
import ./protocol { Answer, Name, Question, Sources }
import ./range { FineTime, fine }
import ./sample { Sample, Tick }
import ./stamping { Comparison, compare, is_stamp, links_hold, stamp }

// `samples` has the latest sample of each of the config's clocks.
pub fn answer(question: Question, config: Config, samples: [Sample?], now: Tick) -> Answer {
  require samples.size == config.clocks.size

  spec limits = config.limits()

  // While the limits hold, nothing that a caller is told about the present is false.
  claim every truth: FineTime {
    if limits_hold(samples, limits, now, truth) {
      is_true(result, question, truth, config.max_drift_ppm)
    }
  }

  // When the server is unsynchronized, it says so to every question about the time, and only then.
  claim (result is :no_time(_) | :unsynchronized)
    == (question is :now | :passed(_) | :wait(_) | :stamp(_, _) | :compare(_, _)
      and not has_enough_agreement(samples, limits, now))

  // It's synchronized whenever the limits hold and most of the clocks are right.
  claim every truth: FineTime {
    if limits_hold(samples, limits, now, truth)
        and 2 * samples.count(sample => is_sound(sample, limits, now, truth)) > samples.size {
      result is not :no_time(_) | :unsynchronized
    }
  }

  // Each question gets its own kind of answer, which says as much as the samples allow.
  claim match question {
    :now => result is :no_time(_)
      or (result is :time(range, _) and is_narrowest(range, samples, limits, now))
    :passed(instant) =>
      result is :unsynchronized or result == :passed(is_surely_past(instant, samples, limits, now))
    :wait(instant) => result is :unsynchronized
      or (result is :sleep(micros) and is_shortest_wait(micros, instant, samples, limits, now))
    :order(first, second) => result == :ordered(first.order(second))
    :link(_, _) => result is :linked | :full
    :unlink(_) => result is :unlinked
    :stamp(_, _) => result is :unsynchronized | :stamped(_)
    :compare(_, _) => result is :unsynchronized | :compared(_)
    :names => result is :kept(_)
    :invalid => result is :invalid
  }

  // Each list has the names of just the clocks with that standing, in the config's order.
  claim if result is :time(_, sources) {
    sources.used == clocks_that_are(:used, config, samples, limits, now)
      and sources.excluded == clocks_that_are(:excluded, config, samples, limits, now)
      and sources.silent == clocks_that_are(:silent, config, samples, limits, now)
  }

  claim if result is :no_time(silent) {
    silent == clocks_that_are(:silent, config, samples, limits, now)
  }

  // This is what lets a reply fit its padding.
  claim grammar.clock_count(result) <= config.clocks.size
  claim if result is :stamped(stamps) { stamps.size <= 16 }
  claim if result is :kept(names) { names.size <= 64 }

  // A clock that the majority contradicts is named as excluded, and not as used.
  claim if result is :time(_, sources) {
    every i, clock in config.clocks {
      if is_outvoted(samples[i], samples, limits, now) {
        sources.excluded.has(clock.name) and not sources.used.has(clock.name)
      }
    }
  }

  // While the limits hold, a right clock is named as used, and is never blamed.
  claim if result is :time(_, sources) {
    every truth: FineTime {
      every i, clock in config.clocks {
        if limits_hold(samples, limits, now, truth) and is_sound(samples[i], limits, now, truth) {
          sources.used.has(clock.name) and not sources.excluded.has(clock.name)
        }
      }
    }
  }

  // Links change only as a request asks, and a caller is told what became of its own.
  claim before Links.add(name, link) { question == :link(name, link) }
  claim before Links.forget(name) { question == :unlink(name) }
  claim if question is :link(_, _) {
    last Links.add returned is_kept and is_kept == (result is :linked)
  }

  claim if question is :unlink(_) { Links.forget called }

  // No other answer looks at any link.
  claim before Links.links_of(_) { question is :stamp(_, _) | :compare(_, _) }
  claim before Links.names() { question is :names }

  // A list of names is the book's own, whole and in its order.
  claim if result is :kept(names) { last Links.names returned listed and listed == names }

  // Each reading gets the stamp that its name's links give, which is true while they hold.
  claim if question is :stamp(name, readings) and result is :stamped(stamps) {
    any Links.links_of(asked) returned links {
      asked == name and stamps.size == readings.size and every i, reading in readings {
        is_stamp(stamps[i], links, reading, limits) and every event: Occasion {
          if links_hold(links, reading, limits, event) { stamps[i].is_true(event.truth) }
        }
      }
    }
  }

  // A comparison is of those same stamps. While the links hold, it's never the wrong way round.
  claim if question is :compare(first, second) and result is :compared(outcome) {
    any Links.links_of(one) returned mine {
      any Links.links_of(other) returned theirs {
        one == first.name
          and other == second.name
          and outcome
            == compare(stamp(mine, first.reading, limits), stamp(theirs, second.reading, limits))
          and every a: Occasion, b: Occasion {
            if links_hold(mine, first.reading, limits, a)
                and links_hold(theirs, second.reading, limits, b) {
              is_right_order(outcome, a.truth, b.truth)
            }
          }
      }
    }
  }

  found = estimate.estimate(samples, config.limits(), now)
  proof each_has_one_standing(found.standings)
  match question {
    :now => {
      silent = names_with(:silent, found.standings, config)
      range = found.range else return :no_time(silent)
      used = names_with(:used, found.standings, config)
      excluded = names_with(:excluded, found.standings, config)
      :time(range, Sources { used, excluded, silent })
    }
    :passed(instant) => :passed(has_passed(instant, found.range else return :unsynchronized))
    :wait(instant) => {
      range = found.range else return :unsynchronized
      :sleep(wait_until_passed(instant, range, config.max_drift_ppm))
    }
    :order(first, second) => :ordered(first.order(second))
    :link(name, link) => if Links.add(name, link) { :linked } else { :full }
    :unlink(name) => {
      Links.forget(name)
      :unlinked
    }
    :stamp(name, readings) => {
      if found.range is none { return :unsynchronized }
      links = Links.links_of(name)
      :stamped(readings.map(reading => stamp(links, reading, config.limits())))
    }
    :compare(first, second) => {
      if found.range is none { return :unsynchronized }
      :compared(
        compare(
          stamp(Links.links_of(first.name), first.reading, config.limits()),
          stamp(Links.links_of(second.name), second.reading, config.limits()),
        )
      )
    }
    :names => :kept(Links.names())
    :invalid => :invalid
  }
}

spec fn is_true(answer: Answer, question: Question, truth: FineTime, drift: Int) -> Bool {
  match answer {
    :time(range, _) => range.contains(truth)
    :passed(true) => question is :passed(instant) and truth.picos > fine(instant).picos
    :sleep(micros) => question is :wait(instant) and is_long_enough(micros, truth, instant, drift)
    :passed(false) | :no_time(_) | :unsynchronized | :ordered(_) | :invalid => true
    :linked | :full | :unlinked | :stamped(_) | :compared(_) | :kept(_) => true
  }
}

spec fn is_right_order(outcome: Comparison, first: FineTime, second: FineTime) -> Bool {
  match outcome {
    :ordered(:before) => first.picos < second.picos
    :ordered(:after) => first.picos > second.picos
    :ordered(:overlap) | :unknown => true
    :conflict => false
  }
}

spec fn is_surely_past(instant: Int, samples: [Sample?], limits: Limits, now: Int) -> Bool {
  every time: FineTime {
    if could_be(samples, limits, now, time) { time.picos > fine(instant).picos }
  }
}

spec fn is_safe_wait(
  wait: Int,
  instant: Int,
  samples: [Sample?],
  limits: Limits,
  now: Int,
) -> Bool {
  every time: FineTime {
    if could_be(samples, limits, now, time) {
      is_long_enough(wait, time, instant, limits.max_drift_ppm)
    }
  }
}

spec fn is_shortest_wait(
  wait: Int,
  instant: Int,
  samples: [Sample?],
  limits: Limits,
  now: Int,
) -> Bool {
  wait >= 0
    and is_safe_wait(wait, instant, samples, limits, now)
    and every shorter in 0..wait { not is_safe_wait(shorter, instant, samples, limits, now) }
}

spec fn clocks_that_are(
  wanted: Standing,
  config: Config,
  samples: [Sample?],
  limits: Limits,
  now: Int,
) -> [Name] {
  range_list(0, min(samples.size, config.clocks.size))
    .filter(i => standing_of(samples[i], samples, limits, now) == wanted)
    .map(i => config.clocks[i].name)
}

fn names_with(wanted: Standing, standings: [Standing], config: Config) -> List<Name> {
  require standings.size == config.clocks.size
  claim result == range_list(0, standings.size)
    .filter(i => standings[i] == wanted)
    .map(i => config.clocks[i].name)
  claim every i, clock in config.clocks { result.has(clock.name) == (standings[i] == wanted) }
  claim result.size == standings.count(standing => standing == wanted)

  var names = List<Name>()
  for i, clock in config.clocks {
    if standings[i] == wanted { names.push(clock.name) }
  }

  names
}

proof fn each_has_one_standing(standings: [Standing]) {
  claim standings.size
    == standings.count(standing => standing == :used)
      + standings.count(standing => standing == :excluded)
      + standings.count(standing => standing == :silent)
}
