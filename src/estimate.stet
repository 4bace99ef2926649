// Turns the clocks' latest samples into an estimate of the time. Throughout, `samples` has an item
// for each configured clock, which is none until that clock has been heard.
import ./agreement { Standing, contradicts, is_possible, supports }
import ./range { FineTime, Range, fine }
import ./sample { DriftPpm, Sample, Tick }

// What the operator states about the world. A sample that's older than `max_age_us` isn't used.
pub data Limits { max_faulty: Size, max_drift_ppm: DriftPpm, max_age_us: Size }

// The range is none when the server is unsynchronized. There's a standing for each clock.
pub data Estimate { range: Range?, standings: List<Standing> }

pub spec fn is_fresh(sample: Sample, limits: Limits, now: Int) -> Bool {
  now - sample.asked_at <= limits.max_age_us
}

// `truth` is the true time at `now`. Drift beyond the limit counts against each sample it spoils.
pub spec fn is_sound(latest: Sample?, limits: Limits, now: Int, truth: FineTime) -> Bool {
  latest is some(sample)
    and is_fresh(sample, limits, now)
    and sample.is_right(now, truth, limits.max_drift_ppm)
}

pub spec fn is_faulty(latest: Sample?, limits: Limits, now: Int, truth: FineTime) -> Bool {
  latest is some(sample)
    and is_fresh(sample, limits, now)
    and not sample.is_right(now, truth, limits.max_drift_ppm)
}

pub spec fn limits_hold(samples: [Sample?], limits: Limits, now: Int, truth: FineTime) -> Bool {
  samples.count(sample => is_faulty(sample, limits, now, truth)) <= limits.max_faulty
}

// A clock with a fresh sample votes for or against each time, and any other clock is silent.
pub spec fn is_heard(latest: Sample?, limits: Limits, now: Int) -> Bool {
  latest is some(sample) and is_fresh(sample, limits, now)
}

pub spec fn votes_for(latest: Sample?, limits: Limits, now: Int, time: FineTime) -> Bool {
  latest is some(sample)
    and is_fresh(sample, limits, now)
    and sample.allows(now, time, limits.max_drift_ppm)
}

pub spec fn votes_against(latest: Sample?, limits: Limits, now: Int, time: FineTime) -> Bool {
  is_heard(latest, limits, now) and not votes_for(latest, limits, now, time)
}

// Whether the clocks that vote against `time` are few enough to all be faulty.
pub spec fn could_be(samples: [Sample?], limits: Limits, now: Int, time: FineTime) -> Bool {
  samples.count(sample => votes_against(sample, limits, now, time)) <= limits.max_faulty
}

pub spec fn has_enough_agreement(samples: [Sample?], limits: Limits, now: Int) -> Bool {
  any time: FineTime {
    could_be(samples, limits, now, time)
      and 2 * samples.count(sample => votes_for(sample, limits, now, time)) > samples.size
  }
}

// Whether `range` runs from the first time that it could be to the last.
pub spec fn is_narrowest(range: Range, samples: [Sample?], limits: Limits, now: Int) -> Bool {
  could_be(samples, limits, now, fine(range.earliest))
    and could_be(samples, limits, now, fine(range.latest))
    and every time: FineTime {
      if could_be(samples, limits, now, time) { range.contains(time) }
    }
}

// The standing of the clock whose sample is `latest`.
pub spec fn standing_of(latest: Sample?, samples: [Sample?], limits: Limits, now: Int) -> Standing {
  if not is_heard(latest, limits, now) { return :silent }
  could_be_right = any time: FineTime {
    votes_for(latest, limits, now, time) and could_be(samples, limits, now, time)
  }

  if could_be_right { :used } else { :excluded }
}

// Whether more than half of all the clocks vote against every time that `latest` votes for.
pub spec fn is_outvoted(latest: Sample?, samples: [Sample?], limits: Limits, now: Int) -> Bool {
  is_heard(latest, limits, now) and every time: FineTime {
    if votes_for(latest, limits, now, time) {
      2 * samples.count(sample => votes_against(sample, limits, now, time)) > samples.size
    }
  }
}

fn view_of(latest: Sample?, limits: Limits, now: Tick) -> Range? {
  claim (result is not none) == is_heard(latest, limits, now)
  claim every time: FineTime {
    supports(result, time) == votes_for(latest, limits, now, time)
  }

  sample = try latest
  if now - sample.asked_at > limits.max_age_us { return none }
  sample.range_at(now, limits.max_drift_ppm)
}

pub fn estimate(samples: [Sample?], limits: Limits, now: Tick) -> Estimate {
  require 2 * limits.max_faulty < samples.size

  // The range contains the true time whenever the limits hold.
  claim every truth: FineTime {
    if limits_hold(samples, limits, now, truth) and result.range is some(range) {
      range.contains(truth)
    }
  }

  // There is a range whenever the limits hold and most of the clocks are right.
  claim every truth: FineTime {
    if limits_hold(samples, limits, now, truth)
        and 2 * samples.count(sample => is_sound(sample, limits, now, truth)) > samples.size {
      result.range is not none
    }
  }

  // A clock that is right is never left out while the limits hold.
  claim result.standings.size == samples.size
  claim every truth: FineTime {
    every i, sample in samples {
      if limits_hold(samples, limits, now, truth) and is_sound(sample, limits, now, truth) {
        result.standings[i] is :used
      }
    }
  }

  // Whether or not the limits hold, the range and the standings are those that the vote gives.
  claim (result.range is not none) == has_enough_agreement(samples, limits, now)
  claim if result.range is some(range) { is_narrowest(range, samples, limits, now) }
  claim every i, sample in samples {
    result.standings[i] == standing_of(sample, samples, limits, now)
  }

  // A clock that the majority contradicts is excluded.
  claim every i, sample in samples {
    if is_outvoted(sample, samples, limits, now) { result.standings[i] is :excluded }
  }

  views = samples.map(sample => view_of(sample, limits, now))

  // The views vote as the samples do.
  prove every time: FineTime {
    views.count(view => supports(view, time))
        == samples.count(sample => votes_for(sample, limits, now, time))
      and views.count(view => contradicts(view, time))
        == samples.count(sample => votes_against(sample, limits, now, time))
  }

  // A right sample still has the true time once it's widened, so only faulty ones contradict it.
  prove every truth: FineTime {
    (is_possible(views, limits.max_faulty, truth) or not limits_hold(samples, limits, now, truth))
      and views.count(view => supports(view, truth))
        >= samples.count(sample => is_sound(sample, limits, now, truth))
  }

  Estimate {
    range: agreement.agreed_range(views, limits.max_faulty),
    standings: agreement.standings(views, limits.max_faulty),
  }
}
