// Turns the clocks' latest samples into an estimate of the time. Throughout, `samples` has an item
// for each configured clock, which is none until that clock has been heard.
import ./agreement { Standing, is_possible, supports }
import ./range { FineTime, Range }
import ./sample { DriftPpm, Sample, Tick }

// What the operator states about the world. A sample that's older than `max_age_us` isn't used.
pub data Limits { max_faulty: Size, max_drift_ppm: DriftPpm, max_age_us: Size }

// The range is none when the server is unsynchronized. There's a standing for each clock.
pub data Estimate { range: Range?, standings: List<Standing> }

pub spec fn is_fresh(sample: Sample, limits: Limits, now: Int) -> Bool {
  now - sample.asked_at <= limits.max_age_us
}

// `truth` is the true time at `now`. Drift beyond the limit counts against each sample it spoils.
pub spec fn is_sound(latest: Sample?, limits: Limits, now: Int, truth: FineTime) -> Bool {
  latest is some(sample)
    and is_fresh(sample, limits, now)
    and sample.is_right(now, truth, limits.max_drift_ppm)
}

pub spec fn is_faulty(latest: Sample?, limits: Limits, now: Int, truth: FineTime) -> Bool {
  latest is some(sample)
    and is_fresh(sample, limits, now)
    and not sample.is_right(now, truth, limits.max_drift_ppm)
}

pub spec fn limits_hold(samples: [Sample?], limits: Limits, now: Int, truth: FineTime) -> Bool {
  samples.count(sample => is_faulty(sample, limits, now, truth)) <= limits.max_faulty
}

fn view_of(latest: Sample?, limits: Limits, now: Tick) -> Range? {
  sample = try latest
  if now - sample.asked_at > limits.max_age_us { return none }
  sample.range_at(now, limits.max_drift_ppm)
}

pub fn estimate(samples: [Sample?], limits: Limits, now: Tick) -> Estimate {
  require 2 * limits.max_faulty < samples.size

  // The range contains the true time whenever the limits hold.
  claim every truth: FineTime {
    if limits_hold(samples, limits, now, truth) and result.range is some(range) {
      range.contains(truth)
    }
  }

  // There is a range whenever the limits hold and most of the clocks are right.
  claim every truth: FineTime {
    if limits_hold(samples, limits, now, truth)
        and 2 * samples.count(sample => is_sound(sample, limits, now, truth)) > samples.size {
      result.range is not none
    }
  }

  // A clock that is right is never left out while the limits hold.
  claim result.standings.size == samples.size
  claim every truth: FineTime {
    every i, sample in samples {
      if limits_hold(samples, limits, now, truth) and is_sound(sample, limits, now, truth) {
        result.standings[i] is :used
      }
    }
  }

  views = samples.map(sample => view_of(sample, limits, now))

  // A right sample still has the true time once it's widened, so only faulty ones contradict it.
  prove every truth: FineTime {
    (is_possible(views, limits.max_faulty, truth) or not limits_hold(samples, limits, now, truth))
      and views.count(view => supports(view, truth))
        >= samples.count(sample => is_sound(sample, limits, now, truth))
  }

  Estimate {
    range: agreement.agreed_range(views, limits.max_faulty),
    standings: agreement.standings(views, limits.max_faulty),
  }
}
