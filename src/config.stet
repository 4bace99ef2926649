// The operator's config file: the limits that the server may rely on, and its clocks.
import json { Json }
import ./estimate { Limits }
import ./sample { DriftPpm }
import ./simulated { Millis, Reference }

// Few enough that a reply which names them all fits in one packet.
pub const max_clocks = 32

pub type Clocks = List<Reference> where 1 <= it.size <= max_clocks, "has to list 1 to 32 clocks"

pub data Config is Json {
  max_faulty: Size,
  max_drift_ppm: DriftPpm,
  poll_ms: Millis = 1000,
  max_age_ms: Millis = 10_000,
  clocks: Clocks,
}
  where 2 * max_faulty < clocks.size, "max_faulty has to be less than half of the clocks",
    0 < poll_ms < max_age_ms, "poll_ms has to be above 0 and below max_age_ms",
    has_distinct_names(clocks), "two clocks have the same name"

fn has_distinct_names(clocks: [Reference]) -> Bool {
  clocks.all(clock => clocks.count(other => other.name == clock.name) == 1)
}

pub fn Config.limits(self) -> Limits {
  // The claims on answers read the limits through this function, so they rely on this one.
  claim result.max_faulty == @max_faulty
    and result.max_drift_ppm == @max_drift_ppm
    and result.max_age_us == 1000 * @max_age_ms

  Limits { max_faulty: @max_faulty, max_drift_ppm: @max_drift_ppm, max_age_us: @max_age_ms * 1000 }
}
