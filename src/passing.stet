// Whether an instant has definitely passed, and how long it takes until it has.
must only panic explicitly

import ./range { End, FineTime, Range, fine, picos_per_micro }
import ./sample { DriftPpm, is_within_drift }

pub fn has_passed(instant: Int, now: Range) -> Bool {
  // It has passed exactly when it's before everything that the time could be.
  claim if result {
    every truth: FineTime {
      if now.contains(truth) { truth.picos > fine(instant).picos }
    }
  }

  claim result or now.earliest <= instant

  instant < now.earliest
}

// Whether `instant` is over once a clock within the limit on drift has counted `wait` from `start`.
pub spec fn is_long_enough(wait: Int, start: FineTime, instant: Int, drift: Int) -> Bool {
  every end: FineTime {
    if end.picos >= start.picos and is_within_drift(wait, end.picos - start.picos, drift) {
      end.picos > fine(instant).picos
    }
  }
}

// A wait is still long enough if it starts later, as it does when the reply is slow to arrive.
pub proof fn late_start_is_safe(
  wait: Int,
  told: FineTime,
  start: FineTime,
  instant: Int,
  drift: Int,
) {
  require is_long_enough(wait, told, instant, drift), start.picos >= told.picos
  claim is_long_enough(wait, start, instant, drift)
}

// Returns how many microseconds to wait, allowing for the waiter's clock to run fast by `drift`.
pub fn wait_until_passed(instant: End, now: Range, drift: DriftPpm) -> Int {
  claim result >= 0 and (result == 0) == has_passed(instant, now)
  claim every truth: FineTime {
    if now.contains(truth) { is_long_enough(result, truth, instant, drift) }
  }

  // With a microsecond less, the fastest clock could stop before the instant was over.
  claim result == 0 or (result - 2) * (1_000_000 - drift) <= (instant - now.earliest) * 1_000_000
  claim every wait in 0..result {
    not is_long_enough(wait, fine(now.earliest), instant, drift)
  } by {
    too_short(wait, fine(now.earliest), instant, drift)
  }

  if has_passed(instant, now) { return 0 }
  picos = i128(instant - now.earliest) * picos_per_micro

  // One tick goes beyond the instant, and the other makes up for the waiter's rounded readings.
  Int(picos / (picos_per_micro - drift)) + 2
}

proof fn too_short(wait: Int, start: FineTime, instant: Int, drift: DriftPpm) {
  spec soonest = FineTime { picos: start.picos + max(wait - 1, 0) * (1_000_000 - drift) }

  require wait >= 0, soonest.picos <= fine(instant).picos

  claim not is_long_enough(wait, start, instant, drift)

  prove is_within_drift(wait, soonest.picos - start.picos, drift)
}
