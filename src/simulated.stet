// Simulated reference clocks. Each takes the host's wall clock as the true time, and spoils it as
// its part of the config file says.
must only panic explicitly

import json { Json }
import tasks
import ./protocol { Name }
import ./range { Range }
import ./sample { Report, is_reportable }

pub port TrueTime {
  now() -> Moment
}

default TrueTime = WallClock {}

shared type WallClock {}

WallClock is TrueTime {
  fn now(self) -> Moment {
    claim last Clock.now returned wall and wall == result

    Clock.now()
  }
}

// Each of these goes up to a year.
pub type Seconds = Int where 0 <= it <= 31_536_000
pub type Millis = Int where 0 <= it <= 31_536_000_000
pub type Micros = Int where 0 <= it <= 31_536_000_000_000
pub type Offset = Int where -31_536_000_000_000 <= it <= 31_536_000_000_000

// At the lowest rate, a clock stands still.
pub type Rate = Int where -1_000_000 <= it <= 1_000_000

pub type Effect = silent | jump_us(Offset) | drift_ppm(Rate)

// Its times count from when the server started.
pub data Fault { effect: Effect, from_s: Seconds = 0, until_s: Seconds? = none }
  where until_s is not some(end) or from_s < end, "until_s has to be after from_s"

pub data Reference is Json {
  name: Name,
  error_us: Micros,       // how far from the true time it says that it may be
  offset_us: Offset = 0,  // how far ahead it really is
  jitter_us: Micros = 0,  // each report is off by up to this much more, either way
  delay_ms: Millis = 0,   // how long it takes to answer
  faults: List<Fault> = [],
}

fn Fault.is_active(self, uptime: Duration) -> Bool {
  @from_s * 1s <= uptime and (@until_s is not some(end) or uptime < end * 1s)
}

// Returns what the clock reports when the true time is `truth`. That's none if it's silent, or if
// its faults have taken it beyond what a report can hold.
fn Reference.report(self, truth: Moment, uptime: Duration, jitter: Offset) -> Report? {
  var shown = i128(truth.micros()) + @offset_us + jitter
  for fault in @faults {
    if not fault.is_active(uptime) { continue }
    match fault.effect {
      :silent => return none
      :jump_us(size) => shown += size
      :drift_ppm(rate) => shown += i128((uptime - fault.from_s * 1s).micros()) * rate / 1_000_000
    }
  }

  // `truth` was rounded down, so the true time may be up to a microsecond later.
  earliest = shown - @error_us
  latest = shown + @error_us + 1
  if not is_reportable(earliest) or not is_reportable(latest) { return none }
  Range { earliest: Int(earliest), latest: Int(latest) }
}

// Asks the clock for the time. It's read at a random point of its delay.
pub fn Reference.ask(self, started: MonotonicTime) -> Report? {
  there_ms = Random.below(@delay_ms + 1)
  travel(there_ms)
  jitter = Random.below(2 * @jitter_us + 1) - @jitter_us
  report = @report(TrueTime.now(), Clock.monotonic() - started, jitter)
  travel(@delay_ms - there_ms)
  report
}

// With no delay this doesn't yield, since the time that other tasks took would widen the sample.
fn travel(ms: Int) {
  if ms > 0 { _ = tasks.sleep(ms * 1ms) }
}
