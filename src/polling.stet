// Polls the reference clocks, and keeps the latest sample of each.
import tasks
import ./config { Config }
import ./sample { Sample, Tick }
import ./simulated { Reference }

pub shared port Samples = Board { record, latest }

// There's an item for each clock, in the config's order.
pub type Board { samples: List<Sample?> }

pub fn Board.new(clock_count: Size) -> Board {
  claim result.samples.size == clock_count and every sample in result.samples { sample is none }

  Board { samples: List.filled(clock_count, none) }
}

fn Board.record(edit self, clock: Int, sample: Sample) {
  claim @samples == (old @samples).with_item_at(clock, sample)

  @samples[clock] = sample
}

fn Board.latest(self) -> List<Sample?> {
  claim result == @samples

  @samples
}

pub fn current_tick() -> Tick {
  claim last Clock.monotonic_micros returned tick and tick == result

  Clock.monotonic_micros()
}

fn take_sample(clock: Reference, started: MonotonicTime) -> Sample? {
  // The clock is asked once, between two ticks. Widening relies on it being read between them.
  claim before Reference.ask(asked, _) {
    asked == clock and current_tick.calls.size == 1 and not Reference.ask called
  }

  claim before current_tick() { not current_tick called or Reference.ask returned _ }
  claim last Reference.ask returned report and report == result?.range
  claim if result is some(sample) {
    current_tick.calls.map(call => call.result) == [sample.asked_at, sample.heard_at]
  }

  asked_at = current_tick()
  range = try clock.ask(started)
  Sample { range, asked_at, heard_at: current_tick() }
}

fn poll_clock(config: Config, i: Int, started: MonotonicTime) {
  // A clock's place on the board only ever gets that clock's latest sample.
  claim before Samples.record(place, sample) {
    place == i and last take_sample(config.clocks[i], _) returned some(taken) and taken == sample
  }

  loop {
    if take_sample(config.clocks[i], started) is some(sample) { Samples.record(i, sample) }
    if tasks.sleep(config.poll_ms * 1ms) is not :woke { return }
  }
}

// Runs until it's canceled. Each clock has its own task, so that a slow one holds up no other.
pub fn poll_clocks(config: Config) {
  started = Clock.monotonic()
  _ = tasks.map_index(config.clocks.size, i => poll_clock(config, i, started))
}
