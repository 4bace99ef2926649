// Polls the reference clocks, and keeps the latest sample of each.
import tasks
import ./config { Config }
import ./sample { Sample, Tick }
import ./simulated { Reference }

pub shared port Samples = Board { record, latest }

// There's an item for each clock, in the config's order.
pub type Board { samples: List<Sample?> }

pub fn Board.new(clock_count: Size) -> Board { Board { samples: List.filled(clock_count, none) } }

fn Board.record(edit self, clock: Int, sample: Sample) { @samples[clock] = sample }

fn Board.latest(self) -> List<Sample?> { @samples }

pub fn current_tick() -> Tick { Clock.monotonic_micros() }

fn take_sample(clock: Reference, started: MonotonicTime) -> Sample? {
  asked_at = current_tick()
  range = try clock.ask(started)
  Sample { range, asked_at, heard_at: current_tick() }
}

// Runs until it's canceled. Each clock has its own task, so that a slow one holds up no other.
pub fn poll_clocks(config: Config) {
  started = Clock.monotonic()
  _ = tasks.map_index(config.clocks.size, i => {
    loop {
      if take_sample(config.clocks[i], started) is some(sample) { Samples.record(i, sample) }
      if tasks.sleep(config.poll_ms * 1ms) is not :woke { return }
    }
  })
}
