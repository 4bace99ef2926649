// Decides what each question is answered with.
import ./agreement { Standing }
import ./config { Config }
import ./estimate { limits_hold }
import ./protocol { Answer, Name, Question, Sources }
import ./range { FineTime }
import ./sample { Sample, Tick }

// `samples` has the latest sample of each of the config's clocks.
pub fn answer(question: Question, config: Config, samples: [Sample?], now: Tick) -> Answer {
  require samples.size == config.clocks.size

  // While the limits hold, nothing that a caller is told is false.
  claim every truth: FineTime {
    if limits_hold(samples, config.limits(), now, truth) { is_true(result, truth) }
  }

  found = estimate.estimate(samples, config.limits(), now)
  match question {
    :now => {
      silent = names_with(:silent, found.standings, config)
      range = found.range else return :no_time(silent)
      used = names_with(:used, found.standings, config)
      excluded = names_with(:excluded, found.standings, config)
      :time(range, Sources { used, excluded, silent })
    }
    :order(first, second) => :ordered(first.order(second))
    :invalid => :invalid
  }
}

spec fn is_true(answer: Answer, truth: FineTime) -> Bool {
  match answer {
    :time(range, _) => range.contains(truth)
    :no_time(_) | :ordered(_) | :invalid => true
  }
}

fn names_with(wanted: Standing, standings: [Standing], config: Config) -> List<Name> {
  var names = List<Name>()
  for i, clock in config.clocks {
    if standings[i] == wanted { names.push(clock.name) }
  }

  names
}
