// Hands each question to the function that answers it. Those are in answers/, by subject, each with
// the claims about its own answer. The claims here carry theirs on to `handle_datagram`.
import ./answers/links { answer_link, answer_names, answer_unlink }
import ./answers/present { answer_now, answer_passed, answer_wait, is_synchronized }
import ./answers/stamps { answer_compare, answer_stamp }
import ./config { Config }
import ./estimate { has_enough_agreement }
import ./keeping { Links }
import ./protocol { Answer, Question }
import ./sample { Sample, Tick }

// `samples` has the latest sample of each of the config's clocks.
pub fn answer(question: Question, config: Config, samples: [Sample?], now: Tick) -> Answer {
  require samples.size == config.clocks.size

  spec stated = config.limits()

  // When the server is unsynchronized, it says so to every question about the time, and only then.
  claim (result is :no_time(_) | :unsynchronized)
    == (question is :now | :passed(_) | :wait(_) | :stamp(_, _) | :compare(_, _)
      and not has_enough_agreement(samples, stated, now))

  // The answer is the one that the question's own function gave, for these very arguments.
  claim match question {
    :now => last answer_now(config, samples, now) returned result
    :passed(_) | :wait(_) | :stamp(_, _) | :compare(_, _) if result is :unsynchronized => true
    :passed(instant) => last answer_passed(instant, samples, stated, now) returned some(result)
    :wait(instant) => last answer_wait(instant, samples, stated, now) returned some(result)
    :stamp(name, readings) => last answer_stamp(name, readings, stated) returned result
    :compare(first, second) => last answer_compare(first, second, stated) returned result
    :link(name, link) => last answer_link(name, link) returned result
    :unlink(name) => last answer_unlink(name) returned result
    :names => last answer_names returned result
    :order(first, second) => result == :ordered(first.order(second))
    :invalid => result is :invalid
  }

  // Links change only as a request asks, and no other answer looks at any link.
  claim never uses Links except [
    answer_link,
    answer_unlink,
    answer_names,
    answer_stamp,
    answer_compare,
  ]
  claim before Links.add(name, link) { question == :link(name, link) }
  claim before Links.forget(name) { question == :unlink(name) }
  claim before Links.links_of(_) { question is :stamp(_, _) | :compare(_, _) }
  claim before Links.names() { question is :names }

  limits = config.limits()
  match question {
    :now => answer_now(config, samples, now)
    :passed(instant) if answer_passed(instant, samples, limits, now) is some(told) => told
    :wait(instant) if answer_wait(instant, samples, limits, now) is some(told) => told
    :stamp(name, readings) if is_synchronized(samples, limits, now) =>
      answer_stamp(name, readings, limits)
    :compare(first, second) if is_synchronized(samples, limits, now) =>
      answer_compare(first, second, limits)
    :passed(_) | :wait(_) | :stamp(_, _) | :compare(_, _) => :unsynchronized
    :link(name, link) => answer_link(name, link)
    :unlink(name) => answer_unlink(name)
    :names => answer_names()
    :order(first, second) => :ordered(first.order(second))
    :invalid => :invalid
  }
}
