// Answers the questions about callers' events, from the links that are kept for their clocks.
import ../estimate { Limits }
import ../keeping { Links }
import ../link { Occasion }
import ../protocol { Answer, Event, Name, Readings }
import ../range { FineTime }
import ../stamping { Comparison, compare, is_stamp, links_hold, stamp }

pub fn answer_stamp(name: Name, readings: Readings, limits: Limits) -> Answer {
  // Each reading gets the stamp that its name's links give, which is true while they hold.
  claim result is :stamped(stamps)
    and any Links.links_of(asked) returned links {
      asked == name and stamps.size == readings.size and every i, reading in readings {
        is_stamp(stamps[i], links, reading, limits) and every event: Occasion {
          if links_hold(links, reading, limits, event) { stamps[i].is_true(event.truth) }
        }
      }
    }

  // This is what lets the reply fit its padding.
  claim result is :stamped(stamps) and stamps.size <= 16

  links = Links.links_of(name)
  :stamped(readings.map(reading => stamp(links, reading, limits)))
}

pub fn answer_compare(first: Event, second: Event, limits: Limits) -> Answer {
  // A comparison is of those same stamps. While the links hold, it's never the wrong way round.
  claim result is :compared(outcome)
    and any Links.links_of(one) returned mine {
      any Links.links_of(other) returned theirs {
        one == first.name
          and other == second.name
          and outcome
            == compare(stamp(mine, first.reading, limits), stamp(theirs, second.reading, limits))
          and every a: Occasion, b: Occasion {
            if links_hold(mine, first.reading, limits, a)
                and links_hold(theirs, second.reading, limits, b) {
              is_right_order(outcome, a.truth, b.truth)
            }
          }
      }
    }

  first_stamp = stamp(Links.links_of(first.name), first.reading, limits)
  second_stamp = stamp(Links.links_of(second.name), second.reading, limits)
  :compared(compare(first_stamp, second_stamp))
}

spec fn is_right_order(outcome: Comparison, first: FineTime, second: FineTime) -> Bool {
  match outcome {
    :ordered(:before) => first.picos < second.picos
    :ordered(:after) => first.picos > second.picos
    :ordered(:overlap) | :unknown => true
    :conflict => false
  }
}
