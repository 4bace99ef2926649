// Finds the range that enough clocks support. Throughout, `views` has what each configured clock
// says about the time right now, or none for a clock that is silent.
//
// An instant is *possible* if at most `max_faulty` clocks contradict it. The true time is possible,
// so the answer spans every possible instant. Taking just the instants with the most support would
// be narrower, but a liar that overlaps the right clocks could then steer it off the true time.
part proofs/agreement

import ./range { End, FineTime, Range, fine }

pub spec fn supports(view: Range?, time: FineTime) -> Bool {
  view is some(range) and range.contains(time)
}

pub spec fn contradicts(view: Range?, time: FineTime) -> Bool {
  view is some(range) and not range.contains(time)
}

pub spec fn is_possible(views: [Range?], max_faulty: Int, time: FineTime) -> Bool {
  views.count(view => contradicts(view, time)) <= max_faulty
}

pub spec fn has_majority(views: [Range?], time: FineTime) -> Bool {
  2 * views.count(view => supports(view, time)) > views.size
}

fn count_against(views: [Range?], instant: Int) -> Int {
  claim result == views.count(view => contradicts(view, fine(instant)))

  views.count(view => view is some(range) and not range.has(instant))
}

fn count_for(views: [Range?], instant: Int) -> Int {
  claim result == views.count(view => supports(view, fine(instant)))

  views.count(view => view is some(range) and range.has(instant))
}

// Support only changes at the ends of the clocks' ranges, so those are all that need to be tried.
fn possible_ends(views: [Range?], max_faulty: Int) -> List<End> {
  claim every end in result { is_possible(views, max_faulty, fine(end)) }
  claim every end: Int {
    if is_end(views, end) and is_possible(views, max_faulty, fine(end)) { result.has(end) }
  }

  var ends = List<End>()
  for view in views {
    range = view else continue
    if count_against(views, range.earliest) <= max_faulty { ends.push(range.earliest) }
    if count_against(views, range.latest) <= max_faulty { ends.push(range.latest) }
  }

  ends
}

// Returns none if there isn't enough agreement.
pub fn agreed_range(views: [Range?], max_faulty: Size) -> Range? {
  require 2 * max_faulty < views.size

  // There's a range exactly when a majority of the clocks support some possible instant.
  claim if result is not none {
    any time: FineTime {
      is_possible(views, max_faulty, time) and has_majority(views, time)
    }
  }

  claim every time: FineTime {
    if is_possible(views, max_faulty, time) and has_majority(views, time) { result is not none }
  }

  // It's the narrowest range that has every possible instant.
  claim if result is some(range) {
    every time: FineTime {
      if is_possible(views, max_faulty, time) { range.contains(time) }
    }
  }

  claim if result is some(range) {
    is_possible(views, max_faulty, fine(range.earliest))
      and is_possible(views, max_faulty, fine(range.latest))
  }

  ends = possible_ends(views, max_faulty)
  proof ends_stand_for_all(views, max_faulty, ends)
  span = Range { earliest: try ends.min(), latest: try ends.max() }
  if ends.any(end => 2 * count_for(views, end) > views.size) { span } else { none }
}

pub type Standing = used | excluded | silent

// Returns each clock's standing. One that supports no possible instant can't be right.
pub fn standings(views: [Range?], max_faulty: Size) -> List<Standing> {
  claim result.size == views.size
  claim every i, view in views { (result[i] is :silent) == (view is none) }

  // A clock is used exactly when it supports a possible instant.
  claim every i, view in views {
    if result[i] is :used {
      any time: FineTime {
        supports(view, time) and is_possible(views, max_faulty, time)
      }
    }
  }

  claim every i, view in views {
    every time: FineTime {
      if supports(view, time) and is_possible(views, max_faulty, time) { result[i] is :used }
    }
  }

  ends = possible_ends(views, max_faulty)
  proof supporters_have_an_end(views, max_faulty, ends)
  views.map(view => {
    range = view else return Standing.silent
    if ends.any(end => range.has(end)) { :used } else { :excluded }
  })
}
