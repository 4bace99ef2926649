// Why it's enough to try the ends of the clocks' ranges.
part of agreement

spec fn is_end(views: [Range?], instant: Int) -> Bool {
  any view in views {
    view is some(range) and (range.earliest == instant or range.latest == instant)
  }
}

// Every clock that supports `time` supports `other` too.
spec fn keeps_support(views: [Range?], time: FineTime, other: FineTime) -> Bool {
  every view in views {
    if supports(view, time) { supports(view, other) }
  }
}

// What the ranges that contain `time` have in common, or none if there are no such ranges.
spec fn overlap_at(views: [Range?], time: FineTime) -> Range? {
  claim (result is none) == every view in views { not supports(view, time) }
  claim if result is some(overlap) {
    overlap.contains(time) and is_end(views, overlap.earliest) and is_end(views, overlap.latest)
  }

  claim if result is some(overlap) {
    keeps_support(views, time, fine(overlap.earliest))
      and keeps_support(views, time, fine(overlap.latest))
  }

  if views.size == 0 { return none }
  others = overlap_at(views[..views.size - 1], time)
  range = views[views.size - 1] else return others
  if not range.contains(time) { return others }
  overlap = others else return range
  Range {
    earliest: max(overlap.earliest, range.earliest),
    latest: min(overlap.latest, range.latest),
  }
}

proof fn more_support_is_as_good(views: [Range?], time: FineTime, other: FineTime) {
  require keeps_support(views, time, other)
  claim views.count(view => supports(view, other)) >= views.count(view => supports(view, time))
  claim views.count(view => contradicts(view, other))
    <= views.count(view => contradicts(view, time))
}

// A majority is more than `max_faulty` clocks. So when there is one, the clocks that were heard are
// too many to all contradict a possible instant.
proof fn possible_is_supported(views: [Range?], max_faulty: Int, agreed: FineTime, time: FineTime) {
  require 2 * max_faulty < views.size,
    has_majority(views, agreed),
    is_possible(views, max_faulty, time)
  claim any view in views { supports(view, time) }
}

proof fn ends_stand_for_all(views: [Range?], max_faulty: Int, ends: [Int]) {
  require 2 * max_faulty < views.size
  require every end: Int {
    if is_end(views, end) and is_possible(views, max_faulty, fine(end)) { ends.has(end) }
  }

  claim every time: FineTime {
    if is_possible(views, max_faulty, time) and has_majority(views, time) {
      any end in ends { has_majority(views, fine(end)) }
    }
  } by {
    if overlap_at(views, time) is some(overlap) {
      more_support_is_as_good(views, time, fine(overlap.earliest))
    }
  }

  claim every agreed: FineTime, time: FineTime {
    if has_majority(views, agreed) and is_possible(views, max_faulty, time) {
      (any end in ends { fine(end).picos <= time.picos })
        and any end in ends { fine(end).picos >= time.picos }
    }
  } by {
    possible_is_supported(views, max_faulty, agreed, time)
    if overlap_at(views, time) is some(overlap) {
      // Both ends of the overlap are possible, and `time` lies between them.
      more_support_is_as_good(views, time, fine(overlap.earliest))
      more_support_is_as_good(views, time, fine(overlap.latest))
    }
  }
}

proof fn supporters_have_an_end(views: [Range?], max_faulty: Int, ends: [Int]) {
  require every end: Int {
    if is_end(views, end) and is_possible(views, max_faulty, fine(end)) { ends.has(end) }
  }

  claim every time: FineTime {
    every view in views {
      if supports(view, time) and is_possible(views, max_faulty, time) {
        any end in ends { supports(view, fine(end)) }
      }
    }
  } by {
    if overlap_at(views, time) is some(overlap) {
      more_support_is_as_good(views, time, fine(overlap.earliest))
    }
  }
}
