// The rule for a stamp leaves no choice.
part of stamping

proof fn only_one_stamp(a: Stamp, b: Stamp, links: [Link], reading: Int, limits: Limits) {
  require is_stamp(a, links, reading, limits), is_stamp(b, links, reading, limits)
  claim a == b

  ends_are_allowed(a, links, reading, limits)
  ends_are_allowed(b, links, reading, limits)
}

proof fn ends_are_allowed(found: Stamp, links: [Link], reading: Int, limits: Limits) {
  require is_stamp(found, links, reading, limits)
  claim if found is :range(range) {
    all_allow(links, reading, limits, range.earliest)
      and all_allow(links, reading, limits, range.latest)
  }
}
