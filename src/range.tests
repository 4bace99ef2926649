fn span(earliest: Int, latest: Int) -> Range { Range { earliest, latest } }

expect span(1, 2).order(span(3, 4)) == :before
expect span(3, 4).order(span(1, 2)) == :after

test "ranges that touch, nest or are equal have no order" {
  other = each(span(0, 10), span(20, 30), span(12, 15), span(10, 20), span(20, 20))
  expect span(10, 20).order(other) == :overlap
  expect other.order(span(10, 20)) == :overlap
}
