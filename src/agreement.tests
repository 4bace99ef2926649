fn span(earliest: Int, latest: Int) -> Range? { Range { earliest, latest } }

test "with no faults allowed, the range is what all the clocks share" {
  expect agreed_range([span(0, 10), span(4, 20), span(2, 8)], 0) == span(4, 8)
  expect agreed_range([span(0, 10), span(4, 20), span(11, 12)], 0) is none
  expect agreed_range([span(3, 5)], 0) == span(3, 5)
}

test "a clock that is far off has no effect on the range" {
  expect agreed_range([span(0, 10), span(4, 20), span(90, 99)], 1) == span(4, 10)
}

test "a liar that overlaps the right clocks can't narrow the range" {
  expect agreed_range([span(0, 10), span(0, 10), span(9, 10)], 1) == span(0, 10)
}

test "when either of two clocks could be the liar, the range covers both" {
  expect agreed_range([span(0, 2), span(0, 10), span(8, 10)], 1) == span(0, 10)
}

test "clocks that only touch still agree" {
  expect agreed_range([span(0, 5), span(5, 9), span(20, 30)], 1) == span(5, 5)
}

test "silence widens the range, since one of the clocks that are left may be the liar" {
  expect agreed_range([span(0, 10), span(4, 20), none], 1) == span(0, 20)
}

test "without a majority there's no range" {
  expect agreed_range([none, none, none], 1) is none
  expect agreed_range([span(0, 10), none, none], each(0, 1)) is none
  expect agreed_range([span(0, 10), span(11, 20), none], 1) is none
  expect agreed_range([span(0, 1), span(0, 1), span(5, 6), span(5, 6)], 1) is none
}

test "a majority isn't enough if more clocks contradict it than may be faulty" {
  views = [span(0, 5), span(0, 5), span(0, 5), span(8, 9), span(8, 9)]
  expect agreed_range(views, 1) is none
  expect agreed_range(views, 2) == span(0, 5)
}

test "a clock is excluded only if it can't be right" {
  expect standings([span(0, 10), span(90, 99), span(4, 20)], 1) == [:used, :excluded, :used]
  expect standings([span(0, 2), span(0, 10), span(8, 10)], 1) == [:used, :used, :used]
  expect standings([span(0, 10), none, span(4, 20)], 1) == [:used, :silent, :used]
}

test "a clock can be excluded though it lies inside the range" {
  views = [span(0, 9), span(0, 9), span(0, 1), span(0, 1), span(8, 9), span(8, 9), span(4, 5)]
  expect agreed_range(views, 3) == span(0, 9)
  expect standings(views, 3) == [:used, :used, :used, :used, :used, :used, :excluded]
}

type Small = Int where 0 <= it <= 12
type Faults = Int where 0 <= it <= 3
type SmallViews = List<(Small, Small)?> where 1 <= it.size <= 9

// The model asks the clocks about every instant, one by one.
test "the range and the standings match a plain vote" (pairs: SmallViews, faults: Faults) {
  max_faulty = min(faults, (pairs.size - 1) / 2)
  views = pairs.map(pair => if pair is some((a, b)) { span(min(a, b), max(a, b)) } else { none })
  heard = views.count(view => view is not none)
  var possible = List<Int>(), is_agreed = false, used = Set<Int>()
  for instant in -1..=13 {
    var voters = List<Int>()
    for i, view in views {
      if view is some(range) and range.earliest <= instant <= range.latest { voters.push(i) }
    }

    if voters.size < heard - max_faulty { continue }
    possible.push(instant)
    used.extend(voters)
    if voters.size > views.size - voters.size { is_agreed = true }
  }

  expected = if is_agreed { span(possible[0], possible[possible.size - 1]) } else { none }
  expect agreed_range(views, max_faulty) == expected
  for i, standing in standings(views, max_faulty) { expect (standing is :used) == used.has(i) }
}
