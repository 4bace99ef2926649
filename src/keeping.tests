fn nth_link(n: Int) -> Link { Link { sent: n, received: n, earliest: n, latest: n } }

test "a name keeps the 4,096 links that arrived last, and a repeat doesn't count as arriving" {
  var book = Book.new()
  for n in reverse 1..=4096 { expect book.add("a", nth_link(n)) }
  expect book.add("a", nth_link(4096))
  expect book.links_of("a") == List.filled_by(4096, i => nth_link(4096 - i))
  expect book.add("a", nth_link(0))
  expect book.links_of("a") == List.filled_by(4096, i => nth_link(4095 - i))

  // A link that has been dropped is new when it comes again.
  expect book.add("a", nth_link(4096))
  expect book.links_of("a").first() == nth_link(4094)
  expect book.links_of("a").last() == nth_link(4096)
}

test "links that differ in any one number are both kept" {
  first = Link { sent: 1, received: 5, earliest: 1, latest: 5 }
  second = each(
    Link { ..first, sent: 2 },
    Link { ..first, received: 2 },
    Link { ..first, earliest: 2 },
    Link { ..first, latest: 2 },
  )
  var book = Book.new()
  expect book.add("a", first) and book.add("a", second)
  expect book.links_of("a") == [first, second]
}

test "a name's time is the greatest LATEST of its links, wherever that one came" {
  var book = Book.new()
  greatest = each(0..3)
  for i in 0..3 {
    latest = if i == greatest { 253_402_300_799_999_999 } else { 50 }
    expect book.add("a", Link { sent: i, received: 60, earliest: 10 + i, latest })
  }

  expect book.names() == [KeptName { name: "a", time: 253_402_300_799_999_999 }]
}

test "names go by their times as numbers, and then by their bytes" {
  var book = Book.new()
  for name in ["a", "_", "a-", "A", "9", "10", "-"] { expect book.add(name, nth_link(9)) }
  expect book.add("--", nth_link(10)) and book.add("z", nth_link(0))
  expect book.names().map(kept => kept.name).join(" ") == "z - 10 9 A _ a a- --"
}

// Lists the names by trying each time in turn.
fn names_in(model: [(Text, Link)]) -> List<KeptName> {
  var names = List<KeptName>()
  for time in 0..64 {
    for name in model.filter(entry => entry.1.latest == time).map(entry => entry.0).sorted() {
      if not model.any(entry => entry.0 == name and entry.1.latest > time) {
        names.push(KeptName { name, time })
      }
    }
  }

  names
}

type Few = Int where 0 <= it <= 3
type Step = add(name: Few, link: Few) | forget(name: Few)

test "a book that's nearly full agrees with a plain list" (steps: List<Step>) {
  var book = Book.new(), model = List<(Text, Link)>()
  for i in 0..62 {
    expect book.add("other-{i}", nth_link(i))
    model.push(("other-{i}", nth_link(i)))
  }

  for step in steps {
    match step {
      :add(name, n) => {
        has_room = Set.of(model.map(entry => entry.0) + ["{name}"]).size <= 64
        expect book.add("{name}", nth_link(n)) == has_room
        if has_room { model.push_unique(("{name}", nth_link(n))) }
      }
      :forget(name) => {
        book.forget("{name}")
        model.retain(entry => entry.0 != "{name}")
      }
    }

    expect book.names() == names_in(model)
    for name in ["0", "1", "2", "3", "other-0", "other-61"] {
      expect book.links_of(name) == model.filter(entry => entry.0 == name).map(entry => entry.1)
    }
  }
}
