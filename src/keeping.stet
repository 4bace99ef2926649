// Keeps the links that callers report, by the names of their clocks.

// A panic in a method that edits the book would end the server.
must only panic explicitly

import ./link { Link }
import ./protocol { KeptName, Name }
import ./range { Instant }

const max_names = 64
const max_links = 4096

type KeptNames = List<KeptName> where it.size <= max_names

pub shared port Links = Book { add, forget, links_of, names }

// Each name's links are in the order that they arrived.
pub type Book { by_name: Map<Name, List<Link>> }
  claim @by_name.size <= 64
  claim every _, links in @by_name { 1 <= links.size <= 4096 }

spec fn Book.stored_links(self, name: Name) -> [Link] {
  if @by_name.get(name) is some(links) { links } else { [] }
}

pub fn Book.new() -> Book {
  claim result.by_name.is_empty()

  Book { by_name: Map() }
}

// Returns false if there's no room for another name.
fn Book.add(edit self, name: Name, link: Link) -> Bool {
  spec had = (old self).stored_links(name)

  claim result == (had.size > 0 or old @by_name.size < 64)

  // A refusal or a repeat changes nothing. A new link comes last, and the last 4,096 are kept.
  claim if not result or had.has(link) { @by_name == old @by_name }
  claim if result and not had.has(link) {
    @stored_links(name) == had[max(had.size - 4095, 0)..] + [link]
  }

  claim every other: Name {
    other == name or @by_name.get(other) == (old @by_name).get(other)
  }

  if not @by_name.has(name) and @by_name.size >= max_names { return false }
  edit links = @by_name.get_or_insert(name, [])
  if links.has(link) { return true }
  if links.size >= max_links { _ = links.remove(0) }
  links.push(link)
  true
}

fn Book.forget(edit self, name: Name) {
  claim not @by_name.has(name)
  claim every other: Name {
    other == name or @by_name.get(other) == (old @by_name).get(other)
  }

  @by_name.swap_remove(name)
}

fn Book.links_of(self, name: Name) -> List<Link> {
  claim result == @stored_links(name)

  @by_name.get(name) else []
}

// Returns every kept name, with the smallest time first.
fn Book.names(self) -> KeptNames {
  // Each kept name is there exactly once, with its own time, and no other name is.
  claim result.size == @by_name.size
  claim every name: Name { result.any(kept => kept.name == name) == @by_name.has(name) }
  claim every i in 0..result.size {
    every j in 0..i { result[j].name != result[i].name }
  }

  claim every kept in result { is_time_of(kept.time, @stored_links(kept.name)) }

  claim every i in 0..result.size {
    every j in 0..i { goes_before(result[j], result[i]) }
  }

  @by_name
    .map((name, links) => KeptName { name, time: greatest_latest(links) })
    .sorted_by(kept => (kept.time, kept.name[..]))
}

spec fn is_time_of(time: Int, links: [Link]) -> Bool {
  (any link in links { link.latest == time }) and every link in links { link.latest <= time }
}

spec fn goes_before(first: KeptName, second: KeptName) -> Bool {
  first.time < second.time or (first.time == second.time and first.name.bytes < second.name.bytes)
}

fn greatest_latest(links: [Link]) -> Instant {
  claim links.is_empty() or is_time_of(result, links)

  var greatest: Instant = 0
  for at, link in links {
    invariant if at == 0 { greatest == 0 } else { is_time_of(greatest, links[..at]) }

    greatest = max(greatest, link.latest)
  }

  greatest
}
