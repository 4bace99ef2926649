// Keeps the links that callers report, by the names of their clocks.

// A panic in a method that edits the book would end the server.
must only panic explicitly

import ./link { Link }
import ./protocol { Name }

const max_names = 64
const max_links = 4096

pub shared port Links = Book { add, forget, kept }

// Each name's links are in the order that they arrived.
pub type Book { by_name: Map<Name, List<Link>> }

pub fn Book.new() -> Book { Book { by_name: Map() } }

// Returns false if there's no room for another name.
fn Book.add(edit self, name: Name, link: Link) -> Bool {
  if not @by_name.has(name) and @by_name.size >= max_names { return false }
  edit links = @by_name.get_or_insert(name, [])
  if links.has(link) { return true }
  if links.size >= max_links { _ = links.remove(0) }
  links.push(link)
  true
}

fn Book.forget(edit self, name: Name) { @by_name.swap_remove(name) }

fn Book.kept(self, name: Name) -> List<Link> { @by_name.get(name) else [] }
