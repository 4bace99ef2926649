// Answers the requests that keep, forget and list callers' links. None of them needs the time.
import ../keeping { Links }
import ../link { Link }
import ../protocol { Answer, Name }

pub fn answer_link(name: Name, link: Link) -> Answer {
  // A caller is told what became of its own link.
  claim last Links.add(name, link) returned is_kept
    and result == if is_kept { :linked } else { :full }

  if Links.add(name, link) { :linked } else { :full }
}

pub fn answer_unlink(name: Name) -> Answer {
  claim Links.forget(name) called and result is :unlinked

  Links.forget(name)
  :unlinked
}

pub fn answer_names() -> Answer {
  // The list is the book's own, whole and in its order.
  claim result is :kept(names) and last Links.names returned listed and listed == names

  // This is what lets the reply fit its padding.
  claim result is :kept(names) and names.size <= 64

  :kept(Links.names())
}
