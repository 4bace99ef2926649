// Facts about the words and the size of a reply.
part of grammar

proof fn second_word_begins_rest(id: [u8], rest: [u8]) {
  require is_id(id), rest.size > 0, 'a' <= rest[0] <= 'z'

  spec words = (id + " " + rest).word_list()
  claim words.size >= 2 and words[1].is_prefix_of(rest)
}

proof fn list_is_short(names: [Name]) {
  claim listed(names).size <= 33 * names.size

  if names.size > 0 { list_is_short(names[..names.size - 1]) }
}

proof fn stamps_are_short(stamps: [Stamp]) {
  claim stamps.map(stamp => word_for(stamp)).join(" ").size <= 43 * stamps.size

  if stamps.size > 0 { stamps_are_short(stamps[..stamps.size - 1]) }
}

proof fn entries_are_short(names: [KeptName]) {
  claim names.map(kept => entry_for(kept)).join("").size <= 54 * names.size

  if names.size > 0 { entries_are_short(names[..names.size - 1]) }
}
