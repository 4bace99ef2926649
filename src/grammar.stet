// The protocol as README.md gives it, for claims to check the parser and the replies against. It
// shares no function or constant with them, so that one slip can't change both.
part proofs/grammar

import ./protocol { Answer, KeptName, Name, Question }
import ./stamping { Stamp }

pub spec fn is_id(word: [u8]) -> Bool {
  1 <= word.size <= 32 and every c in word { c is 'a'..='z' | 'A'..='Z' | '0'..='9' | '-' | '_' }
}

spec fn is_command(word: [u8]) -> Bool {
  word == "now"
    or word == "passed"
    or word == "wait"
    or word == "order"
    or word == "link"
    or word == "unlink"
    or word == "stamp"
    or word == "compare"
    or word == "names"
}

pub spec fn is_request(datagram: [u8]) -> Bool {
  words = datagram.word_list()
  is_utf8(datagram) and words.size >= 2 and is_id(words[0]) and is_command(words[1])
}

pub spec fn is_instant(word: [u8]) -> Bool {
  word.size > 0
    and (every c in word { '0' <= c <= '9' })
    and number(word) < 253_402_300_800 * 1_000_000
}

pub spec fn number(word: [u8]) -> Int { value_of_digits(word, 10) }

pub spec fn is_range(first: [u8], last: [u8]) -> Bool {
  is_instant(first) and is_instant(last) and number(first) <= number(last)
}

spec fn has_right_arguments(words: [[u8]]) -> Bool {
  match words {
    [_, command, name, _, ..] if command == "stamp" => is_id(name)
      and words.size <= 3 + 16
      and every word in words[3..] { is_instant(word) }
    [_, command] => command == "now" or command == "names"
    [_, command, word] => ((command == "passed" or command == "wait") and is_instant(word))
      or (command == "unlink" and is_id(word))
    [_, command, a, b, c, d] => (command == "order" and is_range(a, b) and is_range(c, d))
      or (command == "compare" and is_id(a) and is_instant(b) and is_id(c) and is_instant(d))
    [_, command, name, a, b, c, d] =>
      command == "link" and is_id(name) and is_range(a, b) and is_range(c, d)
    else => false
  }
}

// Whether `question` is the one that the datagram asks.
pub spec fn asks(datagram: [u8], question: Question) -> Bool {
  words = datagram.word_list()
  if not has_right_arguments(words) { return question is :invalid }
  match question {
    :now => words[1] == "now"
    :passed(instant) => words[1] == "passed" and instant == number(words[2])
    :wait(instant) => words[1] == "wait" and instant == number(words[2])
    :order(first, second) => words[1] == "order"
      and first.earliest == number(words[2])
      and first.latest == number(words[3])
      and second.earliest == number(words[4])
      and second.latest == number(words[5])
    :link(name, link) => words[1] == "link"
      and name.bytes == words[2]
      and link.sent == number(words[3])
      and link.received == number(words[4])
      and link.earliest == number(words[5])
      and link.latest == number(words[6])
    :unlink(name) => words[1] == "unlink" and name.bytes == words[2]
    :stamp(name, readings) => words[1] == "stamp"
      and name.bytes == words[2]
      and readings.size == words.size - 3
      and every i, reading in readings { reading == number(words[3 + i]) }
    :compare(first, second) => words[1] == "compare"
      and first.name.bytes == words[2]
      and first.reading == number(words[3])
      and second.name.bytes == words[4]
      and second.reading == number(words[5])
    :names => words[1] == "names"
    :invalid => false
  }
}

spec fn listed(names: [Name]) -> [u8] { names.map(name => name.bytes).join(",") }

pub spec fn word_for(stamp: Stamp) -> [u8] {
  match stamp {
    :range(range) => signed_decimal(range.earliest) + ".." + signed_decimal(range.latest)
    :unknown => "unknown"
    :conflict => "conflict"
  }
}

spec fn entry_for(kept: KeptName) -> [u8] {
  " " + kept.name.bytes + "=" + signed_decimal(kept.time)
}

// What follows the ID in a reply.
spec fn words_for(answer: Answer) -> [u8] {
  match answer {
    :time(range, sources) => "time "
      + signed_decimal(range.earliest)
      + " "
      + signed_decimal(range.latest)
      + " used="
      + listed(sources.used)
      + " excluded="
      + listed(sources.excluded)
      + " silent="
      + listed(sources.silent)
    :no_time(silent) => "unsynchronized silent=" + listed(silent)
    :unsynchronized => "unsynchronized"
    :passed(has_passed) => if has_passed { "yes" } else { "no" }
    :sleep(micros) => "sleep " + signed_decimal(micros)
    :ordered(:before) | :compared(:ordered(:before)) => "before"
    :ordered(:after) | :compared(:ordered(:after)) => "after"
    :ordered(:overlap) | :compared(:ordered(:overlap)) => "overlap"
    :linked => "linked"
    :full => "full"
    :unlinked => "unlinked"
    :stamped(stamps) => "stamped " + stamps.map(stamp => word_for(stamp)).join(" ")
    :compared(:unknown) => "unknown"
    :compared(:conflict) => "conflict"
    :kept(names) => "kept" + names.map(kept => entry_for(kept)).join("")
    :invalid => "invalid"
  }
}

pub spec fn line_for(id: [u8], answer: Answer) -> [u8] { id + " " + words_for(answer) + "\n" }

// The reply to a request of `size` bytes.
pub spec fn reply_for(id: [u8], size: Int, answer: Answer) -> [u8] {
  line = line_for(id, answer)
  if line.size <= 3 * size { return line }
  if line.size <= 3 * 400 { id + " pad 400\n" } else { id + " pad 1200\n" }
}

// No reply is a request, so two servers can't be tricked into answering each other forever.
pub proof fn reply_is_no_request(id: [u8], size: Int, answer: Answer) {
  require is_id(id)
  claim not is_request(reply_for(id, size, answer))

  second_word_begins_rest(id, words_for(answer) + "\n")
  second_word_begins_rest(id, "pad 400\n")
  second_word_begins_rest(id, "pad 1200\n")
}

// How many reference clocks the answer names.
pub spec fn clock_count(answer: Answer) -> Int {
  match answer {
    :time(_, sources) => sources.used.size + sources.excluded.size + sources.silent.size
    :no_time(silent) => silent.size
    :unsynchronized | :passed(_) | :sleep(_) | :ordered(_) | :invalid => 0
    :linked | :full | :unlinked | :stamped(_) | :compared(_) | :kept(_) => 0
  }
}

// A request of 400 bytes has room for any answer that names at most 32 clocks, or has 16 stamps.
// A list of 64 kept names needs one of 1,200.
pub proof fn padding_is_enough(id: [u8], answer: Answer) {
  require is_id(id), clock_count(answer) <= 32
  require answer is not :stamped(stamps) or stamps.size <= 16
  require answer is not :kept(names) or names.size <= 64
  claim line_for(id, answer).size <= if answer is :kept(_) { 3 * 1200 } else { 3 * 400 }

  // The names take at most 32 * 33 bytes, which leaves 144 for the ID, the range and the labels.
  if answer is :time(_, sources) {
    list_is_short(sources.used)
    list_is_short(sources.excluded)
    list_is_short(sources.silent)
  }

  if answer is :no_time(silent) { list_is_short(silent) }
  if answer is :stamped(stamps) { stamps_are_short(stamps) }
  if answer is :kept(names) { entries_are_short(names) }
}
