// The wire format. A request is one datagram of words, `ID COMMAND ARGUMENTS`, and its reply is one
// line that begins with the same ID.
import ./grammar
import ./link { Link }
import ./range { Instant, Order, Range }
import ./stamping { Comparison, Stamp }

pub const max_request_size = 1200

// A sender's address can be forged, so a reply is at most this many times as large as its request.
const max_amplification = 3

// A request that's padded with spaces to this size has room for any reply but a long list of names.
// That takes up to 3,366 bytes, so a request of `max_request_size` has room for it.
const padded_size = 400

// A request's ID or a clock's name. Neither can hold a character that has a meaning in a reply.
pub type Name = Text where is_name(it), "has to be 1 to 32 letters, digits, dashes or underscores"

fn is_name(word: Str) -> Bool {
  1 <= word.size <= 32 and word.bytes.all(c => c is 'a'..='z' | 'A'..='Z' | '0'..='9' | '-' | '_')
}

// The readings of a caller's clock that one request may have stamped.
pub type Readings = List<Instant> where 1 <= it.size <= 16

// Something that happened when the caller's clock with this name showed `reading`.
pub data Event { name: Name, reading: Instant }

// `invalid` is a known command with the wrong arguments.
pub type Question =
  | now
  | passed(Instant)
  | wait(Instant)
  | order(Range, Range)
  | link(Name, Link)
  | unlink(Name)
  | stamp(Name, Readings)
  | compare(Event, Event)
  | names
  | invalid

// `size` is the whole datagram's, which has at least a space and `now` after the ID.
pub data Request { id: Name, question: Question, size: Size } where size >= id.size + 4

pub data Sources { used: List<Name>, excluded: List<Name>, silent: List<Name> }

// A name that has links, and the greatest `latest` among them.
pub data KeptName { name: Name, time: Instant }

pub type Answer =
  | time(Range, Sources)
  | no_time(silent: List<Name>)
  | passed(Bool)
  | sleep(micros: Int)
  | unsynchronized
  | ordered(Order)
  | linked
  | full
  | unlinked
  | stamped(List<Stamp>)
  | compared(Comparison)
  | kept(List<KeptName>)
  | invalid

// Returns none for a datagram that gets no reply. No reply's second word is a command, so two
// servers can't be tricked into answering each other forever.
pub fn parse_request(datagram: [u8]) -> Request? {
  claim (result is not none) == grammar.is_request(datagram)
  claim if result is some(request) {
    request.id.bytes == datagram.word_list()[0]
      and grammar.asks(datagram, request.question)
      and request.size == datagram.size
  }

  words = (try datagram.utf8()).words().list()
  [id, command, ..] = words[..] else return none
  if not is_name(id) { return none }

  arguments = words[2..]
  question = match command {
    "now" => if arguments.is_empty() { Question.now } else { none }
    "passed" => parse_one_instant(arguments).map(instant => Question.passed(instant))
    "wait" => parse_one_instant(arguments).map(instant => Question.wait(instant))
    "order" => parse_order(arguments)
    "link" => parse_link(arguments)
    "unlink" => parse_unlink(arguments)
    "stamp" => parse_stamp(arguments)
    "compare" => parse_compare(arguments)
    "names" => if arguments.is_empty() { Question.names } else { none }
    else => return none
  }

  Request { id, question: question else :invalid, size: datagram.size }
}

fn parse_one_instant(arguments: [Str]) -> Instant? {
  [word] = arguments else return none
  parse_instant(word)
}

fn parse_order(arguments: [Str]) -> Question? {
  [a, b, c, d] = arguments else return none
  :order(try parse_range(a, b), try parse_range(c, d))
}

fn parse_link(arguments: [Str]) -> Question? {
  [name, a, b, c, d] = arguments else return none
  Range { earliest: sent, latest: received } = try parse_range(a, b)
  Range { earliest, latest } = try parse_range(c, d)
  :link(try parse_name(name), Link { sent, received, earliest, latest })
}

fn parse_unlink(arguments: [Str]) -> Question? {
  [name] = arguments else return none
  :unlink(try parse_name(name))
}

fn parse_stamp(arguments: [Str]) -> Question? {
  [name, ..] = arguments else return none
  :stamp(try parse_name(name), try Readings.of(try parse_instants(arguments[1..])))
}

fn parse_instants(words: [Str]) -> List<Instant>? {
  claim (result is not none) == every word in words { grammar.is_instant(word) }
  claim if result is some(instants) {
    instants.size == words.size and every i, word in words { instants[i] == grammar.number(word) }
  }

  var instants = List<Instant>()
  for word in words { instants.push(try parse_instant(word)) }
  instants
}

fn parse_compare(arguments: [Str]) -> Question? {
  [a, b, c, d] = arguments else return none
  :compare(try parse_event(a, b), try parse_event(c, d))
}

fn parse_event(name: Str, reading: Str) -> Event? {
  Event { name: try parse_name(name), reading: try parse_instant(reading) }
}

fn parse_name(word: Str) -> Name? {
  if is_name(word) { word } else { none }
}

fn parse_range(first: Str, last: Str) -> Range? {
  earliest = try parse_instant(first)
  latest = try parse_instant(last)
  if earliest <= latest { Range { earliest, latest } } else { none }
}

fn parse_instant(word: Str) -> Instant? {
  claim (result is not none) == grammar.is_instant(word)
  claim if result is some(instant) { instant == grammar.number(word) }

  Instant.of(try word.parse_digits(10))
}

// Returns the answer's line, or if the request was too small for that, one that asks for padding.
pub fn Request.reply(self, answer: Answer) -> Text {
  claim result.bytes == grammar.reply_for(@id, @size, answer)

  line = format_reply(@id, answer)
  if line.size <= max_amplification * @size { return line }

  enough = if line.size <= max_amplification * padded_size { padded_size } else { max_request_size }
  "{@id} pad {enough}\n"
}

fn format_reply(id: Str, answer: Answer) -> Text {
  claim result.bytes == grammar.line_for(id, answer)

  match answer {
    :time(range, sources) => "{id} time {range.earliest} {range.latest} {format_sources(sources)}\n"
    :no_time(silent) => "{id} unsynchronized silent={silent.join(",")}\n"
    :passed(true) => "{id} yes\n"
    :passed(false) => "{id} no\n"
    :sleep(micros) => "{id} sleep {micros}\n"
    :unsynchronized => "{id} unsynchronized\n"
    :ordered(order) | :compared(:ordered(order)) => "{id} {order.name}\n"
    :linked => "{id} linked\n"
    :full => "{id} full\n"
    :unlinked => "{id} unlinked\n"
    :stamped(stamps) => "{id} stamped {stamps.map(format_stamp).join(" ")}\n"
    :compared(:unknown) => "{id} unknown\n"
    :compared(:conflict) => "{id} conflict\n"
    :kept(names) => "{id} kept{names.map(format_kept_name).join("")}\n"
    :invalid => "{id} invalid\n"
  }
}

fn format_sources(sources: Sources) -> Text {
  Sources { used, excluded, silent } = sources
  "used={used.join(",")} excluded={excluded.join(",")} silent={silent.join(",")}"
}

fn format_kept_name(kept: KeptName) -> Text { " {kept.name}={kept.time}" }

fn format_stamp(stamp: Stamp) -> Text {
  match stamp {
    :range(range) => "{range.earliest}..{range.latest}"
    :unknown => "unknown"
    :conflict => "conflict"
  }
}
