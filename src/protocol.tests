import ./config

fn question(datagram: Str) -> Question? { parse_request(datagram)?.question }

fn reply_to(datagram: Str, answer: Answer) -> Text {
  (parse_request(datagram) else panic("not a request")).reply(answer)
}

test "a request may have spaces and a line ending around its words" {
  expect parse_request(" a-1  order 1 2 3 253402300799999999  \r\n") == Request {
    id: "a-1",
    question: :order(
      Range { earliest: 1, latest: 2 },
      Range { earliest: 3, latest: 253_402_300_799_999_999 },
    ),
    size: 40,
  }
}

test "a command with the wrong arguments is invalid" {
  arguments = each(
    "",
    "1 2 3",
    "1 2 3 4 5",
    "2 1 3 4",
    "1 2 4 3",
    "-1 2 3 4",
    "1 2 3 4.5",
    "1 2 3 253402300800000000",
    "1 2 3 99999999999999999999999",
  )
  expect question("7 order {arguments}") == :invalid
}

test "passed and wait take exactly one instant" {
  expect question("7 passed 5") == :passed(5)
  expect question("7 wait 0") == :wait(0)
  arguments = each("", "1 2", "-1", "+1", "soon", "1800000000000000000")
  expect question("7 {each("passed", "wait")} {arguments}") == :invalid
}

test "link takes a name, two readings and a range, and unlink takes a name" {
  expect question("7 link gw-1 1 2 3 4")
    == :link("gw-1", Link { sent: 1, received: 2, earliest: 3, latest: 4 })
  expect question("7 unlink {"x".repeat(32)}") == :unlink("x".repeat(32))
  request = each(
    "link",
    "link c 2 1 5 6",
    "link c 1 2 6 5",
    "link c.d 1 2 5 6",
    "link c 1 2 5",
    "link c 1 2 5 6 7",
    "link c 1 253402300800000000 5 6",
    "link c 1 2 5 253402300800000000",
    "unlink",
    "unlink a b",
    "unlink {"x".repeat(33)}",
  )
  expect question("7 {request}") == :invalid
}

test "stamp takes a name and 1 to 16 readings" {
  expect question("7 stamp a 5 0 5") == :stamp("a", [5, 0, 5])
  expect question("7 stamp a{" 5".repeat(16)}") == :stamp("a", List.filled(16, 5))
  arguments = each("", "a", "a -1", "a 1 x", "a.b 1", "a 253402300800000000", "a{" 5".repeat(17)}")
  expect question("7 stamp {arguments}") == :invalid
}

test "compare takes two names, each with a reading" {
  expect question("7 compare a 2 b 1")
    == :compare(Event { name: "a", reading: 2 }, Event { name: "b", reading: 1 })
  arguments = each("", "a 1 b", "a 1 b 2 3", "a.b 1 b 2", "a 1 b.c 2", "a -1 b 2", "a 1 b b")
  expect question("7 compare {arguments}") == :invalid
}

test "names takes no argument" {
  expect question("7 names") == :names
  expect question("7 names {each("a", "1 2", "a 1", "a 1 2 3", "a 1 2 3 4")}") == :invalid
}

test "anything else isn't a request" {
  expect question(each("", "7", "order 1 2 3 4", "7 ORDER 1 2 3 4", "é order 1 2 3 4")) is none
  expect parse_request([0xff, ' ', 'o', 'r', 'd', 'e', 'r']) is none
}

test "an ID has at most 32 characters" {
  expect question("{"x".repeat(32)} order 1 2 3 4") is not none
  expect question("{"x".repeat(33)} order 1 2 3 4") is none
}

test "a reply is never taken for a request" (answer: Answer) {
  expect parse_request(reply_to("7 now".pad_end(each(5, 400)), answer)) is none
}

test "a reply may be three times the size of its request, and no more" {
  expect reply_to("7 now ", :unsynchronized) == "7 unsynchronized\n"
  expect reply_to("7 now  ", :sleep(123_456_789_012)) == "7 sleep 123456789012\n"
  expect reply_to("7 now  ", :sleep(1_234_567_890_123)) == "7 pad 400\n"
}

test "a padded request has room for the longest time reply" {
  name = "x".repeat(32)
  range = Range { earliest: -(1 << 60), latest: -(1 << 60) }
  sources = Sources { used: List.filled(config.max_clocks, name), excluded: [], silent: [] }
  expect reply_to("{name} now".pad_end(400), :time(range, sources)).starts_with("{name} time ")
}

test "the longest stamp request fits in 400 bytes, and has room for its reply" {
  (name, last) = ("x".repeat(32), 253_402_300_799_999_999)
  request = "{name} stamp {name}{" {last}".repeat(16)}"
  stamps = List.filled(16, Stamp.range(Range { earliest: last, latest: last }))
  expect request.size <= 400
  expect reply_to(request, :stamped(stamps)) == "{name} stamped{" {last}..{last}".repeat(16)}\n"
}

test "a list of 1,200 bytes needs a request of 400, and a longer one asks for 1,200" {
  names = List.filled(34, KeptName { name: "x".repeat(32), time: 0 })
  listed = "kept{" {"x".repeat(32)}=0".repeat(34)}\n"
  expect "1234 {listed}".size == 1200
  expect reply_to("1234 names".pad_end(400), :kept(names)) == "1234 {listed}"
  expect reply_to("1234 names".pad_end(each(10, 399)), :kept(names)) == "1234 pad 400\n"
  expect reply_to("12345 names".pad_end(each(11, 400)), :kept(names)) == "12345 pad 1200\n"
  expect reply_to("12345 names".pad_end(401), :kept(names)) == "12345 {listed}"
}

test "the shortest of the other requests need no padding" {
  expect reply_to("7 wait 0", :sleep(0)) == "7 sleep 0\n"
  expect reply_to("7 wait 0", :unsynchronized) == "7 unsynchronized\n"
  expect reply_to("7 wait", :invalid) == "7 invalid\n"
}
