fn question(datagram: Str) -> Question? { parse_request(datagram)?.question }

test "a request may have spaces and a line ending around its words" {
  expect parse_request(" a-1  order 1 2 3 253402300799999999  \r\n") == Request {
    id: "a-1",
    question: :order(
      Range { earliest: 1, latest: 2 },
      Range { earliest: 3, latest: 253_402_300_799_999_999 },
    ),
  }
}

test "a command with the wrong arguments is invalid" {
  arguments = each(
    "",
    "1 2 3",
    "1 2 3 4 5",
    "2 1 3 4",
    "1 2 4 3",
    "-1 2 3 4",
    "1 2 3 4.5",
    "1 2 3 253402300800000000",
    "1 2 3 99999999999999999999999",
  )
  expect question("7 order {arguments}") == :invalid
}

test "passed and wait take exactly one instant" {
  expect question("7 passed 5") == :passed(5)
  expect question("7 wait 0") == :wait(0)
  arguments = each("", "1 2", "-1", "+1", "soon", "1800000000000000000")
  expect question("7 {each("passed", "wait")} {arguments}") == :invalid
}

test "anything else isn't a request" {
  expect question(each("", "7", "order 1 2 3 4", "7 ORDER 1 2 3 4", "é order 1 2 3 4")) is none
  expect parse_request([0xff, ' ', 'o', 'r', 'd', 'e', 'r']) is none
}

test "an ID has at most 32 characters" {
  expect question("{"x".repeat(32)} order 1 2 3 4") is not none
  expect question("{"x".repeat(33)} order 1 2 3 4") is none
}

test "a reply is never taken for a request" (answer: Answer) {
  expect parse_request(format_reply("7", answer)) is none
}
