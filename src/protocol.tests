expect parse("PUB orders.eu two  words ") == :publish("orders.eu", copy "two  words ".bytes)
expect parse("PUB orders ") == :publish("orders", [])

test "a line that isn't a request is refused" {
  line = each("", "PUB", "PUB orders", "PUB  x", "PUB a/b x", "PUB é x", "pub t x", "PUB t a\rb")
  expect parse(line) fails :bad_request
}

test "a name has up to 128 bytes, and a message up to 64 KiB" {
  longest = "PUB {"n".repeat(128)} {"m".repeat(65_536)}"
  expect parse(longest) is :publish(_, _) and longest.size <= max_line_size
  expect parse("{longest}m") fails :too_long
  expect parse("PUB {"n".repeat(129)} m") fails :bad_request
}

expect parse("SUB orders ann") == :attach(SubscriberId { topic: "orders", name: "ann" })
expect parse("ACK 12") == :acknowledge(12)

test "a subscriber's request with a missing or bad word is refused" {
  line = each("SUB t", "SUB t a b", "SUB t a/b", "ACK", "ACK -1", "ACK 9223372036854775808")
  expect parse(line) fails :bad_request
}

test "only a message may have bytes that aren't UTF-8" {
  expect parse(concat(["PUB t ", [0xff]])) == :publish("t", [0xff])
  expect parse(concat(["PUB ", [0xff], " x"])) fails :bad_request
  expect parse(concat(["SUB t ", [0xff]])) fails :bad_request
}

expect parse("AS shop") == :register("shop")
expect parse("FORGET shop") == :forget("shop")
expect parse("PUBLISHERS") == :publishers
expect parse("SEND 12 orders two  words ") == :send(12, "orders", copy "two  words ".bytes)
expect parse("SEND 0 orders ") == :send(0, "orders", [])
expect parse(concat(["SEND 1 t ", [0xff]])) == :send(1, "t", [0xff])

test "a SEND without a serial, a topic and a message is refused" {
  rest = each("", "1", "1 t", "t m", "x t m", "-1 t m", "+1 t m", " 1 t m", "1 a/b m", "1 t a\rb")
  expect parse("SEND {rest}") fails :bad_request
  expect parse("SEND 9223372036854775808 t m") fails :bad_request
}

test "the longest SEND fits in a line" {
  longest = "SEND 9223372036854775807 {"n".repeat(128)} {"m".repeat(65_536)}"
  expect parse(longest) is :send(_, _, _) and "{longest}\r".size <= max_line_size
  expect parse("{longest}m") fails :too_long
}

test "a publisher's request with a missing or bad word is refused" {
  line =
    each("AS", "AS a/b", "AS a b", "AS {"n".repeat(129)}", "FORGET", "FORGET a/b", "PUBLISHERS a")
  expect parse(line) fails :bad_request
}
