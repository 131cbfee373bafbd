expect parse_request("ack 7 ann") == :ack(7, "ann")

test "an acknowledgment needs an id and an operator" {
  expect parse_request(each("ack", "ack 7", "ack 0 ann", "ack -1 ann", "ack x ann", "ack 7 a b"))
    is none
}

expect parse_request("ack all 7 ann") == :ack_all(7, "ann")
expect parse_request("ack all 0 ann") == :ack_all(0, "ann")

test "an acknowledgment of the whole list needs an id and an operator too" {
  rest = each("", "7", "ann", "ann 7", "-1 ann", "+1 ann", "- ann", "7 a b", "{"9".repeat(19)} ann")
  expect parse_request("ack all {rest}") is none
}

expect parse_request("detail 7") == :detail(7)

test "a request for detail needs just an id" {
  expect parse_request(each("detail", "detail 0", "detail -1", "detail x", "detail 7 a")) is none
}

expect parse_request("history") == :history(none)
expect parse_request("history 7") == :history(some(7))

test "the history can only be asked for from a number that would do as an id" {
  from = each("0", "-1", "+1", "x", "1.5", "1 2", "9223372036854775808")
  expect parse_request("history {from}") is none
}
