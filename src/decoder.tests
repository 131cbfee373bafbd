test "any word reads back" (register: Register, word: u64) {
  expect parse_reading("{register} 0x{word.hex(1)}") == Reading { register, word }
}

expect parse_reading("255 0xFFFFffffFFFFffff") == Reading { register: 255, word: u64.max_value() }

test "a line that isn't exactly a register and a word is refused" {
  line =
    each("", "1", "1 10", "1 0x", "1 0x-1", "1 0x1 2", "-1 0x1", "256 0x1", "1 0x10000000000000000")
  expect parse_reading(line) is none
}

fn decode(bytes: [u8]) -> List<Line> {
  var decoder = Decoder()
  decoder.feed(bytes)
}

const fan_slow = Line.word(Reading { register: 0, word: 1 })

expect decode("0 0x1\r\njunk\r\n\n0 0x") == [fan_slow, :unreadable("junk"), :blank]

test "a line of only spaces is blank, however long it is" {
  expect decode(" ".repeat(each(0, 2, 1023, 1024, 5000)) + each("\n", "\r\n")) == [:blank]
}

test "a line with anything else in it isn't blank, however late that comes" {
  line = " ".repeat(each(0, 1023, 5000)) + each("?\n", "\t\n", "\r \n", "\r\r\n", "\u{0}\n")
  expect decode(line) is [:unreadable(_)]
}

test "a word's line may be 1,024 bytes with its ending, and a longer one's start is kept" {
  ending = each("\n", "\r\n")
  expect decode("0 0x1".pad_end(1024 - ending.size) + ending) == [fan_slow]
  expect decode("0 0x1".pad_end(each(1025, 5000) - ending.size) + ending) is [:unreadable(start)]
    and start.trim() == "0 0x1"
    and start.size <= 1024
}

table Piece | text: Str {
  word      | "0 0x1"
  noise     | "?"
  space     | " "
  carriage  | "\r"
  line_feed | "\n"
}

test "each line feed ends one line, wherever the reads fall" (pieces: List<Piece?>, read_size: u8) {
  stream = pieces
    .map(piece => if piece is some(short) { copy short.text } else { " ".repeat(510) })
    .join("")
  var decoder = Decoder(), lines = List<Line>()
  for chunk in stream.bytes.chunks(Int(read_size) + 1) { lines.append(decoder.feed(chunk)) }

  expect lines.size == stream.count("\n") and lines == decode(stream)
}
