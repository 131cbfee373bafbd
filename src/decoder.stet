// Splits the controller's stream into lines, and says what each is. std's LineReader keeps nothing
// of a line that's too long, so it couldn't tell whether that one was blank, or how it began.
import ./registers { Reading, Register }

const max_line_size = 1024

pub type Line =
  | word(Reading)
  | blank                    // It's empty, or has only spaces.
  | unreadable(start: Text)  // It's anything else. Only a line that's too long is shortened.

// The line that has yet to end.
pub type Decoder {
  start: List<u8> = [],  // up to max_line_size bytes
  non_space_count: Int = 0,
  ends_with_return: Bool = false,
}

pub fn Decoder.new() -> Decoder { Decoder {} }

// Returns the lines that `bytes` completes.
pub fn Decoder.feed(edit self, bytes: [u8]) -> List<Line> {
  var lines = List<Line>(), is_first = true
  for piece in bytes.split('\n') {
    if not is_first { lines.push(@end_line()) }
    is_first = false
    @add(piece)
  }

  lines
}

fn Decoder.add(edit self, piece: [u8]) {
  @start.extend(piece.first_items(max_line_size - @start.size))
  @non_space_count += piece.count(byte => byte != ' ')
  if piece.last() is some(last) { @ends_with_return = last == '\r' }
}

fn Decoder.end_line(edit self) -> Line {
  line = @line()
  @start.clear()
  @non_space_count = 0
  @ends_with_return = false
  line
}

fn Decoder.line(self) -> Line {
  // A carriage return just before the line feed is part of the ending.
  if @non_space_count == (if @ends_with_return { 1 } else { 0 }) { return :blank }

  text = @start.strip_suffix("\r") else @start
  has_room_for_line_feed = @start.size < max_line_size
  if has_room_for_line_feed and parse_reading(text) is some(reading) { return :word(reading) }

  :unreadable(text.utf8_lossy())
}

// Reads a line such as "3 0x8001".
fn parse_reading(line: [u8]) -> Reading? {
  [register, word] = (try line.utf8()).words().list() else return none
  Reading {
    register: try Register.of(try register.parse_digits(10)),
    word: try (try word.strip_prefix("0x")).parse_digits_u64(16),
  }
}
