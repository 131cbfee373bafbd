// Helpers that pick apart what a subscriber was sent.
import time

// Returns the lines of the last list in `text`, with no times.
pub fn last_list(text: Str) -> List<Text> {
  lines = text.lines()
  header_at = lines.find_last_where(line => line.starts_with("faults ")) else return []
  [copy lines[header_at]] + lines[header_at + 1..].map(line => copy line.cut_last(' ').0)
}

// Returns the whole lines of the replies in `text`, without any lists that came between them.
pub fn replies_in(text: Str) -> List<Text> {
  var replies = List<Text>(), list_lines_left = 0
  for line in text.lines().first_items(text.count("\n")) {
    if list_lines_left > 0 {
      list_lines_left -= 1
    } else if line.words().list() is ["faults", count, ..] {
      list_lines_left = count.to_int() else panic("a list begins with its size")
    } else {
      replies.push(line)
    }
  }

  replies
}

pub fn is_time(word: Str) -> Bool { word.size == 27 and time.parse(word) is not none }

// Puts a T in place of each time.
pub fn masked(lines: [Text]) -> List<Text> {
  lines.map(
    line => line.split(' ')
      .map(word => {
        value = word.cut('=').1 else word
        if is_time(value) { word.replace(value, "T") } else { copy word }
      })
      .join(" ")
  )
}
