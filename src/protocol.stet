// The subscribers' requests, and the daemon's replies. README.md describes them.
import streams { LineReader }
import ./history { EventNumber, History }
import ./latches { Latch, LatchId }
import ./times { time_text }

pub const max_line_size = 1024

// Takes the next whole line from `bytes`. One that's too long is returned as a placeholder, which
// isn't a request.
pub fn next_line(edit lines: LineReader, edit bytes: List<u8>) -> List<u8>? {
  has_line = lines.next_from_buffer(edit bytes, false) catch _ { return copy "(too long)".bytes }
  if has_line { copy lines.line() } else { none }
}

pub type Request =
  | list
  | ack(id: LatchId, operator: Text)
  | ack_all(last_id: Int, operator: Text)  // the highest id on the operator's list, or 0 for none
  | detail(LatchId)
  | history(from: EventNumber?)

fn parse_id(word: Str) -> LatchId? { LatchId.of(try word.parse_digits(10)) }

pub fn parse_request(line: [u8]) -> Request? {
  match (try line.utf8()).words().list() {
    ["list"] => :list
    ["ack", id, operator] => :ack(try parse_id(id), operator)
    ["ack", "all", last_id, operator] => :ack_all(try last_id.parse_digits(10), operator)
    ["detail", id] => :detail(try parse_id(id))
    ["history"] => :history(none)
    ["history", from] => :history(some(try parse_id(from)))
    else => none
  }
}

// All that a subscriber is sent if there's no room for it.
pub const refusal = "error too-many-subscribers\n"

pub type Reply =
  | acknowledged(LatchId)
  | acknowledged_all(count: Int)
  | detail(Box<Latch>)  // It's boxed since thousands of replies can be waiting for each subscriber.
  | gone(LatchId)
  | history(from: EventNumber?)
  | unknown_id(LatchId)
  | bad_request

// `is_saved` says whether every change so far is on disk, and `history` has the events that are.
pub fn Reply.text(self, is_saved: Bool, history: History) -> Text {
  // Only an acknowledgment that's on disk gets "ok".
  claim result.bytes.starts_with("ok")
    == (self is :acknowledged(_) | :acknowledged_all(_) and is_saved)

  match self {
    :acknowledged(id) => if is_saved { "ok {id}\n" } else { "unsaved {id}\n" }
    :acknowledged_all(count) => if is_saved { "ok all {count}\n" } else { "unsaved all {count}\n" }
    :detail(latch) => detail_line(latch.value)
    :gone(id) => "gone {id}\n"
    :history(from) => history.page_text(from)
    :unknown_id(id) => "error unknown-id {id}\n"
    :bad_request => "error bad-request\n"
  }
}

fn detail_line(latch: Latch) -> Text {
  last_set = time_text(latch.last_set_at())
  last_cleared = latch.cleared_at.map(time_text) else "-"
  "detail {latch.id} sets={latch.sets} last_set={last_set} last_cleared={last_cleared}\n"
}
