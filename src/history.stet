// Numbered events, of which only the newest are kept, and the pages that they're read in.
import bytes { Bytes }
import ./times { time_text }

pub const max_events = 100_000
pub const page_size = 1000

pub type EventNumber = Int where it >= 1

// Events with consecutive numbers. Each is kept as its text, so that nothing can change it later,
// and copies of a history share those texts.
pub type History {
  pub readonly events: Deque<Frozen<Text>>,  // without their numbers
  pub readonly next_number: EventNumber,
}
  claim @events.size <= max_events and @events.size < @next_number

pub History is Bytes

pub fn History.new(next_number: EventNumber = 1) -> History {
  History { events: Deque(), next_number }
}

pub fn History.first_number(self) -> EventNumber { @next_number - @events.size }

pub spec fn History.event(self, number: Int) -> Frozen<Text>? {
  if @first_number() <= number < @next_number { @events[number - @first_number()] } else { none }
}

// It has every event of `earlier`, under the same number, unless that's too old to keep. The limit
// is written out, so that lowering the constant doesn't lower it.
pub spec fn History.keeps(self, earlier: History) -> Bool {
  @next_number >= earlier.next_number
    and @first_number() == max(earlier.first_number(), @next_number - 100_000)
    and every number in @first_number()..earlier.next_number {
      @event(number) == earlier.event(number)
    }
}

pub fn History.add(edit self, time: Moment, what: Str) {
  claim @keeps(old self) and @next_number == old @next_number + 1
  claim @event(old @next_number)?.value == "{time_text(time)} {what}"

  @push(Frozen.of("{time_text(time)} {what}"))
}

fn History.push(edit self, take event: Frozen<Text>) {
  if @events.size == max_events { @events.pop_front() }
  @events.push_back(event)
  @next_number += 1
}

// No number is repeated, and any that are missing in between are too old to keep.
pub fn History.follows(self, earlier: History) -> Bool {
  @first_number() == earlier.next_number
    or (@first_number() > earlier.next_number and @events.size == max_events)
}

pub fn History.append(edit self, later: History) {
  require later.follows(self)
  claim @keeps(old self) and @next_number == later.next_number
  claim every number in later.first_number()..later.next_number {
    @event(number) == later.event(number)
  }

  if later.first_number() > @next_number { self = History(later.first_number()) }
  spec start = self
  for at, event in later.events {
    invariant @next_number == later.first_number() + at and @keeps(start)
    invariant every number in later.first_number()..@next_number {
      @event(number) == later.event(number)
    }

    @push(event)
  }
}

// Returns histories of up to `size` events, which make this one when they're appended in order.
pub fn History.split(self, size: Int) -> List<History> {
  var pieces = List<History>()
  for at, event in @events {
    if at % size == 0 { pieces.push(History(@first_number() + at)) }
    pieces[pieces.size - 1].push(event)
  }

  pieces
}

// The numbers of a page's first event, and of the one after its last.
fn History.page_range(self, from: EventNumber?) -> (EventNumber, EventNumber) {
  // It has exactly the events that are kept among the 1,000 that were asked for.
  claim @first_number() <= result.0 <= result.1 <= @next_number
  claim every number in @first_number()..@next_number {
    (result.0 <= number < result.1) == match from {
      some(asked) => asked <= number < max(asked, @first_number()) + 1000
      none => number >= @next_number - 1000
    }
  }

  start = (from else @next_number - page_size).clamp(@first_number(), @next_number)
  (start, min(start + page_size, @next_number))
}

// The reply to `history`. With no `from`, it has the newest events.
pub fn History.page_text(self, from: EventNumber?) -> Text {
  (start, end) = @page_range(from)
  (oldest, newest) = if @events.is_empty() { (0, 0) } else { (@first_number(), @next_number - 1) }
  var lines = "events {end - start} oldest={oldest} newest={newest}\n"
  for number in start..end {
    lines.add("{number} {@events[number - @first_number()].value}\n")
  }

  lines
}
