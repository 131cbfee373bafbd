// Each event's text has its number.
fn events_from(first: EventNumber, count: Int) -> History {
  var history = History(first)
  for number in first..first + count { history.add(Moment.epoch(), "e{number}") }
  history
}

fn expected_page(header: Str, start: Int, count: Int) -> Text {
  "{header}\n"
    + List.filled_by(count, i => "{start + i} 1970-01-01T00:00:00.000000Z e{start + i}\n").join("")
}

test "an empty history has no oldest or newest" {
  from: EventNumber? = each(none, some(1), some(9))
  expect History(each(1, 5)).page_text(from) == "events 0 oldest=0 newest=0\n"
}

test "a page has up to 1,000 events, from the nearest number that can be had" {
  (from, start, count): (EventNumber?, Int, Int) = each(
    (some(1), 11, 1000),
    (some(12), 12, 1000),
    (some(512), 512, 999),
    (some(1510), 1510, 1),
    (some(1511), 0, 0),
    (some(Int.max_value()), 0, 0),
    (none, 511, 1000),
  )
  expect events_from(11, 1500).page_text(from)
    == expected_page("events {count} oldest=11 newest=1510", start, count)
}

test "the numbers give the order, though the clock is set back" {
  var history = History()
  history.add(Moment.from_seconds(2), "started")
  history.add(Moment.from_seconds(1), "stopped")
  expect history.page_text(none) == """
    events 2 oldest=1 newest=2
    1 1970-01-01T00:00:02.000000Z started
    2 1970-01-01T00:00:01.000000Z stopped

    """
}

test "only the newest 100,000 events are kept, however they're added" {
  (before, added) = each((100_000, 0), (100_001, 0), (99_999, 3), (3, 100_000), (3, 100_007))
  var history = events_from(1, before)
  history.append(events_from(before + 1, added))
  oldest = before + added - 99_999
  expect history.page_text(1)
    == expected_page("events 1000 oldest={oldest} newest={before + added}", oldest, 1000)
}

test "events don't follow if they repeat a number or skip one" {
  expect events_from(4, each(0, 2)).follows(events_from(1, 3))
  expect not events_from(each(3, 5), 2).follows(events_from(1, 3))
}

test "a history's pieces make it up again" {
  whole = events_from(7, each(0, 1, 3, 4, 6))
  var joined = History(7)
  for piece in whole.split(3) {
    expect 1 <= piece.events.size <= 3
    joined.append(piece)
  }

  expect joined == whole
}
