test "a record that would skip or repeat a number is refused" {
  var events = History()
  events.add(Moment.epoch(), "started")
  var contents = Contents(Record { events, latches: [] })
  next_number = each(1, 2, 3)
  expect contents.replay(bytes.encode(Record { events: History(next_number), latches: [] }))
    == (next_number == 2)
}
