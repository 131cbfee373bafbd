import ./latches { ChangeKind }

fn events_of(kind: ChangeKind, sets: Int, operator: Str? = none) -> List<FaultEvent> {
  of_change(Change { kind, source: :unreadable_line, id: 1, sets }, operator)
}

test "a latch's 50th return is chatter, and nothing is said of its bit after that" {
  expect events_of(:returned, 50) == [:returned] and events_of(:cleared, 50) == [:cleared]
  expect events_of(:returned, 51) == [:chattering] and events_of(:cleared, 51) == []
  expect events_of(:returned, 52) == []
}

test "a fault that the controller unlatches has cleared, unless it chatters" {
  expect events_of(:unlatched, 50) == [:cleared, :unlatched(50)]
  expect events_of(:unlatched, 51) == [:unlatched(51)]
  expect events_of(:unlatched, 50, "ann") == [:unlatched(50)]
}

expect without_controls("a\u{0}\u{1b}\u{7f}\u{85}\u{9f}\u{a0}é~") == "a?????\u{a0}é~"

test "no control character reaches the history" (operator: Text) {
  shown = without_controls(operator)
  expect not shown.has_controls() and shown.char_count() == operator.char_count()
  if not operator.has_controls() { expect shown == operator }
}
