const lowest_bit = Source.bit(Bit { register: 0, position: 0 })

fn Latches.report(edit self, word: u64) -> List<ChangeKind> {
  @observe(Reading { register: 0, word }, Moment.epoch()).map(change => change.kind)
}

fn Latches.ack(edit self, id: LatchId) -> List<ChangeKind> {
  @acknowledge(id).map(change => change.kind)
}

test "a fault that clears stays until it's acknowledged" {
  var latches = Latches()
  expect latches.report(1) == [:latched]
  expect latches.report(0) == [:cleared]
  expect latches.report(0) == []
  expect latches.ack(1) == [:acknowledged, :unlatched]
  expect latches.by_source.is_empty()
}

test "a fault that's acknowledged stays until it clears" {
  var latches = Latches()
  expect latches.report(1) == [:latched]
  expect latches.ack(1) == [:acknowledged]
  expect latches.ack(1) == []
  expect latches.report(1) == []
  expect latches.report(0) == [:unlatched]
  expect latches.by_source.is_empty()
}

test "a bit that sets again has to clear again" {
  var latches = Latches()
  for word in [u64(1), 0] { _ = latches.report(word) }
  expect latches.report(1) == [:returned]
  expect latches.ack(1) == [:acknowledged]
  expect latches.by_source[lowest_bit].id == 1
}

test "an acknowledgment that's early or late doesn't count for another latch" {
  var latches = Latches()
  expect latches.ack(1) == []
  for word in [u64(1), 0] { _ = latches.report(word) }
  expect latches.ack(1) == [:acknowledged, :unlatched]

  for word in [u64(1), 0] { _ = latches.report(word) }
  expect latches.ack(1) == []
  expect latches.by_source[lowest_bit]
    == Latch { id: 2, latched_at: Moment.epoch(), state: :cleared, cleared_at: Moment.epoch() }
}

test "a full word latches every bit, from the lowest up" {
  var latches = Latches()
  expect latches.report(u64.max_value()).size == 64
  for source, latch in latches.by_source {
    expect source is :bit(bit) and latch.id == bit.position + 1
  }
}

test "a latch counts its sets, and keeps the last times that its bit changed" {
  var latches = Latches()
  for seconds, word in [u64(1), 1, 0, 0, 1, 0, 1, 1] {
    _ = latches.observe(Reading { register: 0, word }, Moment.from_seconds(seconds))
  }

  latch = latches.with_id(1) else panic("it's latched")
  expect latch.sets == 3 and latch.latched_at == Moment.from_seconds(0)
  expect latch.last_set_at() == Moment.from_seconds(6)
  expect latch.cleared_at == Moment.from_seconds(5)
}
