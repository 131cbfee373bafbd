// The rules for latching and unlatching. Other modules can't change a latch.
import bytes { Bytes }
import sorted { SortedMap }
import ./registers { Bit, Position, Reading, Source, word_size }

// Ids count up and are never used again, so they give the order of latching even if the clock is
// set back.
pub type LatchId = Int where it >= 1

// There's no state for a latch that's both cleared and acknowledged, since that one is removed.
pub type State =
  | active        // Its source is set, and nobody has acknowledged it.
  | acknowledged  // Its source is still set.
  | cleared       // Its source has cleared, and nobody has acknowledged it.

// The defaults also serve for a latch that was saved before these were kept.
pub data Latch {
  id: LatchId,
  latched_at: Moment,
  state: State,
  sets: Int = 1,                // its latching, and all its returns
  returned_at: Moment? = none,  // the last time
  cleared_at: Moment? = none,   // the last time
}

pub fn Latch.last_set_at(self) -> Moment { @returned_at else @latched_at }

pub spec fn Latch.is_waiting_up_to(self, last_id: Int) -> Bool {
  @id <= last_id and @state is not :acknowledged
}

pub type Latches {
  pub readonly by_source: Map<Source, Latch>,
  pub readonly next_id: LatchId,
  source_by_id: Map<LatchId, Source>,
  waiting: SortedMap<LatchId, Source>,  // the latches that nobody has acknowledged
}
  claim every _, latch in @by_source { latch.id < @next_id }
  claim every source, latch in @by_source {
    every other_source, other in @by_source { source == other_source or latch.id != other.id }
  }

  // The index has each latch, and nothing else.
  claim every source, latch in @by_source { @source_by_id.get(latch.id) == source }
  claim every id, source in @source_by_id { @by_source.get(source)?.id == id }

  // The other index has exactly the latches that nobody has acknowledged.
  claim @waiting.is_valid()
  claim every id: LatchId {
    @waiting.value_of(id) == waiting_source(@source_by_id, @by_source, id)
  }

spec fn waiting_source(
  source_by_id: Map<LatchId, Source>,
  by_source: Map<Source, Latch>,
  id: LatchId,
) -> Source? {
  source = source_by_id.get(id) else return none
  if by_source.get(source)?.state == :acknowledged { none } else { source }
}

pub fn Latches.new() -> Latches {
  Latches { by_source: Map(), next_id: 1, source_by_id: Map(), waiting: SortedMap.new() }
}

pub spec fn Latches.shows_as_set(self, source: Source) -> Bool {
  @by_source.get(source) is some(latch) and latch.state is not :cleared
}

// A panel can repeat a request without end, so this mustn't search the latches.
pub fn Latches.with_id(self, id: LatchId) -> Latch? {
  claim every _, latch in @by_source { (latch.id == id) == (result == latch) }
  claim result is none or any _, latch in @by_source { latch.id == id }

  @by_source[try @source_by_id.get(id)]
}

// The sources of the latches up to `last_id` that nobody has acknowledged. A panel can repeat a
// request without end, so this mustn't visit any others.
pub fn Latches.waiting_up_to(self, last_id: Int) -> List<Source> {
  claim every source in result {
    @by_source.get(source) is some(latch) and latch.is_waiting_up_to(last_id)
  }

  claim every source, latch in @by_source {
    if latch.is_waiting_up_to(last_id) { result.has(source) }
  }

  id = LatchId.of(last_id) else return []
  @waiting.iter().at_most(id).map((_, source) => source)
}

// What's saved of the latches. Their indexes are made again when they're read.
pub data SavedLatches { by_bit: Map<Bit, Latch>, next_id: LatchId, unreadable_line: Latch? = none }

spec fn SavedLatches.latch_of(self, source: Source) -> Latch? {
  match source {
    :bit(bit) => @by_bit.get(bit)
    :unreadable_line => @unreadable_line
  }
}

pub Latches is Bytes

pub Latches is StandIn {
  fn stand_in(self) -> SavedLatches {
    claim every source: Source { result.latch_of(source) == @by_source.get(source) }
    claim result.next_id == @next_id

    var by_bit = Map<Bit, Latch>()
    for source, latch in @by_source {
      invariant every bit: Bit {
        by_bit.get(bit) == if _rest.has(:bit(bit)) { none } else { @by_source.get(:bit(bit)) }
      }

      if source is :bit(bit) { by_bit[bit] = latch }
    }

    SavedLatches { by_bit, next_id: @next_id, unreadable_line: @by_source.get(:unreadable_line) }
  }

  fn from_stand_in(take saved: SavedLatches) -> Latches? {
    claim if result is some(restored) {
      restored.next_id == saved.next_id
        and every source: Source { restored.by_source.get(source) == saved.latch_of(source) }
    }

    var by_source = Map<Source, Latch>()
    for bit, latch in saved.by_bit {
      invariant not by_source.has(:unreadable_line)
      invariant every other: Bit {
        by_source.get(:bit(other)) == if _rest.has(other) { none } else { saved.by_bit.get(other) }
      }

      by_source[:bit(bit)] = latch
    }

    if saved.unreadable_line is some(latch) { by_source[:unreadable_line] = latch }

    var source_by_id = Map<LatchId, Source>(), waiting = SortedMap<LatchId, Source>.new()
    for source, latch in by_source {
      invariant every done, earlier in by_source {
        _rest.has(done) or (earlier.id < saved.next_id and source_by_id.get(earlier.id) == done)
      }

      invariant waiting.is_valid()
      invariant every id: LatchId {
        waiting.value_of(id) == waiting_source(source_by_id, by_source, id)
      }

      if latch.id >= saved.next_id or source_by_id.has(latch.id) { return none }
      source_by_id[latch.id] = source
      if latch.state is not :acknowledged { _ = waiting.put(latch.id, source) }
    }

    Latches { by_source, next_id: saved.next_id, source_by_id, waiting }
  }
}

pub type ChangeKind = latched | cleared | returned | acknowledged | unlatched

// `sets` is the latch's count once the change has been made.
pub data Change { kind: ChangeKind, source: Source, id: LatchId, sets: Int }

// What a report that a source is set or clear has to do to its latch.
spec fn follows_source(
  before: Latch?,
  after: Latch?,
  is_set: Bool,
  next_id: Int,
  now: Moment,
) -> Bool {
  match before {
    none => if is_set {
      after is some(new)
        and new.id >= next_id
        and new == Latch { id: new.id, latched_at: now, state: :active, sets: 1 }
    } else {
      after is none
    }
    some(latch) => match (latch.state, is_set) {
      (:active | :acknowledged, true) | (:cleared, false) => after == before
      (:acknowledged, false) => after is none
      (:active, false) => after == Latch { ..latch, state: :cleared, cleared_at: now }
      (:cleared, true) => after is some(back)
        and back.sets == latch.sets + 1
        and back == Latch { ..latch, state: :active, sets: back.sets, returned_at: now }
    }
  }
}

// How the effect on one source's latch has to be reported.
spec fn change_between(source: Source, before: Latch?, after: Latch?) -> Change? {
  match (before, after) {
    (none, none) => none
    (none, some(new)) => Change { kind: :latched, source, id: new.id, sets: new.sets }
    (some(gone), none) => Change { kind: :unlatched, source, id: gone.id, sets: gone.sets }
    (some(was), some(latch)) => if was == latch {
      none
    } else {
      Change {
        kind: if latch.state is :cleared { :cleared } else { :returned },
        source,
        id: was.id,
        sets: latch.sets,
      }
    }
  }
}

spec fn is_lower_bit(first: Source, second: Source) -> Bool {
  first is :bit(lower) and second is :bit(higher) and lower.position < higher.position
}

// Returns what changed. The new faults in one word latch from its lowest bit up.
pub fn Latches.observe(edit self, reading: Reading, now: Moment) -> List<Change> {
  claim every source: Source {
    if source is :bit(bit) and bit.register == reading.register {
      follows_source(
        (old @by_source).get(source),
        @by_source.get(source),
        reading.is_set(bit.position),
        old @next_id,
        now,
      )
    } else {
      @by_source.get(source) == (old @by_source).get(source)
    }
  }

  claim @next_id >= old @next_id

  // No set bit is missed, or shown as cleared.
  claim every position: Position {
    if reading.is_set(position) {
      @by_source.get(:bit(Bit { register: reading.register, position })) is some(latch)
        and latch.state is not :cleared
    }
  }

  // Nothing that the controller sends can remove a fault that nobody has acknowledged.
  claim every source, latch in old @by_source {
    if latch.state is not :acknowledged { @by_source.get(source)?.id == latch.id }
  }

  // The daemon saves and publishes the latches only when it's told of a change.
  claim if result.is_empty() { identical(self, old self) }

  // Each change is reported, as what it was, and nothing else is.
  claim every source: Source {
    if change_between(source, (old @by_source).get(source), @by_source.get(source))
        is some(change) {
      result.has(change)
    }
  }

  claim every change in result {
    change == change_between(
      change.source,
      (old @by_source).get(change.source),
      @by_source.get(change.source),
    )
  }

  // None is reported twice.
  claim every i in 1..result.size { is_lower_bit(result[i - 1].source, result[i].source) }

  var changes = List<Change>()
  for position in 0..word_size {
    invariant @next_id >= old @next_id
    invariant if changes.is_empty() { identical(self, old self) }
    invariant every source: Source {
      if source is :bit(bit) and bit.register == reading.register and bit.position < position {
        follows_source(
          (old @by_source).get(source),
          @by_source.get(source),
          reading.is_set(bit.position),
          old @next_id,
          now,
        )
      } else {
        @by_source.get(source) == (old @by_source).get(source)
      }
    }

    invariant every source: Source {
      if change_between(source, (old @by_source).get(source), @by_source.get(source))
          is some(change) {
        changes.has(change)
      }
    }

    invariant every change in changes {
      change.source is :bit(bit)
        and bit.position < position
        and change == change_between(
          change.source,
          (old @by_source).get(change.source),
          @by_source.get(change.source),
        )
    }

    source = Source.bit(Bit { register: reading.register, position })
    change = if reading.is_set(position) { @set(source, now) } else { @clear(source, now) }
    if change is some(made) { changes.push(made) }
  }

  changes
}

// Sets or clears the unreadable line's fault, as a word does a bit's. Returns what changed.
pub fn Latches.observe_unreadable(edit self, is_set: Bool, now: Moment) -> List<Change> {
  spec before = (old @by_source).get(:unreadable_line)
  claim follows_source(before, @by_source.get(:unreadable_line), is_set, old @next_id, now)
  claim every bit: Bit { @by_source.get(:bit(bit)) == (old @by_source).get(:bit(bit)) }
  claim @next_id >= old @next_id
  claim if result.is_empty() { identical(self, old self) }
  claim result.size <= 1
    and result.first() == change_between(:unreadable_line, before, @by_source.get(:unreadable_line))

  change = if is_set { @set(:unreadable_line, now) } else { @clear(:unreadable_line, now) }
  if change is some(made) { [made] } else { [] }
}

fn Latches.set(edit self, source: Source, now: Moment) -> Change? {
  if edit @by_source.get(source) is some(latch) {
    if latch.state is not :cleared { return none }
    latch = Latch { ..latch, state: :active, sets: latch.sets + 1, returned_at: now }
    return Change { kind: :returned, source, id: latch.id, sets: latch.sets }
  }

  id = @next_id
  @next_id += 1
  @by_source[source] = Latch { id, latched_at: now, state: :active }
  @source_by_id[id] = source
  _ = @waiting.put(id, source)
  Change { kind: :latched, source, id, sets: 1 }
}

fn Latches.clear(edit self, source: Source, now: Moment) -> Change? {
  latch = try @by_source.get(source)
  match latch.state {
    :cleared => none
    :active => {
      @by_source[source] = Latch { ..latch, state: :cleared, cleared_at: now }
      Change { kind: :cleared, source, id: latch.id, sets: latch.sets }
    }
    :acknowledged => {
      _ = @source_by_id.swap_remove(latch.id)
      _ = @by_source.swap_remove(source)
      Change { kind: :unlatched, source, id: latch.id, sets: latch.sets }
    }
  }
}

// Returns what changed, which is nothing if no latch with this id is waiting for an operator.
pub fn Latches.acknowledge(edit self, id: LatchId) -> List<Change> {
  claim every source: Source {
    if (old @by_source).get(source) is some(latch) and latch.id == id {
      if latch.state is :cleared {
        not @by_source.has(source)
      } else {
        @by_source.get(source) == Latch { ..latch, state: :acknowledged }
      }
    } else {
      @by_source.get(source) == (old @by_source).get(source)
    }
  }

  claim @next_id == old @next_id

  // No operator can remove a fault whose source is still set.
  claim every source, latch in old @by_source {
    if latch.state is not :cleared { @by_source.get(source)?.id == latch.id }
  }

  claim if result.is_empty() { identical(self, old self) }

  // It reports the acknowledgment, and any unlatching, exactly when they happen.
  claim every source, latch in old @by_source {
    if latch.id == id {
      match latch.state {
        :acknowledged => result.is_empty()
        :active => result == [Change { kind: :acknowledged, source, id, sets: latch.sets }]
        :cleared => result == [
          Change { kind: :acknowledged, source, id, sets: latch.sets },
          Change { kind: :unlatched, source, id, sets: latch.sets },
        ]
      }
    }
  }

  claim result.is_empty() or any _, latch in old @by_source { latch.id == id }

  // A panel can repeat a request without end, so this mustn't search the latches.
  source = @source_by_id.get(id) else return []
  latch = @by_source[source]
  match latch.state {
    :acknowledged => []
    :active => {
      _ = @waiting.remove(id)
      @by_source[source] = Latch { ..latch, state: :acknowledged }
      [Change { kind: :acknowledged, source, id, sets: latch.sets }]
    }
    :cleared => {
      _ = @waiting.remove(id)
      _ = @source_by_id.swap_remove(id)
      _ = @by_source.swap_remove(source)
      [
        Change { kind: :acknowledged, source, id, sets: latch.sets },
        Change { kind: :unlatched, source, id, sets: latch.sets },
      ]
    }
  }
}
