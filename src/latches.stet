// The rules for latching and unlatching. Other modules can't change a latch.
import bytes { Bytes }
import ./registers { Bit, Position, Reading, word_size }

// Ids count up and are never used again, so they give the order of latching even if the clock is
// set back.
pub type LatchId = Int where it >= 1

// There's no state for a latch that's both cleared and acknowledged, since that one is removed.
pub type State =
  | active        // The bit is set, and nobody has acknowledged it.
  | acknowledged  // The bit is still set.
  | cleared       // The bit has cleared, and nobody has acknowledged it.

pub data Latch { id: LatchId, latched_at: Moment, state: State }

pub type Latches {
  pub readonly by_bit: Map<Bit, Latch>,
  pub readonly next_id: LatchId,
  bit_by_id: Map<LatchId, Bit>,
}
  claim every _, latch in @by_bit { latch.id < @next_id }
  claim every bit, latch in @by_bit {
    every other_bit, other in @by_bit { bit == other_bit or latch.id != other.id }
  }

  // The index has each latch, and nothing else.
  claim every bit, latch in @by_bit { @bit_by_id.get(latch.id) == bit }
  claim every id, bit in @bit_by_id { @by_bit.get(bit)?.id == id }

pub fn Latches.new() -> Latches { Latches { by_bit: Map(), next_id: 1, bit_by_id: Map() } }

// What's saved of the latches. Their index is made again when they're read.
pub data SavedLatches { by_bit: Map<Bit, Latch>, next_id: LatchId }

pub Latches is Bytes

pub Latches is StandIn {
  fn stand_in(self) -> SavedLatches {
    claim result.by_bit == @by_bit and result.next_id == @next_id

    SavedLatches { by_bit: @by_bit, next_id: @next_id }
  }

  fn from_stand_in(take saved: SavedLatches) -> Latches? {
    claim if result is some(restored) {
      restored.by_bit == saved.by_bit and restored.next_id == saved.next_id
    }

    var bit_by_id = Map<LatchId, Bit>()
    for bit, latch in saved.by_bit {
      if latch.id >= saved.next_id or bit_by_id.has(latch.id) { return none }
      bit_by_id[latch.id] = bit
    }

    Latches { by_bit: saved.by_bit, next_id: saved.next_id, bit_by_id }
  }
}

pub type ChangeKind = latched | cleared | set_again | acknowledged | unlatched
pub data Change { kind: ChangeKind, bit: Bit, id: LatchId }

// What a report that a bit is set or clear has to do to that bit's latch.
spec fn follows_bit(
  before: Latch?,
  after: Latch?,
  is_set: Bool,
  next_id: Int,
  now: Moment,
) -> Bool {
  match before {
    none => if is_set {
      after is some(new) and new.state is :active and new.id >= next_id and new.latched_at == now
    } else {
      after is none
    }
    some(latch) => if latch.state is :acknowledged {
      if is_set { after == before } else { after is none }
    } else {
      after == Latch { ..latch, state: if is_set { :active } else { :cleared } }
    }
  }
}

// How a word's effect on one bit's latch has to be reported.
spec fn change_between(bit: Bit, before: Latch?, after: Latch?) -> Change? {
  match (before, after) {
    (none, none) => none
    (none, some(new)) => Change { kind: :latched, bit, id: new.id }
    (some(gone), none) => Change { kind: :unlatched, bit, id: gone.id }
    (some(was), some(latch)) => if was == latch {
      none
    } else {
      Change { kind: if latch.state is :cleared { :cleared } else { :set_again }, bit, id: was.id }
    }
  }
}

// Returns what changed. The new faults in one word latch from its lowest bit up.
pub fn Latches.observe(edit self, reading: Reading, now: Moment) -> List<Change> {
  claim every bit: Bit {
    if bit.register == reading.register {
      follows_bit(
        (old @by_bit).get(bit),
        @by_bit.get(bit),
        reading.is_set(bit.position),
        old @next_id,
        now,
      )
    } else {
      @by_bit.get(bit) == (old @by_bit).get(bit)
    }
  }

  claim @next_id >= old @next_id

  // No set bit is missed, or shown as cleared.
  claim every position: Position {
    if reading.is_set(position) {
      @by_bit.get(Bit { register: reading.register, position }) is some(latch)
        and latch.state is not :cleared
    }
  }

  // Nothing that the controller sends can remove a fault that nobody has acknowledged.
  claim every bit, latch in old @by_bit {
    if latch.state is not :acknowledged { @by_bit.get(bit)?.id == latch.id }
  }

  // The daemon saves and publishes the latches only when it's told of a change.
  claim if result.is_empty() { identical(self, old self) }

  // Each change is reported, as what it was, and nothing else is.
  claim every bit: Bit {
    if change_between(bit, (old @by_bit).get(bit), @by_bit.get(bit)) is some(change) {
      result.has(change)
    }
  }

  claim every change in result {
    change == change_between(change.bit, (old @by_bit).get(change.bit), @by_bit.get(change.bit))
  }

  // None is reported twice.
  claim every i in 1..result.size { result[i - 1].bit.position < result[i].bit.position }

  var changes = List<Change>()
  for position in 0..word_size {
    invariant @next_id >= old @next_id
    invariant if changes.is_empty() { identical(self, old self) }
    invariant every bit: Bit {
      if bit.register == reading.register and bit.position < position {
        follows_bit(
          (old @by_bit).get(bit),
          @by_bit.get(bit),
          reading.is_set(bit.position),
          old @next_id,
          now,
        )
      } else {
        @by_bit.get(bit) == (old @by_bit).get(bit)
      }
    }

    invariant every bit: Bit {
      if change_between(bit, (old @by_bit).get(bit), @by_bit.get(bit)) is some(change) {
        changes.has(change)
      }
    }

    invariant every change in changes {
      change.bit.position < position
        and change
          == change_between(change.bit, (old @by_bit).get(change.bit), @by_bit.get(change.bit))
    }

    invariant every i in 1..changes.size { changes[i - 1].bit.position < changes[i].bit.position }

    bit = Bit { register: reading.register, position }
    change = if reading.is_set(position) { @set_bit(bit, now) } else { @clear_bit(bit) }
    if change is some(made) { changes.push(made) }
  }

  changes
}

fn Latches.set_bit(edit self, bit: Bit, now: Moment) -> Change? {
  if @by_bit.get(bit) is some(latch) {
    if latch.state is not :cleared { return none }
    @by_bit[bit] = Latch { ..latch, state: :active }
    return Change { kind: :set_again, bit, id: latch.id }
  }

  id = @next_id
  @next_id += 1
  @by_bit[bit] = Latch { id, latched_at: now, state: :active }
  @bit_by_id[id] = bit
  Change { kind: :latched, bit, id }
}

fn Latches.clear_bit(edit self, bit: Bit) -> Change? {
  latch = try @by_bit.get(bit)
  match latch.state {
    :cleared => none
    :active => {
      @by_bit[bit] = Latch { ..latch, state: :cleared }
      Change { kind: :cleared, bit, id: latch.id }
    }
    :acknowledged => {
      _ = @bit_by_id.swap_remove(latch.id)
      _ = @by_bit.swap_remove(bit)
      Change { kind: :unlatched, bit, id: latch.id }
    }
  }
}

// Returns what changed, which is nothing if no latch with this id is waiting for an operator.
pub fn Latches.acknowledge(edit self, id: LatchId) -> List<Change> {
  claim every bit: Bit {
    if (old @by_bit).get(bit) is some(latch) and latch.id == id {
      if latch.state is :cleared {
        not @by_bit.has(bit)
      } else {
        @by_bit.get(bit) == Latch { ..latch, state: :acknowledged }
      }
    } else {
      @by_bit.get(bit) == (old @by_bit).get(bit)
    }
  }

  claim @next_id == old @next_id

  // No operator can remove a fault whose bit is still set.
  claim every bit, latch in old @by_bit {
    if latch.state is not :cleared { @by_bit.get(bit)?.id == latch.id }
  }

  claim if result.is_empty() { identical(self, old self) }

  // It reports the acknowledgment, and any unlatching, exactly when they happen.
  claim every bit, latch in old @by_bit {
    if latch.id == id {
      match latch.state {
        :acknowledged => result.is_empty()
        :active => result == [Change { kind: :acknowledged, bit, id }]
        :cleared =>
          result == [Change { kind: :acknowledged, bit, id }, Change { kind: :unlatched, bit, id }]
      }
    }
  }

  claim result.is_empty() or any _, latch in old @by_bit { latch.id == id }

  // A panel can repeat a request without end, so this mustn't search the latches.
  bit = @bit_by_id.get(id) else return []
  latch = @by_bit[bit]
  match latch.state {
    :acknowledged => []
    :active => {
      @by_bit[bit] = Latch { ..latch, state: :acknowledged }
      [Change { kind: :acknowledged, bit, id }]
    }
    :cleared => {
      _ = @bit_by_id.swap_remove(id)
      _ = @by_bit.swap_remove(bit)
      [Change { kind: :acknowledged, bit, id }, Change { kind: :unlatched, bit, id }]
    }
  }
}
