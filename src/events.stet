// What the history says of each change to a latch.
import ./latches { Change, LatchId }
import ./register_map { Fault }

// A latch chatters from this return on. That follows from its count, so it outlasts a restart.
const chattering_return = 50

pub type FaultEvent =
  | latched
  | cleared
  | returned
  | chattering
  | acknowledged(operator: Text)
  | unlatched(sets: Int)

// `operator` made the change, or else the controller did.
pub fn of_change(change: Change, operator: Str?) -> List<FaultEvent> {
  // Chatter never hides a latching, an acknowledgment or an unlatching.
  claim result.has(:latched) == (change.kind is :latched)
  claim result.has(:unlatched(change.sets)) == (change.kind is :unlatched)
  claim if change.kind is :acknowledged {
    operator is some(name) and result == [:acknowledged(name)]
  }

  // Each clearing and return is told until the 50th return, and none is from then on.
  claim result.has(:chattering) == (change.kind is :returned and change.sets == 51)
  claim result.has(:returned) == (change.kind is :returned and change.sets <= 50)
  claim result.has(:cleared)
    == (change.sets <= 50
      and (change.kind is :cleared or (change.kind is :unlatched and operator is none)))

  returns = change.sets - 1
  is_chattering = returns >= chattering_return
  match change.kind {
    :latched => [:latched]
    :cleared => if is_chattering { [] } else { [:cleared] }
    :returned if returns == chattering_return => [:chattering]
    :returned => if is_chattering { [] } else { [:returned] }
    :acknowledged => [:acknowledged(operator else panic("only an operator acknowledges"))]

    // The controller unlatches a fault by clearing it.
    :unlatched if operator is none and not is_chattering => [:cleared, :unlatched(change.sets)]
    :unlatched => [:unlatched(change.sets)]
  }
}

pub fn FaultEvent.describe(self, id: LatchId, fault: Fault) -> Text {
  subject = "{id} {fault.severity().name} {fault.name()}"
  match self {
    :latched => "latched {subject}"
    :cleared => "cleared {subject}"
    :returned => "returned {subject}"
    :chattering => "chattering {subject}"
    :acknowledged(operator) => "acknowledged {subject} by={without_controls(operator)}"
    :unlatched(sets) => "unlatched {subject} sets={sets}"
  }
}

fn is_control(char: Char) -> Bool { Int(char) is 0..=0x1f | 0x7f..=0x9f }

fn without_controls(text: Str) -> Text {
  var shown = ""
  for char in text.chars {
    shown.push_char(if is_control(char) { '?' } else { char })
  }

  shown
}
