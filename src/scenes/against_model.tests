// The whole daemon against the model, on generated moves.
import server/scenarios { checkpoint, set_disk_fault, wait }
import ../main {
  Setup, Stop, ack, ack_all, ask, current_list, start_again, start_controller, stop, stream,
  whole_history, with_daemon,
}
import ../model { Model, SmallId, SmallRegister, SmallWord }
import ../transcripts { masked }

// Many moves may pass with no word from the controller.
const modeled = Setup { map: model.map_json, silence: 1h }

type Flaps = Int where 48 <= it <= 52

type Move =
  | word(SmallRegister, SmallWord)
  | chatter(SmallRegister, Flaps)
  | bad_line
  | ack(SmallId)
  | ack_all(SmallId)
  | detail(SmallId)
  | fill_disk
  | free_disk
  | restart(Stop)

type Moves = List<Move> where it.size <= 24

// The model's faults, and those that a restart would bring back.
type Rig {
  current: Model = Model {},
  saved: Model = Model {},
  is_disk_full: Bool = false,
  is_saved: Bool = true,
  has_sent_word: Bool = false,
  shown: List<Text> = [],  // the events, with their numbers and times
}

fn Rig.send_words(edit self, register: Int, words: [SmallWord]) {
  stream(words.map(word => "{register} 0x{word}\n").join(""))
  if not @has_sent_word { @current.events.push("controller up") }
  @has_sent_word = true
  for word in words { @current.observe(register, word) }
}

// Makes the move in both the daemon and the model, and compares their lists and histories.
fn Rig.make(edit self, move: Move) {
  before = @current
  match move {
    :word(register, word) => @send_words(register, [word])
    :chatter(register, flaps) =>
      @send_words(register, List.filled_by(2 * flaps, i => if i % 2 == 0 { 1 } else { 0 }))
    :detail(id) => expect masked(ask("detail {id}\n")) == [@current.detail(id, @saved.latch_count)]
    :bad_line => {
      stream("junk\n")
      @current.set(:bad_line, true)
    }
    :ack(id) => if id <= @saved.latch_count {
      @current.acknowledge(id)
      is_kept = @is_saved and (@current == before or not @is_disk_full)
      expect ack(id) == if is_kept { "ok {id}" } else { "unsaved {id}" }
    } else {
      expect ack(id) == "error unknown-id {id}"
    }
    :ack_all(id) => {
      last_id = min(id, @saved.latch_count)  // The list that was read may be an old one.
      count = @current.acknowledge_all(last_id)
      is_kept = @is_saved and (count == 0 or not @is_disk_full)
      expect ack_all(last_id) == if is_kept { "ok all {count}" } else { "unsaved all {count}" }
    }
    :fill_disk => {
      set_disk_fault(:full, optional: true)
      @is_disk_full = true
    }
    :free_disk => {
      set_disk_fault(:ok)
      wait(2s)
      @is_disk_full = false
    }
    :restart(how) => {
      since = checkpoint()
      stop(how)
      if how is :sigterm {
        expect since.exit_codes() == [if @is_disk_full { 1 } else { 0 }]
      }

      set_disk_fault(:ok)
      start_again(modeled)
      start_controller("")
      if how is :sigterm and not @is_disk_full { @saved.events.push("stopped") }
      @saved.events.push("started")
      self = Rig { current: @saved, saved: @saved, shown: @shown }
    }
  }

  @is_saved = not @is_disk_full or (@is_saved and @current == before)
  if @is_saved { @saved = @current }
  list = current_list()
  expect list[0].contains(if @is_saved { " disk=ok " } else { " disk=failing " })
  expect list[1..] == @current.list(last_shown_id: @saved.latch_count)

  // The events that were shown are as they were, and the new ones are those that the model saved.
  events = whole_history()
  expect events.first_items(@shown.size) == @shown
  expect events.size == @saved.events.size
  for at in @shown.size..events.size {
    expect masked([events[at]]) == ["{at + 1} T {@saved.events[at]}"]
  }

  @shown = events
}

test "through restarts and a full disk, a panel sees what the model does" (moves: Moves)
    with scenarios {
  with_daemon(modeled, () => {
    start_controller("")
    var rig = Rig { current: Model { events: ["started"] } }
    rig.saved = rig.current
    for move in moves { rig.make(move) }

    rig.make(:restart(:power_loss))
  })
}
