// These tests run the event loop against scripted peers, which keep exact times and can read
// slowly.
import fake_net
import system { FakeDisk }
import test_peers { Client, Server, Step, send, with_peers }
import server/wal
import ./register_map { Definition }

with fake_net, Fs, Disk, FileInfo, FileControl = FakeDisk.new()

const controller_port = 9000

// The network can split a line and delay its end. Moves that arrive together would share a list.
const move_gap_ms = 200

const dial = Step { after_ms: 10, action: :dial(8090) }
const stop_reading = Step { action: :limit_reads(0, 1000) }

fn run_daemon() -> Bool {
  map = RegisterMap([
    Definition { register: 0, bit: 0, name: "fan_slow", severity: :minor },
    Definition { register: 0, bit: 1, name: "overheat", severity: :critical },
    Definition { register: 1, bit: 0, name: "coolant_low", severity: :minor },
  ])
  address = settings.parse_peer("127.0.0.1:9000") else panic("that's an address")
  (writer, newest, restored) = journal.open("data")
  with wal.Wal = take writer, journal.Newest = take newest {
    var running = Daemon(net.listen("127.0.0.1", 8090), map, Controller(forever), restored)
    tasks.cancel_when(() => running.run(address), journal.run_writer)
  }
}

// What each peer received, by its name. A final ".\n" stands for the connection's end.
type Transcripts = Map<Text, Text>

// The controller follows `script` once the daemon has connected to it, at `opens_at_ms` or soon
// after.
fn play(time: Duration, script: [Step], clients: [Client], opens_at_ms: Int = 0) -> Transcripts {
  var transcripts = Transcripts()
  outcome = with_peers(
    time,
    [Server { port: controller_port, opens_at_ms }],
    clients,
    (event, received) => {
      if event.port == controller_port {
        return if event.kind is :opened { copy script } else { [] }
      }

      edit transcript = transcripts.get_or_insert(event.peer, "")
      transcript.add(received.utf8_lossy())
      received.clear()
      if event.kind is :ended | :reset { transcript.add(".\n") }
      []
    },
    () => run_daemon() catch e { panic("the daemon failed: {e}") },
  )
  expect outcome.unfinished_steps.is_empty()
  transcripts
}

// Returns the faults in each list, with no times.
fn lists_in(transcript: Str) -> List<List<Text>> {
  var lists = List<List<Text>>()
  for line in transcript.lines() {
    if line.starts_with("faults ") { lists.push([]) }
    if line[0].is_digit() { lists[lists.size - 1].push(line.cut_last(' ').0) }
  }

  lists
}

// Fills eight registers, and then flaps one bit 100 times, which makes over 3 MB of lists.
fn busy_script() -> List<Step> {
  var script = List.filled_by(8, i => send(100, "{i + 2} 0xffffffffffffffff\n"))
  for flap in 1..=100 { script.push(send(move_gap_ms, "0 0x{flap % 2 * 2}\n")) }
  script
}

test "a subscriber that stalls delays nobody, and then skips to the latest list" {
  resume = Step { after_ms: 1000, action: :limit_reads(1 << 20, 1) }
  transcripts = play(30s, busy_script(), [
    Client { name: "quick", steps: [dial] },
    Client { name: "slow", steps: [dial, stop_reading, send(22_000, "ack 513 ann\n"), resume] },
  ])

  quick = lists_in(transcripts["quick"])
  slow = lists_in(transcripts["slow"])
  expect quick.count(list => list.size == 513) == 100
  expect slow.size < 20 and not transcripts["slow"].ends_with(".\n")
  expect transcripts["slow"].lines().count(line => line == "ok 513") == 1
  expect quick.last()?.size == 512 and slow.last() == quick.last()
}

test "a subscriber that never reads is dropped after a minute" {
  resume = Step { after_ms: 70_000, action: :limit_reads(1 << 20, 1) }
  transcripts =
    play(80s, busy_script(), [Client { name: "stuck", steps: [dial, stop_reading, resume] }])
  expect transcripts["stuck"].ends_with(".\n")
}

test "a panel that has finished sending still gets its reply" {
  steps: List<Step> = [dial, send(500, "ack 1 ann\n"), Step { action: :shutdown }]
  transcripts = play(5s, [send(100, "0 0x1\n")], [Client { name: "panel", steps }])
  expect transcripts["panel"].lines().has("ok 1") and transcripts["panel"].ends_with(".\n")
}

test "a crowd of subscribers can't keep the controller out" {
  var clients = List.filled_by(256, i => Client { name: "panel-{i}", steps: [dial] })
  clients[0].steps.push(Step { after_ms: 4000, action: :close })
  clients.push(Client { name: "extra", steps: [Step { ..dial, after_ms: 500 }] })
  clients.push(Client { name: "later", steps: [Step { ..dial, after_ms: 4500 }] })

  transcripts = play(5s, [send(0, "0 0x2\n")], clients, opens_at_ms: 1500)
  expect transcripts["extra"] == "error too-many-subscribers\n.\n"
  for name in ["panel-255", "later"] {
    expect lists_in(transcripts[name]).last() == ["1 critical overheat active"]
  }
}

// ## A model
// It's written from the spec's words, and calls none of the daemon's code.

// The numbers are small, so that moves often meet the same bit or latch.
type SmallRegister = Int where 0 <= it <= 1
type SmallWord = Int where 0 <= it <= 7
type SmallId = Int where 1 <= it <= 9
type Move = word(SmallRegister, SmallWord) | ack(SmallId, from_second_panel: Bool)

data ModelFault { id: Int, register: Int, position: Int, is_set: Bool, is_acknowledged: Bool }

type Model { faults: List<ModelFault> = [], latch_count: Int = 0 }

fn Model.make(edit self, move: Move) {
  match move {
    :word(register, word) => for position, value in [1, 2, 4] {
      is_set = (word & value) != 0
      if @faults.find_where(f => f.register == register and f.position == position) is some(at) {
        @faults[at].is_set = is_set
      } else if is_set {
        @latch_count += 1
        @faults.push(ModelFault {
          id: @latch_count,
          register,
          position,
          is_set,
          is_acknowledged: false,
        })
      }
    }
    :ack(id, _) => for edit fault in @faults {
      if fault.id == id { fault.is_acknowledged = true }
    }
  }

  @faults.retain(fault => fault.is_set or not fault.is_acknowledged)
}

fn ModelFault.line(self) -> Text {
  description: Text = match (@register, @position) {
    (0, 0) => "minor fan_slow"
    (0, 1) => "critical overheat"
    (1, 0) => "minor coolant_low"
    else => "critical unknown:{@register}:{@position}"
  }

  state = if @is_acknowledged { "acknowledged" } else if @is_set { "active" } else { "cleared" }
  "{@id} {description} {state}"
}

fn Model.list(self) -> List<Text> {
  lines = @faults.map(fault => fault.line())
  lines.filter(line => line.contains("critical")) + lines.filter(line => line.contains("minor"))
}

test "with bits that flap and panels that acknowledge early, a logger sees what the model does" (
  moves: List<Move>,
) {
  var model = Model {}, script: List<Step> = [Step { after_ms: 100, action: :wake }]
  var expected_lists: List<List<Text>> = [[]], expected_replies = Map<Text, List<Text>>()
  for move in moves {
    match move {
      :word(register, word) => script.push(send(move_gap_ms, "{register} 0x{word}\n"))
      :ack(id, from_second_panel) => {
        peer = if from_second_panel { "second" } else { "first" }
        script.push(Step { ..send(move_gap_ms, "ack {id} ann\n"), peer })
        reply = if id <= model.latch_count { "ok {id}" } else { "error unknown-id {id}" }
        expected_replies.get_or_insert(peer, []).push(reply)
      }
    }

    model.make(move)
    expected_lists.push(model.list())
  }

  clients = ["first", "second", "logger"].map(name => Client { name, steps: [dial] })
  transcripts = play(1s + 1ms * move_gap_ms * moves.size, script, clients)

  var lists = lists_in(transcripts["logger"])
  lists.dedup()
  expected_lists.dedup()
  expect lists == expected_lists
  for peer, replies in expected_replies {
    received = transcripts[peer].lines()
    expect received.filter(line => line.cut(' ').0 is "ok" | "error").join(",") == replies.join(",")
  }
}
