// These tests run the event loop against scripted peers, which keep exact times and can read
// slowly.
import fake_net
import json
import sim
import system { FakeDisk }
import test_peers { Client, Server, Step, send, with_peers }
import ./disk_thread
import ./model { Model, SmallId, SmallRegister, SmallWord, TimedModel }
import ./register_map { Definition }
import ./transcripts { replies_in }
import ../test/words { fill_registers }

with fake_net, Fs, Disk, FileInfo, FileControl = FakeDisk.new()

const controller_port = 9000

// The network can split a line and delay its end. Moves that arrive together would share a list.
const move_gap_ms = 200

const dial = Step { after_ms: 10, action: :dial(8090) }
const stop_reading = Step { action: :limit_reads(0, 1000) }

// Returns whether the stop was clean.
fn run_daemon(silence: Duration = forever, stops_after: Duration = forever) -> Bool {
  map = RegisterMap(json.decode<List<Definition>>(model.map_json))
  address = settings.parse_peer("127.0.0.1:9000") else panic("that's an address")
  with mailbox.Handover = mailbox.Mailbox() {
    tasks.cancel_when(
      () => {
        restored = mailbox.wait_for_restored() else panic("the data is opened")
        listener = net.listen("127.0.0.1", 8090)
        var running = Daemon(listener, map, Controller(silence, map.registers()), restored)
        tasks.cancel_when(() => running.run(address), () => _ = tasks.sleep(stops_after))
      },
      () => disk_thread.run("data") catch e { panic("the data can't be opened: {e}") },
    )
  }
}

// What each peer received, by its name. A final ".\n" stands for the connection's end.
type Transcripts = Map<Text, Text>

// The controller follows `script` once the daemon has connected to it, at `opens_at_ms` or soon
// after. It follows each of `later_scripts` on the next connections.
fn play(
  time: Duration,
  script: [Step],
  clients: [Client],
  opens_at_ms: Int = 0,
  silence: Duration = forever,
  may_be_unfinished: Bool = false,
  later_scripts: [List<Step>] = [],
) -> Transcripts {
  var transcripts = Transcripts(), dial_count = 0
  outcome = with_peers(
    time,
    [Server { port: controller_port, opens_at_ms }],
    clients,
    (event, received) => {
      if event.port == controller_port {
        if event.kind is not :opened { return [] }
        dial_count += 1
        return if later_scripts.get(dial_count - 2) is some(later) {
          copy later
        } else {
          copy script
        }
      }

      edit transcript = transcripts.get_or_insert(event.peer, "")
      transcript.add(received.utf8_lossy())
      received.clear()
      if event.kind is :ended | :reset { transcript.add(".\n") }
      []
    },
    () => run_daemon(silence) catch e { panic("the daemon failed: {e}") },
  )
  expect may_be_unfinished or outcome.unfinished_steps.is_empty()
  transcripts
}

// Returns the faults in each list, with no times.
fn lists_in(transcript: Str) -> List<List<Text>> {
  var lists = List<List<Text>>()
  for line in transcript.lines() {
    if line.starts_with("faults ") { lists.push([]) }
    if line[0].is_digit() { lists[lists.size - 1].push(line.cut_last(' ').0) }
  }

  lists
}

// Fills eight registers, and then flaps one bit 100 times, which makes over 3 MB of lists.
fn busy_script() -> List<Step> {
  var script = List.filled_by(8, i => send(100, fill_registers(1, from: i + 2)))
  for flap in 1..=100 { script.push(send(move_gap_ms, "0 0x{flap % 2 * 2}\n")) }
  script
}

test "a subscriber that stalls delays nobody, and then skips to the latest list" {
  resume = Step { after_ms: 1000, action: :limit_reads(1 << 20, 1) }
  transcripts = play(30s, busy_script(), [
    Client { name: "quick", steps: [dial] },
    Client { name: "slow", steps: [dial, stop_reading, send(22_000, "ack 513 ann\n"), resume] },
  ])

  quick = lists_in(transcripts["quick"])
  slow = lists_in(transcripts["slow"])
  expect quick.count(list => list.size == 513) == 100
  expect slow.size < 20 and not transcripts["slow"].ends_with(".\n")
  expect transcripts["slow"].lines().count(line => line == "ok 513") == 1
  expect quick.last()?.size == 512 and slow.last() == quick.last()
}

test "a subscriber that never reads is dropped after a minute" {
  resume = Step { after_ms: 70_000, action: :limit_reads(1 << 20, 1) }
  transcripts =
    play(80s, busy_script(), [Client { name: "stuck", steps: [dial, stop_reading, resume] }])
  expect transcripts["stuck"].ends_with(".\n")
}

test "a panel's requests wait while it doesn't read, and then each is answered in order" {
  flood_size = 30_000  // Its replies are far more than the buffers on the way can hold.
  flood = send(500, "ack 9 ann\n".repeat(flood_size) + "ack 1 ann\n")
  resume = Step { after_ms: 10_000, action: :limit_reads(1 << 20, 1) }
  transcripts = play(
    20s,
    [send(100, "0 0x1\n"), send(8000, "0 0x3\n")],
    [
      Client { name: "logger", steps: [dial] },
      Client { name: "panel", steps: [dial, stop_reading, flood, resume] },
    ],
  )

  // The last request was sent long before the second fault, but isn't read until after it.
  expect lists_in(transcripts["logger"]).last_items(3) == [
    ["1 minor fan_slow active"],
    ["2 critical overtemperature active", "1 minor fan_slow active"],
    ["2 critical overtemperature active", "1 minor fan_slow acknowledged"],
  ]
  replies = replies_in(transcripts["panel"])
  expect replies.size == flood_size + 1 and replies.last() == "ok 1"
  expect replies.count(reply => reply == "error unknown-id 9") == flood_size
  expect lists_in(transcripts["panel"]).last() == lists_in(transcripts["logger"]).last()
}

test "a panel that reads many pages slowly gets a new list between two of them" {
  // Eight registers are set, cleared and set again, which is more than a page of events.
  words = fill_registers(8) + fill_registers(8, "0x0") + fill_registers(8)
  steps = [dial, Step { action: :limit_reads(20_000, 100) }, send(1000, "history\n".repeat(40))]
  script = [send(100, words), send(3000, "0 0x2\n")]
  lines = play(30s, script, [Client { name: "panel", steps }])["panel"].lines().map(l => copy l)

  pages = List.filled_by(lines.size, at => at).filter(at => lines[at].starts_with("events 1000 "))
  expect pages.size == 40
  for at in pages {
    expect lines[at + 1..at + 1001].all(line => line.contains("Z "))
  }

  expect lines.find_where(line => line.contains("overtemperature active")) is some(at)
    and at < pages[20]
}

test "whatever a slow panel asks, it gets a new list after what was on its way, and its replies" {
  set_time_limit(120s)
  request = each("detail 1\n", "ack 1 ann\n", "history 1\n", "list\ndetail 1\nhistory\n")
  register_count = each(1, 20)  // The longer list is more than a connection holds.
  flap_count = each(0, 60)

  // It reads 400 KB a second, and sends more than it can be answered in that time.
  reading = Step { action: :limit_reads(4000, 10) }
  panel = Client { name: "panel", steps: [dial, reading, send(300, request.repeat(250_000))] }
  words = fill_registers(register_count)
  flaps = List.filled_by(flap_count / 2, i => send(50, "1 0x{i % 2}\n"))
  script = [send(100, words)] + flaps + [send(1500 - 50 * flaps.size, "0 0x2\n")] + flaps
  transcript = play(3200ms, script, [panel], may_be_unfinished: true)["panel"]

  // The fault came at 1.6 s. The buffers on the way and the list itself take about a second.
  expect transcript.contains("overtemperature")
  expect transcript.last_bytes(300_000)
    .lines()
    .any(line => line.cut(' ').0 is "detail" | "ok" | "events")
}

test "a panel that has finished sending still gets every page that it asked for" {
  steps: List<Step> = [dial, send(500, "history\n".repeat(5000)), Step { action: :shutdown }]
  transcript = play(20s, [], [Client { name: "panel", steps }])["panel"]
  expect transcript.count("events 1 oldest=1 newest=1\n1 ") == 5000 and transcript.ends_with(".\n")
}

test "a panel that has finished sending still gets its reply" {
  steps: List<Step> = [dial, send(500, "ack 1 ann\n"), Step { action: :shutdown }]
  transcripts = play(5s, [send(100, "0 0x1\n")], [Client { name: "panel", steps }])
  expect transcripts["panel"].lines().has("ok 1") and transcripts["panel"].ends_with(".\n")
}

fn dial_from(address: Str, at_ms: Int) -> List<Step> {
  [Step { action: :set_source(address) }, Step { ..dial, after_ms: at_ms }]
}

test "a crowd of subscribers can't keep the controller out" {
  var clients =
    List.filled_by(256, i => Client { name: "panel-{i}", steps: dial_from("10.0.1.{i}", 10) })
  clients[0].steps.push(Step { after_ms: 4000, action: :close })
  clients.push(Client { name: "extra", steps: [Step { ..dial, after_ms: 500 }] })
  clients.push(Client { name: "later", steps: [Step { ..dial, after_ms: 4500 }] })

  transcripts = play(5s, [send(0, "0 0x2\n")], clients, opens_at_ms: 1500)
  expect transcripts["extra"] == "error too-many-subscribers\n.\n"
  for name in ["panel-255", "later"] {
    expect lists_in(transcripts[name]).last() == ["1 critical overtemperature active"]
  }
}

test "a controller that keeps hanging up is dialed once a second" {
  var dial_count = 0
  _ = with_peers(
    4500ms,
    [Server { port: controller_port }],
    [],
    (event, _) => {
      if event.kind is not :opened { return [] }
      dial_count += 1
      [Step { after_ms: 10, action: :close }]
    },
    () => run_daemon() catch e { panic("the daemon failed: {e}") },
  )
  expect dial_count == 5
}

shared port Messages = MessageSet { add, has }

type MessageSet { logged: Set<Text> = Set() }

fn MessageSet.add(edit self, message: Str) { @logged.add(message) }

fn MessageSet.has(self, part: Str) -> Bool { @logged.any(message => message.contains(part)) }

with Messages = MessageSet {}

// Work takes no time in these tests. This makes it take `time` to log `message`.
data SlowRound { message: Text, time: Duration = 2s }

SlowRound is Log {
  forward is_enabled, line

  fn record(self, record: system.LogRecord) {
    if record.message == @message { sim.block_core(@time) }
    Messages.add("{record.message}")
  }
}

test "a register isn't taken for stopped because the daemon was busy" {
  words = List.filled(48, ["0 0x1\n", "1 0x0\n"]).flat_map(pair => pair)
  clients: List<Client> = [Client { name: "panel", steps: [dial, send(450, "ack 1 ann\n")] }]
  with Log = SlowRound { message: each("acknowledged", "latched") } {
    transcripts = play(9s, words.map(word => send(90, word)), clients, silence: 1s)
    expect not transcripts["panel"].contains("controller=partial")
    expect lists_in(transcripts["panel"]).last() == ["1 minor fan_slow acknowledged"]
  }
}

test "a controller isn't taken for silent because the daemon was busy" {
  words = List.filled(10, "0 0x1\n") + ["0 0x3\n"] + List.filled(85, "0 0x0\n")
  clients: List<Client> = [Client { name: "panel", steps: [dial, send(450, "ack 1 ann\n")] }]
  with Log = SlowRound { message: each("acknowledged", "latched", "unlatched") } {
    transcripts = play(10s, words.map(word => send(100, word)), clients, silence: 1s)
    expect transcripts["panel"].count("controller=down") == 1  // before its first word
    expect lists_in(transcripts["panel"]).last() == ["2 critical overtemperature cleared"]
  }
}

// ## Stopping

// Stops the daemon half a second after the controller begins `script`. Returns whether that was
// clean, and what a panel that asks for the history is sent after a restart.
fn stop_during(script: [Step]) -> (Bool, Text) {
  outcome = with_peers(
    30s,
    [Server { port: controller_port }],
    [],
    (event, _) => if event.kind is :opened { copy script } else { [] },
    () => run_daemon(stops_after: 500ms) catch e { panic("the daemon failed: {e}") },
  )
  is_clean = outcome.result else panic("the daemon didn't stop")
  (
    is_clean,
    play(1s, [], [Client { name: "panel", steps: [dial, send(500, "history\n")] }])["panel"],
  )
}

test "whatever the backlog, a stop reads it all, or gives up after two seconds and says so" {
  set_time_limit(120s)

  // Each piece is a read's worth, and latches one fault, which takes 100 ms. Five come before the
  // stop.
  piece_count = each(0, 4, 8, 12, 22, 24, 25, 26, 28, 60)
  padding = ("1 0x0".pad_end(1023) + "\n").repeat(63)
  backlog = List.filled_by(piece_count, i => "{padding}{i + 2} 0x1\n").join("")
  with Log = SlowRound { message: "latched", time: 100ms } {
    (is_clean, transcript) = stop_during([send(10, backlog + "0 0x2\n")])
    expect transcript.contains("overtemperature") or not is_clean
    expect is_clean == transcript.contains("Z stopped\n")
    expect is_clean == not Messages.has("went unread")
    expect is_clean or piece_count > 22
    expect not is_clean or piece_count < 28
    expect transcript.count("Z latched ") >= min(piece_count, 22)
  }
}

test "a controller that goes on sending at a rate that the daemon keeps up with allows a stop" {
  (gap_ms, word_count) = each((1, 1), (10, 2), (100, 256), (100, 10_000))
  words = "0 0x2\n".repeat(word_count)
  (is_clean, transcript) = stop_during(List.filled(4000 / gap_ms, send(gap_ms, words)))
  expect is_clean and transcript.contains("overtemperature") and transcript.contains("Z stopped\n")
}

// ## Leaked connections

const leaky_host = "10.0.0.1"

// Connections that are opened from one second on, and never read or closed.
fn leaks(count: Int, gap_ms: Int) -> List<Client> {
  List.filled_by(count, i => Client {
    name: "leak-{i}",
    steps: dial_from(leaky_host, 1000 + i * gap_ms) + [stop_reading],
  })
}

test "a new panel is served, though a logger has leaked every place" {
  steps = dial_from(each(leaky_host, "10.0.0.2"), 2000) + [send(500, "ack 1 ann\n")]
  clients = leaks(256, gap_ms: 0) + [Client { name: "panel", steps }]
  transcripts = play(5s, [send(100, "0 0x1\n"), send(4000, "0 0x3\n")], clients)
  expect replies_in(transcripts["panel"]) == ["ok 1"]
  expect lists_in(transcripts["panel"]) == [
    ["1 minor fan_slow active"],
    ["1 minor fan_slow acknowledged"],
    ["2 critical overtemperature active", "1 minor fan_slow acknowledged"],
  ]
}

test "a leak that goes on drops nobody who came before it, is elsewhere or keeps asking" {
  asking = dial_from(leaky_host, 4000) + List.filled(8, send(500, "list\n"))
  others: List<Client> = [
    Client { name: "before", steps: dial_from(leaky_host, 10) },
    Client { name: "elsewhere", steps: dial_from("10.0.0.2", 4000) },
    Client { name: "asking", steps: asking },
  ]
  transcripts = play(9s, [send(8500, "0 0x2\n")], leaks(700, gap_ms: 10) + others)
  for Client { name, .. } in others {
    expect lists_in(transcripts[name]).last() == ["1 critical overtemperature active"]
    expect not transcripts[name].ends_with(".\n")
  }
}

test "newcomers that arrive together each take one place, and leave the controller's" {
  clients = List.filled_by(400, i => Client { name: "panel-{i}", steps: [dial] })
  transcripts = play(5s, [send(0, "0 0x2\n")], clients, opens_at_ms: each(0, 1500))
  expect transcripts.count((_, text) => text.ends_with(".\n")) == 400 - 256
  expect transcripts.count((_, text) => text.contains("overtemperature")) >= 256
  expect not transcripts.any((_, text) => text.contains("too-many-subscribers"))
}

// ## Against the model

type Move =
  | word(SmallRegister, SmallWord)
  | ack(SmallId, from_second_panel: Bool)
  | ack_all(SmallId, from_second_panel: Bool)

test "with bits that flap and panels that acknowledge early, a logger sees what the model does" (
  moves: List<Move>,
) {
  var expected = Model {}, script: List<Step> = [Step { after_ms: 100, action: :wake }]
  var expected_lists: List<List<Text>> = [[]], expected_replies = Map<Text, List<Text>>()
  for move in moves {
    match move {
      :word(register, word) => {
        script.push(send(move_gap_ms, "{register} 0x{word}\n"))
        expected.observe(register, word)
      }
      :ack(id, from_second_panel) => {
        peer = if from_second_panel { "second" } else { "first" }
        script.push(Step { ..send(move_gap_ms, "ack {id} ann\n"), peer })
        reply = if id <= expected.latch_count { "ok {id}" } else { "error unknown-id {id}" }
        expected_replies.get_or_insert(peer, []).push(reply)
        expected.acknowledge(id)
      }
      :ack_all(id, from_second_panel) => {
        peer = if from_second_panel { "second" } else { "first" }
        script.push(Step { ..send(move_gap_ms, "ack all {id} ann\n"), peer })
        reply = if id <= expected.latch_count {
          "ok all {expected.acknowledge_all(id)}"
        } else {
          "error unknown-id {id}"
        }

        expected_replies.get_or_insert(peer, []).push(reply)
      }
    }

    expected_lists.push(expected.list())
  }

  clients = ["first", "second", "logger"].map(name => Client { name, steps: [dial] })
  transcripts = play(1s + 1ms * move_gap_ms * moves.size, script, clients)

  var lists = lists_in(transcripts["logger"])
  lists.dedup()
  expected_lists.dedup()
  expect lists == expected_lists
  for peer, replies in expected_replies { expect replies_in(transcripts[peer]) == replies }
}

type Length = short | over_the_limit

type BadLine =
  | high_register(u16)
  | wide_word(u64)
  | padded_word
  | late_noise
  | noise(List<u8>, Length)

fn BadLine.bytes(self) -> List<u8> {
  match self {
    :high_register(excess) => concat(["{256 + Int(excess)} 0x1"])
    :wide_word(low_bits) => concat(["0 0x1{low_bits.hex(16)}"])
    :padded_word => concat(["0 0x1".pad_end(1024)])
    :late_noise => concat([" ".repeat(2000), "?"])
    :noise(bytes, length) =>
      concat(["?".repeat(if length is :short { 1 } else { 2000 }), bytes.filter(b => b != '\n')])
  }
}

// The map names all but the last.
type AnyRegister = Int where 0 <= it <= 2

type Turn =
  | word(AnyRegister, SmallWord)
  | bad_line(BadLine)
  | empty_line
  | spaces(Length)
  | ack(SmallId)

// Returns the step that takes this turn in the daemon, once it has been taken in the model.
fn take_turn(edit expected: TimedModel, turn: Turn) -> Step {
  match turn {
    :word(register, word) => {
      expected.hear_word(register, word)
      send(0, "{register} 0x{word}\n")
    }
    :bad_line(line) => {
      expected.hear_bad_line()
      Step { action: :send(concat([line.bytes(), "\n"])) }
    }
    :empty_line => send(0, "\n")
    :spaces(length) => send(0, " ".repeat(if length is :short { 2 } else { 2000 }) + "\r\n")
    :ack(id) => {
      expected.model.acknowledge(id)
      Step { ..send(0, "ack {id} ann\n"), peer: "panel" }
    }
  }
}

test "whatever lines the controller sends, and when, a panel sees what the model does" (
  turns: List<(Turn, AnyRegister)>,
) {
  // A turn takes two seconds, and no limit runs out just as a line arrives.
  var expected = TimedModel { silence: 4470ms }, script = List<Step>()
  var expected_lists: List<List<Text>> = [expected.list()]
  for (turn, register) in turns {
    expected.wait(1s)
    script.push(Step { ..take_turn(edit expected, turn), after_ms: 1000 })
    expected_lists.push(expected.list())

    // Each turn ends with a word, which keeps the connection alive.
    expected.wait(1s)
    script.push(Step { ..take_turn(edit expected, :word(register, 0)), after_ms: 1000 })
    expected_lists.push(expected.list())
  }

  expect_as_modeled(expected, expected_lists, [script])
}

// Plays a script on each connection, and compares a panel's lists and the history with the model's.
fn expect_as_modeled(
  expected: TimedModel,
  take expected_lists: List<List<Text>>,
  scripts: [List<Step>],
) {
  asking = [dial, send(expected.now.ms() + 500, "history 1\n")]
  clients: List<Client> = [
    Client { name: "panel", steps: [dial] },
    Client { name: "historian", steps: asking },
  ]
  transcripts = play(
    expected.now + 1s,
    scripts[0],
    clients,
    silence: expected.silence,
    later_scripts: scripts[1..],
  )
  events = transcripts["historian"].cut_text("\nevents ").1 else panic("it was answered")
  expect events.lines()[1..].filter_map(line => line.cut_text("Z ").1).map(what => copy what)
    == ["started"] + expected.model.events

  transcript = transcripts["panel"]
  statuses = transcript.words().filter(word => word.starts_with("controller="))
  var lists = lists_in(transcript)
  for at, edit list in lists { list.insert(0, statuses[at]) }

  lists.dedup()
  expected_lists.dedup()
  expect lists == expected_lists
}

type Seconds = Int where 1 <= it <= 2

// Ten drops make the link chatter, and it has held after 25 seconds.
type Drops = Int where 4 <= it <= 11
type Hold = Int where 22 <= it <= 27

type LinkMove =
  | word(AnyRegister, after: Seconds)
  | hang_up(after: Seconds)
  | keep_dropping(Drops)
  | keep_sending(Hold, has_dead_register: Bool)
  | send_nothing(Hold)

type LinkMoves = List<LinkMove> where it.size <= 16

// What the controller does on each connection, and what the model makes of that.
type LinkPlan { expected: TimedModel, lists: List<List<Text>>, scripts: List<List<Step>> = [[]] }

fn LinkPlan.add_step(edit self, take step: Step) {
  @scripts[@scripts.size - 1].push(step)
  @lists.push(@expected.list())
}

fn LinkPlan.add(edit self, move: LinkMove) {
  match move {
    :word(register, after) => {
      @expected.wait(1s * after)
      @add_step(Step { ..take_turn(edit @expected, :word(register, 1)), after_ms: 1000 * after })
    }
    :hang_up(after) => {
      @expected.wait(1s * after)
      @expected.hang_up()
      @add_step(Step { after_ms: 1000 * after, action: :close })

      @expected.wait(1s)
      @expected.connect()
      @scripts.push([])
    }
    :keep_dropping(count) => for i in 0..count {
      @add(:word(i % 2, 1))
      @add(:hang_up(1))
    }
    :keep_sending(seconds, has_dead_register) => for i in 0..seconds {
      @add(:word(if has_dead_register { 0 } else { i % 2 }, 1))
    }
    :send_nothing(seconds) => for _ in 0..seconds / 2 { @add(:hang_up(1)) }
  }
}

fn expect_link_as_modeled(moves: [LinkMove]) {
  // Moves take whole seconds, so no limit runs out just as one is made.
  start = TimedModel { silence: 2470ms }
  var plan = LinkPlan { expected: start, lists: [start.list()] }
  for move in moves { plan.add(move) }

  expect_as_modeled(plan.expected, plan.lists, plan.scripts)
}

test "however the link drops, a panel and the history say what the model does of it" (
  moves: LinkMoves,
) {
  expect_link_as_modeled(moves)
}

test "a link can chatter, hold in any status or not quite, and chatter again" {
  seconds = each(22..=27)
  hold: LinkMove =
    each(:keep_sending(seconds, false), :keep_sending(seconds, true), :send_nothing(seconds))
  expect_link_as_modeled(List.filled_by(16, i => if i % 2 == 0 {
    :keep_dropping(11)
  } else {
    hold
  }))
}
