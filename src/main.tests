// What the tests in scenes/ share, to run the real main on a simulated network, disk and clock.
import bytes { Bytes }
import codec
import io
import tasks
import time
import server/scenarios {
  checkpoint, connect_to, kill, listen_at, power_loss, send_sigterm, set_disk_fault, start, wait,
  write_bytes, write_bytes_until,
}
import server/wal
import ./latches { Latch, LatchId }
import ./model { Model, SmallId, SmallRegister, SmallWord }
import ./registers { Bit }
import ./transcripts { last_list, masked, replies_in }
import ../test/words { fill_registers }

// ## Starting and stopping

pub const sample_map: Str = embed "../registers.json"

// With this one, a controller that sends only register 0 stays `up`.
const one_register_map = `
  [
    {"register": 0, "bit": 0, "name": "fan_slow", "severity": "minor"},
    {"register": 0, "bit": 1, "name": "overtemperature", "severity": "critical"}
  ]
  `

const arguments: List<Text> = [
  "--listen=127.0.0.1:8090",
  "--controller=127.0.0.1:9000",
  "--map=map.json",
  "--data=data",
]

// How a test's daemon is started.
pub data Setup {
  map: Text = one_register_map,
  silence: Duration? = none,     // or else the daemon's default
  has_controller: Bool = false,  // It's already listening, so the daemon connects at once.
}

// A patient daemon keeps a controller that has nothing to say, and an impatient one soon hangs up.
pub const patient = Setup { map: sample_map, silence: 1h, has_controller: true }

pub const impatient = Setup { ..patient, silence: 2s }

// Runs `scenario` on a machine that has the map, and no daemon yet.
fn with_machine(map: Str = one_register_map, scenario: fn()) {
  scenarios.run(
    main,
    autostart: false,
    files: [("map.json", map)],
    other_programs: _ => run_appender(),
    scenario,
  )
}

// Runs `scenario` just after the daemon has started.
pub fn with_daemon(setup: Setup = Setup {}, scenario: fn()) {
  with_machine(setup.map, () => {
    if setup.has_controller { listen_at("controller", 9000) }
    start_daemon(setup)
    scenario()
  })
}

fn start_daemon(setup: Setup = Setup {}) {
  start(arguments + if setup.silence is some(limit) { ["--silence={limit}"] } else { [] })
}

pub fn start_again(setup: Setup = Setup {}) {
  for name in ["panel", "viewer"] { connect_to(name, 8090) }
  start_daemon(setup)
}

pub type Stop = sigterm | kill | power_loss

pub fn stop(how: Stop) {
  match how {
    :sigterm => send_sigterm()
    :kill => kill()
    :power_loss => power_loss()
  }
}

// Adds a record to the data file, which is sound as far as the file's checksums can tell.
fn append_record(record: [u8]) {
  scenarios.write_file("record", record)
  expect scenarios.run_command("", program: "appender").exit_code == 0
}

// Only a program on the simulated machine can open its data folder.
fn run_appender() -> u8 {
  record = io.read("record") catch _ { return 1 }
  var file = wal.open_blocking("data", "latches", _ => true) catch _ { return 1 }
  file.append(record) catch _ { return 1 }
  0
}

// ## Playing the controller

pub const steady = "0 0x0\n1 0x0\n"

// Words in which one bit chatters, so that each read has something to save.
fn chatter(kilobytes: Int) -> Text {
  ("1 0x1\n1 0x0\n" + "2 0x0000000000000000\n".repeat(48)).repeat(kilobytes)
}

// Plays a controller that has just come up, and sends its first words.
pub fn start_controller(words: Str) {
  listen_at("controller", 9000)
  wait(2s)
  stream(words)
}

pub fn stream(words: Str) { _ = write_bytes("controller", words, 200ms) }

// Sends `lines` every 100 ms.
pub fn keep_sending(lines: Str, duration: Duration) {
  for _ in 0..duration.ms() / 100 { _ = write_bytes("controller", lines, 100ms) }
}

// ## Playing a subscriber

pub const no_controller = "faults 0 controller=down disk=ok unreadable=0\n"

// Sends text on the named connection, which stays open, and returns what arrives within a second.
pub fn send(connection: Str, text: Str) -> Text {
  write_bytes(connection, text, 1s).bytes().utf8_lossy()
}

pub fn receive(connection: Str) -> Text { send(connection, "") }

pub fn current_list() -> List<Text> { last_list(send("viewer", "list\n")) }

pub fn header() -> Text { current_list()[0] }

pub fn faults() -> List<Text> { copy current_list()[1..] }

// The time that the list shows for the fault with this name.
pub fn listed_time(name: Str) -> Text {
  list = send("viewer", "list\n")
  line = list.lines().last_where(line => line.contains(" {name} ")) else panic("it isn't listed")
  copy line.last_bytes(27)
}

// Returns the lines of the replies that come without a pause.
pub fn ask(requests: Str, panel: Str = "panel") -> List<Text> { replies_in(send(panel, requests)) }

// An acknowledgment's reply waits for the disk, so this waits through any pause.
fn wait_for_reply(request: Str, panel: Str) -> Text {
  received = write_bytes_until(
    panel,
    request,
    5s,
    so_far => not replies_in(so_far.bytes().utf8_lossy()).is_empty(),
  )
  copy replies_in(received.bytes().utf8_lossy()).first() else ""
}

pub fn ack(id: Int, panel: Str = "panel") -> Text { wait_for_reply("ack {id} ann\n", panel) }

pub fn ack_all(last_id: Int, panel: Str = "panel") -> Text {
  wait_for_reply("ack all {last_id} ann\n", panel)
}

pub fn history(from: Int = 1) -> List<Text> { ask("history {from}\n", "viewer") }

pub fn whole_history() -> List<Text> {
  var events = List<Text>()
  loop {
    page = history(events.size + 1)
    events.extend(page[1..])
    if page.size <= 1000 { return events }
  }
}

// The events from `from` on, without their numbers and times.
pub fn happenings(from: Int = 1) -> List<Text> {
  masked(history(from)[1..]).map(line => copy line.cut_text(" T ").1 else panic("it has a time"))
}

// The list that these events lead to, in the order of latching. No latch may have chattered.
pub fn list_after(events: [Text]) -> List<Text> {
  var states = Map<Text, Text>()
  for event in events {
    [_, _, verb, id, severity, name, ..] = event.words().list() else continue
    fault = "{id} {severity} {name}"
    match verb {
      "latched" | "returned" => states[fault] = "active"
      "unlatched" => states.retain((other, _) => other != fault)
      else => states[fault] = verb
    }
  }

  states.map((fault, state) => "{fault} {state}")
}

// ## Scenes that have yet to move to scenes/

test "SIGTERM stops the daemon cleanly, though a subscriber is connected" with scenarios {
  with_daemon(() => {
    _ = receive("panel")
    since = checkpoint()
    send_sigterm()
    expect since.exit_codes() == [0]
    expect write_bytes("panel", "", 1s).is_closed()
  })
}

test "a subscriber that's behind gets the rest of its list as the daemon stops" with scenarios {
  with_daemon(() => {
    _ = receive("slow")
    start_controller(fill_registers(64, from: 0))
    (_, reply) = tasks.all(
      () => send_sigterm(),
      () => {
        wait(500ms)
        write_bytes_until("slow", "", 5s, so_far => so_far.is_closed())
      },
    )

    expect last_list(reply.bytes().utf8_lossy()).size == 1 + 64 * 64
  })
}

test "the daemon refuses a bad register map" with scenarios {
  (from, to, complaint) = each(
    (`"bit": 1`, `"bit": 0`, "bit 0 of register 0 is defined twice"),
    (`"bit": 1`, `"bit": 64`, "bit must be 0 to 63"),
    ("minor", "mild", "severity"),
    ("overtemperature", "fan_slow", "is used twice"),
  )
  with_machine(one_register_map.replace(from, to), () => {
    outcome = run_to_end()
    expect outcome.exit_code == 2 and outcome.stderr.contains(complaint)
  })
}

test "a failing disk hides no fault, and the daemon catches up when it recovers" with scenarios {
  with_daemon(() => {
    start_controller("0 0x1\n")
    set_disk_fault(each(:full, :error))
    stream("0 0x3\n0 0x1\n")
    expect ack(1) == "unsaved 1"
    expect ack(2) == "error unknown-id 2"
    expect current_list() == [
      "faults 2 controller=up disk=failing unreadable=0",
      "- critical overtemperature cleared",
      "1 minor fan_slow acknowledged",
    ]

    set_disk_fault(:ok)
    wait(2s)
    saved: List<Text> = ["2 critical overtemperature cleared", "1 minor fan_slow acknowledged"]
    pushed = last_list(receive("viewer"))
    expect pushed[0] == "faults 2 controller=up disk=ok unreadable=0" and pushed[1..] == saved
    expect ack(1) == "ok 1"

    power_loss()
    start_again()
    expect faults() == saved
  })
}

test "a daemon that starts on a full disk still shows its latches" with scenarios {
  with_daemon(() => {
    start_controller("0 0x1\n")
    kill()
    set_disk_fault(:full)
    start_again()
    start_controller("0 0x3\n")
    expect faults() == ["- critical overtemperature active", "1 minor fan_slow active"]

    set_disk_fault(:ok)
    wait(2s)
    expect faults() == ["2 critical overtemperature active", "1 minor fan_slow active"]
  })
}

test "stopping with changes that can't be saved is a failure" with scenarios {
  with_daemon(() => {
    set_disk_fault(:full)
    start_controller("0 0x1\n")
    since = checkpoint()
    send_sigterm()
    expect since.exit_codes() == [1]
    expect since.was_logged("stopped with changes that weren't saved")
  })
}

test "stopping just after the disk has recovered saves what was waiting" with scenarios {
  with_daemon(() => {
    start_controller("0 0x1\n")
    set_disk_fault(each(:full, :error))
    stream("0 0x3\n")
    wait(100ms * each(0..20))  // The stop comes at any point between two of the daemon's tries.
    set_disk_fault(:ok)
    since = checkpoint()
    send_sigterm()
    expect since.exit_codes() == [0]

    power_loss()
    start_again()
    expect faults() == ["2 critical overtemperature active", "1 minor fan_slow active"]
  })
}

test "a fault that comes during a save is kept, though the daemon is then stopped" with scenarios {
  with_daemon(() => {
    start_controller("")
    set_disk_fault(:slow(450ms))
    for words in ["0 0x1\n", "0 0x3\n0 0x1\n"] { _ = write_bytes("controller", words, 50ms) }
    since = checkpoint()
    send_sigterm()
    expect since.exit_codes() == [0]

    set_disk_fault(:ok)
    start_again()
    expect faults() == ["2 critical overtemperature cleared", "1 minor fan_slow active"]
  })
}

test "a clean stop keeps every fault that the controller had sent" with scenarios {
  with_daemon(() => {
    start_controller("")
    set_disk_fault(:slow(each(10ms, 200ms, 450ms, 1s)))
    backlog = chatter(each(0, 50))
    fault_count = each(1..=8)  // The stop comes at any point in the saves that these cause.
    for i in 0..fault_count {
      _ = write_bytes("controller", "{backlog}{10 + i} 0x1\n{10 + i} 0x0\n", 70ms)
    }

    since = checkpoint()
    send_sigterm()
    expect since.exit_codes() == [0]

    set_disk_fault(:ok)
    start_again()
    expect faults().count(line => not line.contains("unknown:1:0")) == fault_count
  })
}

test "a stalled disk holds a new fault back for less than a second" with scenarios {
  with_daemon(() => {
    start_controller("0 0x1\n")
    _ = receive("viewer")
    set_disk_fault(:slow(5s))
    stream("0 0x3\n")
    wait(500ms)
    expect last_list(receive("viewer")) == [
      "faults 2 controller=up disk=failing unreadable=0",
      "- critical overtemperature active",
      "1 minor fan_slow active",
    ]

    wait(6s)
    expect last_list(receive("viewer")).has("2 critical overtemperature active")
  })
}

test "a stop keeps a fault that came while the disk was busy with an earlier one" with scenarios {
  with_daemon(() => {
    start_controller("")
    set_disk_fault(:slow(7s))
    for words in ["0 0x1\n", "0 0x3\n"] { stream(words) }
    since = checkpoint()
    send_sigterm()
    expect since.exit_codes() == [1]  // The disk didn't confirm it in time.

    set_disk_fault(:ok)
    start_again()
    expect faults() == ["2 critical overtemperature active", "1 minor fan_slow active"]
  })
}

test "a disk that has hung doesn't prevent a stop" with scenarios {
  with_daemon(() => {
    start_controller("")
    set_disk_fault(:slow(10m))
    stream("0 0x1\n")
    since = checkpoint()
    send_sigterm()
    expect since.exit_codes() == [1] and since.was_logged("without waiting any longer")
  })
}

// Streams `words` and then a moment's overheating. Returns whether a viewer sees that in time.
fn is_overtemperature_shown(words: Str, limit: Duration) -> Bool {
  _ = receive("viewer")
  (_, received) = tasks.all(
    () => _ = write_bytes("controller", "{words}0 0x2\n0 0x0\n", limit),
    () => write_bytes_until(
      "viewer",
      "",
      limit,
      so_far => so_far.bytes().contains("overtemperature"),
    ),
  )
  received.bytes().contains("overtemperature")
}

test "a slow disk doesn't leave the daemon behind a busy controller" with scenarios {
  with_daemon(() => {
    start_controller("")
    set_disk_fault(:slow(400ms))
    expect is_overtemperature_shown(chatter(1000), 2s)
  })
}

test "whatever the disk's speed and the backlog, a fault waits two saves at most" with scenarios {
  with_daemon(() => {
    start_controller("")
    sync_time = each(10ms, 200ms, 490ms, 700ms, 5s)
    set_disk_fault(:slow(sync_time))
    expect is_overtemperature_shown(
      chatter(each(1, 64, 200, 1500)),
      min(sync_time, 500ms) * 2 + 200ms,
    )
  })
}

test "however slow the disk, a fault is listed within a second, with its true time" with scenarios {
  set_time_limit(120s)
  with_daemon(() => {
    // The longer list is several times what a connection holds.
    start_controller(fill_registers(each(0, 60)))
    _ = receive("logger")
    set_disk_fault(:slow(each(10ms, 300ms, 490ms, 700ms, 5s)))

    // The fault comes at any point in the saves of a bit that flaps.
    earlier = read_while_flapping(50ms * each(1, 6, 11, 31))
    sent_at = checkpoint().at
    _ = write_bytes("controller", "0 0x2\n", 1ms)
    lines = (earlier + read_while_flapping(900ms)).lines().map(line => copy line)

    at = lines.find_where(line => line.contains(" overtemperature "))
      else panic("it wasn't listed in time")
    expect time.parse(lines[at].last_bytes(27)) is some(latched_at)
      and latched_at.ms() - sent_at <= 50
    list_header = lines[..at].last_where(line => line.starts_with("faults ")) else ""
    expect list_header.contains(" disk=failing ") or not lines[at].starts_with("- ")
  })
}

// Returns what the logger gets while a bit changes 20 times a second, and for up to 100 ms more.
fn read_while_flapping(duration: Duration) -> Text {
  (received, _) = tasks.all(
    () => write_bytes_until("logger", "", duration, _ => false),
    () => for i in 1..=duration.ms() / 50 { _ = write_bytes("controller", "1 0x{i % 2}\n", 48ms) },
  )
  received.bytes().utf8_lossy()
}

test "a stop isn't clean if its event can't be saved" with scenarios {
  with_daemon(() => {
    _ = history()
    set_disk_fault(each(:full, :error))
    since = checkpoint()
    send_sigterm()
    expect since.exit_codes() == [1]
  })
}

test "data from before there was a history opens with an empty one" with scenarios {
  with_machine(() => {
    append_record(earlier_record())
    start_daemon()
    expect ask("detail 1\n")
      == ["detail 1 sets=1 last_set=2027-01-07T02:14:09.139000Z last_cleared=-"]
    expect ask("ack 1 a\u{1b}b\n") == ["ok 1"]
    expect masked(history()) == [
      "events 3 oldest=1 newest=3",
      "1 T started",
      "2 T acknowledged 1 minor fan_slow by=a?b",
      "3 T unlatched 1 minor fan_slow sets=1",
    ]
  })
}

test "while the disk fails, events wait with their true times" with scenarios {
  with_daemon(patient, () => {
    stream("0 0x0\n")
    set_disk_fault(each(:full, :error, :slow(20s)))
    stream("0 0x2\n")
    wait(1s)
    expect faults() == ["- critical overtemperature active"]
    latched_at = listed_time("overtemperature")
    expect masked(history()) == ["events 2 oldest=1 newest=2", "1 T started", "2 T controller up"]
    expect ask("detail 1\n") == ["error unknown-id 1"]

    set_disk_fault(:ok)
    wait(20s)
    expect header().contains("disk=ok")
    expect history(3)
      == ["events 1 oldest=1 newest=3", "3 {latched_at} latched 1 critical overtemperature"]
  })
}

test "the whole of an earlier daemon's list can be acknowledged" with scenarios {
  with_machine(() => {
    append_record(earlier_record())
    start_daemon()
    expect ask("ack all 4 ann\n") == ["ok all 2"]
    expect faults()
      == ["2 critical overtemperature acknowledged", "4 critical unknown:255:63 acknowledged"]
  })
}

fn run_to_end(options: [Text] = arguments) -> scenarios.CommandResult {
  scenarios.run_command(options.join(" "))
}

test "the daemon refuses to wait no time at all for the controller" with scenarios {
  with_machine(() => {
    outcome = run_to_end(arguments + ["--silence=0s"])
    expect outcome.exit_code == 2 and outcome.stderr.contains("--silence")
  })
}

test "a second daemon on the same data exits with 3, and the first carries on" with scenarios {
  with_daemon(() => {
    start_controller("0 0x1\n")
    expect run_to_end(arguments.map(option => option.replace("8090", "8091"))).exit_code == 3
    expect ack(1) == "ok 1"
    expect faults() == ["1 minor fan_slow acknowledged"]
  })
}

// These have the same layout as the saved latches, and none of their rules.
data ForgedLatches is Bytes { by_bit: Map<Bit, Latch>, next_id: Int }

fn forged_record(ids: [LatchId], next_id: Int) -> List<u8> {
  var by_bit = Map<Bit, Latch>()
  for position, id in ids {
    by_bit[Bit { register: 0, position }] = Latch { id, latched_at: Moment.epoch(), state: :active }
  }

  bytes.encode(ForgedLatches { by_bit, next_id })
}

// Runs `scenario` once a daemon has latched a fault and stopped, and `record` has been added.
fn with_last_record(record: [u8], scenario: fn()) {
  with_daemon(() => {
    start_controller("0 0x1\n")
    send_sigterm()
    append_record(record)
    scenario()
  })
}

test "the last record is the whole state" with scenarios {
  with_last_record(forged_record([4, 7], next_id: 8), () => {
    start_again()
    expect faults() == ["7 critical overtemperature active", "4 minor fan_slow active"]
  })
}

// The daemon wrote this before it had a latch for unreadable lines. Its next id is 5.
fn earlier_record() -> List<u8> {
  hex = "82e7280b3c6682a85c45dd000083c74ad85dd066c01af4011e387d046571640682a85c45dd000183c74ad85dd0"
    + "66c0eed4021e387d046571640682a85c45dd18ff183f83c74ad85dd066c05a40041e00910c6871640605"
  codec.from_hex(hex) else panic("that's hex")
}

test "an earlier daemon's data opens with every latch and id" with scenarios {
  with_last_record(earlier_record(), () => {
    start_again()
    start_controller("1 0x1\n")
    expect faults() == [
      "2 critical overtemperature acknowledged",
      "4 critical unknown:255:63 active",
      "5 critical unknown:1:0 active",
      "1 minor fan_slow cleared",
    ]
  })
}

test "times that an earlier daemon saved are listed with six decimals" with scenarios {
  with_last_record(earlier_record(), () => {
    start_again()
    expect receive("viewer").lines()[1..] == [
      "2 critical overtemperature acknowledged 2027-01-07T02:14:09.139000Z",
      "4 critical unknown:255:63 active 2027-01-07T02:15:00.000000Z",
      "1 minor fan_slow cleared 2027-01-07T02:14:09.139000Z",
    ]
  })
}

test "if the last record can't be read, the daemon exits with 4 every time" with scenarios {
  record = each(
    copy "nonsense".bytes,
    copy forged_record([4, 7], next_id: 8)[..10],
    forged_record([4, 4], next_id: 8),
    forged_record([4, 7], next_id: 7),
  )
  with_last_record(
    record,
    () => for _ in 0..2 {
      outcome = run_to_end()
      expect outcome.exit_code == 4 and outcome.stderr.contains("the saved latches can't be read")
    },
  )
}

test "if the log is damaged or cut short, the daemon exits with 4" with scenarios {
  with_daemon(() => {
    start_controller("0 0x1\n")
    stream("0 0x3\n")
    send_sigterm()

    var log = scenarios.read_file_bytes("data/latches.0") else panic("the log is there")
    middle = (log.find_last_where(byte => byte != 0) else 0) / 2  // The file is padded with zeros.
    if each(true, false) { log[middle] ^= 1 } else { log.truncate(middle) }
    scenarios.write_file("data/latches.0", log)
    expect run_to_end().exit_code == 4
  })
}

// Many moves may pass with no word from the controller.
const modeled = Setup { map: model.map_json, silence: 1h }

type Flaps = Int where 48 <= it <= 52

type Move =
  | word(SmallRegister, SmallWord)
  | chatter(SmallRegister, Flaps)
  | bad_line
  | ack(SmallId)
  | ack_all(SmallId)
  | detail(SmallId)
  | fill_disk
  | free_disk
  | restart(Stop)

type Moves = List<Move> where it.size <= 24

// The model's faults, and those that a restart would bring back.
type Rig {
  current: Model = Model {},
  saved: Model = Model {},
  is_disk_full: Bool = false,
  is_saved: Bool = true,
  has_sent_word: Bool = false,
  shown: List<Text> = [],  // the events, with their numbers and times
}

fn Rig.send_words(edit self, register: Int, words: [SmallWord]) {
  stream(words.map(word => "{register} 0x{word}\n").join(""))
  if not @has_sent_word { @current.events.push("controller up") }
  @has_sent_word = true
  for word in words { @current.observe(register, word) }
}

// Makes the move in both the daemon and the model, and compares their lists and histories.
fn Rig.make(edit self, move: Move) {
  before = @current
  match move {
    :word(register, word) => @send_words(register, [word])
    :chatter(register, flaps) =>
      @send_words(register, List.filled_by(2 * flaps, i => if i % 2 == 0 { 1 } else { 0 }))
    :detail(id) => expect masked(ask("detail {id}\n")) == [@current.detail(id, @saved.latch_count)]
    :bad_line => {
      stream("junk\n")
      @current.set(:bad_line, true)
    }
    :ack(id) => if id <= @saved.latch_count {
      @current.acknowledge(id)
      is_kept = @is_saved and (@current == before or not @is_disk_full)
      expect ack(id) == if is_kept { "ok {id}" } else { "unsaved {id}" }
    } else {
      expect ack(id) == "error unknown-id {id}"
    }
    :ack_all(id) => {
      last_id = min(id, @saved.latch_count)  // The list that was read may be an old one.
      count = @current.acknowledge_all(last_id)
      is_kept = @is_saved and (count == 0 or not @is_disk_full)
      expect ack_all(last_id) == if is_kept { "ok all {count}" } else { "unsaved all {count}" }
    }
    :fill_disk => {
      set_disk_fault(:full, optional: true)
      @is_disk_full = true
    }
    :free_disk => {
      set_disk_fault(:ok)
      wait(2s)
      @is_disk_full = false
    }
    :restart(how) => {
      since = checkpoint()
      stop(how)
      if how is :sigterm {
        expect since.exit_codes() == [if @is_disk_full { 1 } else { 0 }]
      }

      set_disk_fault(:ok)
      start_again(modeled)
      start_controller("")
      if how is :sigterm and not @is_disk_full { @saved.events.push("stopped") }
      @saved.events.push("started")
      self = Rig { current: @saved, saved: @saved, shown: @shown }
    }
  }

  @is_saved = not @is_disk_full or (@is_saved and @current == before)
  if @is_saved { @saved = @current }
  list = current_list()
  expect list[0].contains(if @is_saved { " disk=ok " } else { " disk=failing " })
  expect list[1..] == @current.list(last_shown_id: @saved.latch_count)

  // The events that were shown are as they were, and the new ones are those that the model saved.
  events = whole_history()
  expect events.first_items(@shown.size) == @shown
  expect events.size == @saved.events.size
  for at in @shown.size..events.size {
    expect masked([events[at]]) == ["{at + 1} T {@saved.events[at]}"]
  }

  @shown = events
}

test "through restarts and a full disk, a panel sees what the model does" (moves: Moves)
    with scenarios {
  with_daemon(modeled, () => {
    start_controller("")
    var rig = Rig { current: Model { events: ["started"] } }
    rig.saved = rig.current
    for move in moves { rig.make(move) }

    rig.make(:restart(:power_loss))
  })
}
