// What the tests in scenes/ share, to run the real main on a simulated network, disk and clock.
import io
import server/scenarios {
  connect_to, kill, listen_at, power_loss, send_sigterm, start, wait, write_bytes,
  write_bytes_until,
}
import server/wal
import ./transcripts { last_list, masked, replies_in }

// ## Starting and stopping

pub const sample_map: Str = embed "../registers.json"

// With this one, a controller that sends only register 0 stays `up`.
pub const one_register_map = `
  [
    {"register": 0, "bit": 0, "name": "fan_slow", "severity": "minor"},
    {"register": 0, "bit": 1, "name": "overtemperature", "severity": "critical"}
  ]
  `

pub const arguments: List<Text> = [
  "--listen=127.0.0.1:8090",
  "--controller=127.0.0.1:9000",
  "--map=map.json",
  "--data=data",
]

// How a test's daemon is started.
pub data Setup {
  map: Text = one_register_map,
  silence: Duration? = none,     // or else the daemon's default
  has_controller: Bool = false,  // It's already listening, so the daemon connects at once.
}

// A patient daemon keeps a controller that has nothing to say, and an impatient one soon hangs up.
pub const patient = Setup { map: sample_map, silence: 1h, has_controller: true }

pub const impatient = Setup { ..patient, silence: 2s }

// Runs `scenario` on a machine that has the map, and no daemon yet.
pub fn with_machine(map: Str = one_register_map, scenario: fn()) {
  scenarios.run(
    main,
    autostart: false,
    files: [("map.json", map)],
    other_programs: _ => run_appender(),
    scenario,
  )
}

// Runs `scenario` just after the daemon has started.
pub fn with_daemon(setup: Setup = Setup {}, scenario: fn()) {
  with_machine(setup.map, () => {
    if setup.has_controller { listen_at("controller", 9000) }
    start_daemon(setup)
    scenario()
  })
}

pub fn start_daemon(setup: Setup = Setup {}) {
  start(arguments + if setup.silence is some(limit) { ["--silence={limit}"] } else { [] })
}

pub fn start_again(setup: Setup = Setup {}) {
  for name in ["panel", "viewer"] { connect_to(name, 8090) }
  start_daemon(setup)
}

pub type Stop = sigterm | kill | power_loss

pub fn stop(how: Stop) {
  match how {
    :sigterm => send_sigterm()
    :kill => kill()
    :power_loss => power_loss()
  }
}

// Adds a record to the data file, which is sound as far as the file's checksums can tell.
pub fn append_record(record: [u8]) {
  scenarios.write_file("record", record)
  expect scenarios.run_command("", program: "appender").exit_code == 0
}

// Only a program on the simulated machine can open its data folder.
fn run_appender() -> u8 {
  record = io.read("record") catch _ { return 1 }
  var file = wal.open_blocking("data", "latches", _ => true) catch _ { return 1 }
  file.append(record) catch _ { return 1 }
  0
}

// ## Playing the controller

pub const steady = "0 0x0\n1 0x0\n"

// Words in which one bit chatters, so that each read has something to save.
pub fn chatter(kilobytes: Int) -> Text {
  ("1 0x1\n1 0x0\n" + "2 0x0000000000000000\n".repeat(48)).repeat(kilobytes)
}

// Plays a controller that has just come up, and sends its first words.
pub fn start_controller(words: Str) {
  listen_at("controller", 9000)
  wait(2s)
  stream(words)
}

pub fn stream(words: Str) { _ = write_bytes("controller", words, 200ms) }

// Sends `lines` every 100 ms.
pub fn keep_sending(lines: Str, duration: Duration) {
  for _ in 0..duration.ms() / 100 { _ = write_bytes("controller", lines, 100ms) }
}

// ## Playing a subscriber

pub const no_controller = "faults 0 controller=down disk=ok unreadable=0\n"

// Sends text on the named connection, which stays open, and returns what arrives within a second.
pub fn send(connection: Str, text: Str) -> Text {
  write_bytes(connection, text, 1s).bytes().utf8_lossy()
}

pub fn receive(connection: Str) -> Text { send(connection, "") }

pub fn current_list() -> List<Text> { last_list(send("viewer", "list\n")) }

pub fn header() -> Text { current_list()[0] }

pub fn faults() -> List<Text> { copy current_list()[1..] }

// The time that the list shows for the fault with this name.
pub fn listed_time(name: Str) -> Text {
  list = send("viewer", "list\n")
  line = list.lines().last_where(line => line.contains(" {name} ")) else panic("it isn't listed")
  copy line.last_bytes(27)
}

// Returns the lines of the replies that come without a pause.
pub fn ask(requests: Str, panel: Str = "panel") -> List<Text> { replies_in(send(panel, requests)) }

// An acknowledgment's reply waits for the disk, so this waits through any pause.
fn wait_for_reply(request: Str, panel: Str) -> Text {
  received = write_bytes_until(
    panel,
    request,
    5s,
    so_far => not replies_in(so_far.bytes().utf8_lossy()).is_empty(),
  )
  copy replies_in(received.bytes().utf8_lossy()).first() else ""
}

pub fn ack(id: Int, panel: Str = "panel") -> Text { wait_for_reply("ack {id} ann\n", panel) }

pub fn ack_all(last_id: Int, panel: Str = "panel") -> Text {
  wait_for_reply("ack all {last_id} ann\n", panel)
}

pub fn history(from: Int = 1) -> List<Text> { ask("history {from}\n", "viewer") }

pub fn whole_history() -> List<Text> {
  var events = List<Text>()
  loop {
    page = history(events.size + 1)
    events.extend(page[1..])
    if page.size <= 1000 { return events }
  }
}

// The events from `from` on, without their numbers and times.
pub fn happenings(from: Int = 1) -> List<Text> {
  masked(history(from)[1..]).map(line => copy line.cut_text(" T ").1 else panic("it has a time"))
}

// The list that these events lead to, in the order of latching. No latch may have chattered.
pub fn list_after(events: [Text]) -> List<Text> {
  var states = Map<Text, Text>()
  for event in events {
    [_, _, verb, id, severity, name, ..] = event.words().list() else continue
    fault = "{id} {severity} {name}"
    match verb {
      "latched" | "returned" => states[fault] = "active"
      "unlatched" => states.retain((other, _) => other != fault)
      else => states[fault] = verb
    }
  }

  states.map((fault, state) => "{fault} {state}")
}
