// A model of the fault list and its history. It's written from the words of the spec and the
// tickets, and calls none of the daemon's code.

// The numbers are small, so that moves often meet the same bit or latch.
pub type SmallRegister = Int where 0 <= it <= 1
pub type SmallWord = Int where 0 <= it <= 7
pub type SmallId = Int where 1 <= it <= 9

// The register map that the model assumes.
pub const map_json = `
  [
    {"register": 0, "bit": 0, "name": "fan_slow", "severity": "minor"},
    {"register": 0, "bit": 1, "name": "overtemperature", "severity": "critical"},
    {"register": 1, "bit": 0, "name": "coolant_low", "severity": "minor"}
  ]
  `

pub type Cause = bit(register: Int, position: Int) | bad_line

pub data ModelFault {
  id: Int,
  cause: Cause,
  is_set: Bool,
  is_acknowledged: Bool,
  returns: Int = 0,
  is_chattering: Bool = false,
}

pub data Model { faults: List<ModelFault> = [], latch_count: Int = 0, events: List<Text> = [] }

pub fn Model.observe(edit self, register: Int, word: SmallWord) {
  for position, value in [1, 2, 4] { @set(:bit(register, position), (word & value) != 0) }
}

pub fn Model.set(edit self, cause: Cause, is_set: Bool) {
  if @faults.find_where(fault => fault.cause == cause) is some(at) {
    edit fault = @faults[at]
    if is_set == fault.is_set { return }
    fault.is_set = is_set
    if is_set { fault.returns += 1 }
    if is_set and fault.returns == 50 {
      fault.is_chattering = true
      @events.push("chattering {fault.title()}")
    }

    if not fault.is_chattering {
      @events.push("{if is_set { "returned" } else { "cleared" }} {fault.title()}")
    }
  } else if is_set {
    @latch_count += 1
    fault = ModelFault { id: @latch_count, cause, is_set, is_acknowledged: false }
    @events.push("latched {fault.title()}")
    @faults.push(fault)
  }

  @unlatch()
}

pub fn Model.acknowledge(edit self, id: Int) {
  for edit fault in @faults {
    if fault.id == id and not fault.is_acknowledged {
      fault.is_acknowledged = true
      @events.push("acknowledged {fault.title()} by=ann")
    }
  }

  @unlatch()
}

// Acknowledges each fault on a list that showed ids up to `last_id`, from the top down. Returns how
// many were newly acknowledged.
pub fn Model.acknowledge_all(edit self, last_id: Int) -> Int {
  var count = 0
  for line in @list() {
    id = line.cut(' ').0.to_int() else panic("a line begins with its id")
    if id > last_id { continue }
    if not line.ends_with(" acknowledged") { count += 1 }
    @acknowledge(id)
  }

  count
}

fn Model.unlatch(edit self) {
  for fault in @faults {
    if fault.is_acknowledged and not fault.is_set {
      @events.push("unlatched {fault.title()} sets={1 + fault.returns}")
    }
  }

  @faults.retain(fault => fault.is_set or not fault.is_acknowledged)
}

fn ModelFault.description(self) -> Text {
  match @cause {
    :bit(0, 0) => "minor fan_slow"
    :bit(0, 1) => "critical overtemperature"
    :bit(1, 0) => "minor coolant_low"
    :bit(register, position) => "critical unknown:{register}:{position}"
    :bad_line => "critical unreadable:line"
  }
}

fn ModelFault.title(self) -> Text { "{@id} {@description()}" }

fn ModelFault.line(self, last_shown_id: Int) -> Text {
  state = if @is_acknowledged { "acknowledged" } else if @is_set { "active" } else { "cleared" }
  if @id <= last_shown_id { "{@title()} {state}" } else { "- {@description()} {state}" }
}

// The list's lines, with no header or times.
pub fn Model.list(self, last_shown_id: Int = Int.max_value()) -> List<Text> {
  lines = @faults.map(fault => fault.line(last_shown_id))
  lines.filter(line => line.contains("critical")) + lines.filter(line => line.contains("minor"))
}

// The reply to `detail`, with a T for each time.
pub fn Model.detail(self, id: Int, last_shown_id: Int) -> Text {
  if id > last_shown_id { return "error unknown-id {id}" }
  fault = @faults.first_where(fault => fault.id == id) else return "gone {id}"
  last_cleared = if fault.is_set and fault.returns == 0 { "-" } else { "T" }
  "detail {id} sets={1 + fault.returns} last_set=T last_cleared={last_cleared}"
}

// The faults and the controller, as time passes. Its times count from the daemon's start.
pub data TimedModel {
  silence: Duration,
  model: Model = Model {},
  now: Duration = 0s,
  bad_line_at: Duration = 0s,
  silent_for: [Duration; 2] = [0s, 0s],  // for the registers that the map names
  counted_until: Duration = 0s,
  controller: Text = "down",
  controller_since: Duration = 0s,
  controller_changes: Int = 0,
}

pub fn TimedModel.wait(edit self, time: Duration) {
  @now += time
  if @now - @controller_since < @silence * 10 { return }
  if @controller_changes >= 20 { @model.events.push("controller {@controller}") }
  @controller_changes = 0
}

pub fn TimedModel.hear_word(edit self, register: Int, word: SmallWord) {
  for named, edit silence in @silent_for {
    silence = if named == register { 0s } else { silence + (@now - @counted_until) }
  }

  @counted_until = @now
  status = if @silent_for.any(silence => silence >= @silence) { "partial" } else { "up" }
  if @controller == "down" { @show_controller(status) }
  if @now >= @bad_line_at + @silence { @model.set(:bad_line, false) }
  @model.observe(register, word)
  @show_controller(status)
}

pub fn TimedModel.hang_up(edit self) { @show_controller("down") }

pub fn TimedModel.connect(edit self) { @counted_until = @now }

fn TimedModel.show_controller(edit self, status: Str) {
  if status == @controller { return }
  @controller = status
  @controller_since = @now
  @controller_changes += 1
  if @controller_changes < 20 { @model.events.push("controller {status}") }
  if @controller_changes == 20 { @model.events.push("controller chattering") }
}

pub fn TimedModel.hear_bad_line(edit self) {
  @bad_line_at = @now
  @model.set(:bad_line, true)
}

// What the header says of the controller, and then the list's lines.
pub fn TimedModel.list(self) -> List<Text> { ["controller={@controller}"] + @model.list() }
