// Writes what was found, for people to read.
import ./branch { Branch }
import ./chart { Chart }
import ./evidence { Conflict, Device, Port }
import ./wiring { Place }

pub type Report { branch: read Branch, chart: read Chart, rows: List<Row>, names: List<Text> }

// The cable from a position to its parent, as a line of the drawing.
data Row { at: Size, depth: Size, is_last_child: Bool }

// Hubs are numbered as they're drawn. No device's name has a space, so none can clash with theirs.
pub fn Report.new(branch: Branch, chart: Chart) -> Report {
  rows = rows_of(branch, chart.map.places)
  var names = List<Text>.filled(chart.map.places.size, ""), hub_count = 0
  names[0] = branch.devices.text(chart.map.places[0].node)
  for row in rows {
    if chart.map.is_hub_at(row.at) {
      hub_count += 1
      names[row.at] = "(hub {hub_count})"
    } else {
      names[row.at] = branch.devices.text(chart.map.places[row.at].node)
    }
  }

  Report { branch, chart, rows, names }
}

// Returns every cable, depth first, with each switch's in the order of its ports.
fn rows_of(branch: Branch, places: [Place]) -> List<Row> {
  var children = List.filled(places.size, List<Size>())
  for at in 1..places.size { children[places[at].parent].push(at) }

  var rows = List<Row>(), pending: List<Row> = [Row { at: 0, depth: 0, is_last_child: true }]
  while pending.pop() is some(row) {
    if row.at != 0 { rows.push(row) }
    ordered = children[row.at].sorted_by(at => port_order(branch, places[at].parent_port))
    for index, at in reverse ordered {
      pending.push(Row { at, depth: row.depth + 1, is_last_child: index == ordered.size - 1 })
    }
  }

  rows
}

// Names go run by run, so that Fa0/9 is before Fa0/10, and that's before Gi0/1. The whole name
// breaks a tie, as between 01 and 1. Unknown ports come last.
fn port_order(branch: Branch, port: Port?) -> (Bool, List<RunOrder>, Str) {
  name = port_name(branch, port)
  (port is none, runs_of(name), name)
}

pub fn device_order(branch: Branch, device: Device) -> (List<RunOrder>, Str) {
  name = branch.devices.text(device)
  (runs_of(name), name)
}

fn runs_of(name: Str) -> List<RunOrder> {
  name.bytes.chunks_by(byte => byte.is_digit()).map(run_order)
}

// A run is all digits, or has none. UTF-8 bytes sort as their characters' codes do.
pub data RunOrder { is_text: Bool, digit_count: Size, bytes: [u8] }

pub RunOrder is Ordered

// A number may be too long for any integer, but without its leading zeros, a longer one is larger.
fn run_order(run: [u8]) -> RunOrder {
  if not run[0].is_digit() {
    return RunOrder { is_text: true, digit_count: 0, bytes: run }
  }

  digits = run[run.skip(0, "0")..]
  RunOrder { is_text: false, digit_count: digits.size, bytes: digits }
}

fn port_name(branch: Branch, port: Port?) -> Str {
  if port is some(known) { branch.ports.text(known) } else { "?" }
}

// Returns the port with a space before it, or nothing for a host or a hub.
fn Report.port_label(self, at: Size, port: Port?) -> Text {
  if @chart.map.is_switch_at(at) { " {port_name(@branch, port)}" } else { "" }
}

fn Report.mark(self, at: Size) -> Str {
  if @chart.is_certain[at] { "certain" } else { "guess  " }
}

pub fn Report.drawing(self) -> Text {
  var text = "         {@names[0]}\n", margin = List<Text>()
  for row in @rows {
    place = @chart.map.places[row.at]
    margin.truncate(row.depth - 1)
    fork = if row.is_last_child { "└─" } else { "├─" }
    var upper = @port_label(place.parent, place.parent_port)
    if not upper.is_empty() { upper.push(' ') }
    lower = @port_label(row.at, place.own_port)
    text.add("{@mark(row.at)}  {margin.join("")}{fork}{upper}──{lower} {@names[row.at]}\n")
    margin.push(if row.is_last_child { "      " } else { "│     " })
  }

  text
}

pub fn Report.cable_list(self) -> Text {
  var text = ""
  for row in @rows {
    place = @chart.map.places[row.at]
    upper = "{@names[place.parent]}{@port_label(place.parent, place.parent_port)}"
    lower = "{@names[row.at]}{@port_label(row.at, place.own_port)}"
    text.add("{@mark(row.at)}  {upper} -- {lower}\n")
  }

  text
}

pub fn Report.summary(self) -> Text {
  map = @chart.map
  switches = map.inventory.switch_count.with_noun("switch", "switches")
  hosts = (map.inventory.device_count - map.inventory.switch_count).with_noun("host", "hosts")
  hubs = (map.places.size - map.inventory.device_count).with_noun("hub", "hubs")
  certain_count = @chart.is_certain[1..].count(is_certain => is_certain)
  certain = certain_count.with_noun("certain cable", "certain cables")
  guesses = (map.places.size - 1 - certain_count).with_noun("guess", "guesses")
  counts = "{switches}, {hosts} and {hubs}, with {certain} and {guesses}.\n"
  if @chart.next_senders.is_empty() { return counts }
  "{counts}To settle more, send a broadcast from: {device_names(@branch, @chart.next_senders)}\n"
}

pub fn frames_sent(branch: Branch, senders: [Device]) -> Text {
  if senders.is_empty() { return "" }
  frames = senders.size.with_noun("test frame", "test frames")
  "Sent {frames}, from: {device_names(branch, senders)}\n\n"
}

pub fn device_names(branch: Branch, devices: [Device]) -> Text {
  devices.map(device => branch.devices.text(device)).join(" ")
}

// Writes the entries as they'd be in a branch file.
pub fn conflict_text(branch: Branch, conflict: Conflict) -> Text {
  var text = "No tree of cables agrees with all of these entries:\n"
  in_conflict = Set.of(conflict.entries)
  at_start = Set.of(branch.evidence.entries.filter(entry => in_conflict.has(entry)))
  ordered = conflict.entries.sorted_by(entry => (entry.switch, port_order(branch, entry.port)))
  for entry in ordered {
    switch = branch.devices.text(entry.switch)
    port = branch.ports.text(entry.port)
    origin = if at_start.has(entry) { "" } else { "  # learned from a test frame" }
    text.add("  table {switch} {port} {branch.devices.text(entry.device)}{origin}\n")
  }

  if conflict.ran_out_of_retries {
    text.add("The retries ran out, so some of these may not be needed. ")
    text.add("Try a higher --max-retries.\n")
  }

  text
}
