// Writes what was found, for people to read.
import ./branch { Branch }
import ./chart { Chart }
import ./evidence { Device, Port }
import ./finding { Finding }
import ./mapper { Outcome }
import ./name_order
import ./names { Names }
import ./wiring { Position }

pub type Style = drawing | list

pub fn write<E>(branch: Branch, outcome: Outcome, style: Style, add: fn([u8]) fails E) {
  // The frames alone aren't worth printing.
  if outcome.ending is :gave_up and outcome.findings.is_empty() { return }
  add(frames_sent(branch.devices, outcome.asked))
  add(findings_text(branch, outcome.findings))
  :mapped(chart, roster, moved) = outcome.ending else return

  placed = if roster.left_off.is_empty() {
    branch.devices
  } else {
    branch.devices.select(roster.placed)
  }

  report = Report.new(placed, branch.ports, chart)
  report.write_cables(style, add)
  add("\n{report.summary()}")
  add(line_of_names(branch.devices, "Left off the map", roster.left_off))
  add(line_of_names(branch.devices, "Test frames show that these have moved", moved))
}

type Report {
  devices: read Names,  // Just those on the map.
  ports: read Names,
  chart: read Chart,
  rows: List<Position>,       // The lower end of each cable, in the order that they're printed.
  is_last_child: List<Bool>,  // For each position.
  hub_numbers: List<u32>,     // Hubs are numbered as they're drawn.
}

// The cables go depth first, with each switch's in the order of its ports.
fn Report.new(devices: Names, ports: Names, chart: Chart) -> Report {
  map = chart.map
  ranks = name_order.ranks(ports)
  var rows = List<Position>(), is_last_child = List.filled(map.places.size, false)
  var hub_numbers = List.filled(map.places.size - map.inventory.device_count, u32(0))
  var pending: List<Position> = [0], children = List<u64>(), hub_count: u32 = 0
  rows.reserve_exact(map.places.size)
  while pending.pop() is some(at) {
    if at != 0 { rows.push(at) }
    place = map.places[at]
    if place.end == at + 1 { continue }
    if map.is_hub_at(at) {
      hub_count += 1
      hub_numbers[place.node - map.inventory.device_count] = hub_count
    }

    // A child's rank is in the upper half, and its position in the lower.
    children.clear()
    map.for_each_child(at, child => {
      rank = if map.places[child].parent_port is some(port) { ranks[port] } else { u32.max_value() }
      children.push((u64(rank) << 32) | u64(child))
    })

    children.sort()
    is_last_child[u32.wrap(children[children.size - 1])] = true
    for child in reverse children { pending.push(u32.wrap(child)) }
  }

  Report { devices, ports, chart, rows, is_last_child, hub_numbers }
}

// No device's name has a space, so none can clash with a hub's.
inline fn Report.write_name(self, at: Position, edit out: List<u8>) {
  node = @chart.map.places[at].node
  device_count = @chart.map.inventory.device_count
  if node < device_count { return @devices.write(node, edit out) }
  out.extend("(hub ")
  out.extend_number(@hub_numbers[node - device_count], 10)
  out.push(')')
}

// Writes the port with a space before it, or nothing for a host or a hub.
inline fn Report.write_port(self, at: Position, port: Port?, edit out: List<u8>) {
  if not @chart.map.is_switch_at(at) { return }
  out.push(' ')
  if port is some(known) { @ports.write(known, edit out) } else { out.push('?') }
}

inline fn Report.write_mark(self, at: Position, edit out: List<u8>) {
  if @chart.is_certain[at] { out.extend("certain  ") } else { out.extend("guess    ") }
}

inline fn Report.indent(self, at: Position) -> Str {
  if @is_last_child[at] { "      " } else { "│     " }
}

fn Report.draw(self, rows: [Position], edit out: List<u8>) {
  places = @chart.map.places

  // The margin has an indent for each of a row's ancestors but the root. `open` is the lowest.
  var open = places[rows[0]].parent, ancestors = List<Position>(), margin = List<u8>()
  var above = open
  while above != 0 {
    ancestors.push(above)
    above = places[above].parent
  }

  for ancestor in reverse ancestors { margin.extend(@indent(ancestor)) }

  for at in rows {
    place = places[at]
    while open != place.parent {
      margin.truncate(margin.size - @indent(open).size)
      open = places[open].parent
    }

    @write_mark(at, edit out)
    out.extend(margin)
    if @is_last_child[at] { out.extend("└─") } else { out.extend("├─") }
    @write_port(place.parent, place.parent_port, edit out)
    if @chart.map.is_switch_at(place.parent) { out.push(' ') }
    out.extend("──")
    @write_port(at, place.own_port, edit out)
    out.push(' ')
    @write_name(at, edit out)
    out.push('\n')
    if place.end > at + 1 {
      margin.extend(@indent(at))
      open = at
    }
  }
}

fn Report.list(self, rows: [Position], edit out: List<u8>) {
  for at in rows {
    place = @chart.map.places[at]
    @write_mark(at, edit out)
    @write_name(place.parent, edit out)
    @write_port(place.parent, place.parent_port, edit out)
    out.extend(" -- ")
    @write_name(at, edit out)
    @write_port(at, place.own_port, edit out)
    out.push('\n')
  }
}

const rows_per_page = 512
const pages_at_once = 8

// Formats a few pages at a time, on all cores, so that the whole text is never in memory.
fn Report.write_cables<E>(self, style: Style, add: fn([u8]) fails E) {
  if style is :drawing { add("         {@devices.text(0)}\n") }
  var pages = List.filled(pages_at_once, List<u8>())
  for rows in @rows.chunks(pages_at_once * rows_per_page) {
    count = rows.size.ceil_div(rows_per_page)
    pages[..count].parallel_each((index, edit page) => {
      page.clear()
      match style {
        :drawing => @draw(rows.chunk_up_to(index, rows_per_page), edit page)
        :list => @list(rows.chunk_up_to(index, rows_per_page), edit page)
      }
    })

    for page in pages[..count] { add(page) }
  }
}

fn Report.summary(self) -> Text {
  map = @chart.map
  switches = map.inventory.switch_count.with_noun("switch", "switches")
  hosts = (map.inventory.device_count - map.inventory.switch_count).with_noun("host", "hosts")
  hubs = (map.places.size - map.inventory.device_count).with_noun("hub", "hubs")
  certain_count = @chart.is_certain[1..].count(is_certain => is_certain)
  certain = certain_count.with_noun("certain cable", "certain cables")
  guesses = (map.places.size - 1 - certain_count).with_noun("guess", "guesses")
  counts = "{switches}, {hosts} and {hubs}, with {certain} and {guesses}.\n"
  if @chart.next_senders.is_empty() { return counts }
  "{counts}To settle more, send a broadcast from: {device_names(@devices, @chart.next_senders)}\n"
}

fn frames_sent(names: Names, asked: [Device]) -> Text {
  if asked.is_empty() { return "" }
  frames = asked.size.with_noun("test frame", "test frames")
  "Sent {frames}, from: {device_names(names, asked)}\n\n"
}

fn line_of_names(names: Names, title: Str, devices: [Device]) -> Text {
  if devices.is_empty() { return "" }
  "{title}: {device_names(names, name_order.sorted(names, devices))}\n"
}

fn device_names(names: Names, devices: [Device]) -> Text {
  var out = List<u8>()
  for index, device in devices {
    if index > 0 { out.push(' ') }
    names.write(device, edit out)
  }

  out.into_text() else panic("names are UTF-8")
}

const retries_ran_out =
  "The retries ran out, so some of these may not be needed. Try a higher --max-retries.\n"

// The conflicts are in order of the first name that each set aside.
fn findings_text(branch: Branch, findings: [Finding]) -> Text {
  paragraphs = findings.map(finding => {
    entries = entries_text(branch, finding)
    devices = name_order.sorted(branch.devices, finding.set_aside)
    first = devices.first() else return (List<u8>(), entries)
    key = name_order.sort_key(branch.devices.text(first))
    (key, "{entries}Set aside: {device_names(branch.devices, devices)}\n\n")
  })

  paragraphs.sorted().map(((_, text)) => text).join("")
}

// Writes the entries as they'd be in a branch file.
fn entries_text(branch: Branch, finding: Finding) -> Text {
  conflict = finding.conflict
  from_file = Set.of(finding.from_file)
  var text = "No tree of cables agrees with all of these entries:\n"
  ranks = name_order.ranks(branch.ports)
  for entry in conflict.entries.sorted_by(entry => (entry.switch, ranks[entry.port])) {
    switch = branch.devices.text(entry.switch)
    port = branch.ports.text(entry.port)
    origin = if from_file.has(entry) { "" } else { "  # learned from a test frame" }
    text.add("  table {switch} {port} {branch.devices.text(entry.device)}{origin}\n")
  }

  if conflict.ran_out_of_retries { text.add(retries_ran_out) }
  text
}
