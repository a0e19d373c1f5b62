// The plain version of `wiremap map --keep-going`. It deletes entries from the file, as a person
// would, and tries again.
import ./branch { Branch }
import ./chart { Chart }
import ./conflict
import ./evidence { Device, Entry, Evidence, Inventory }
import ./mapper { Answer, Options }
import ./network { Network, Simulator }
import ./report { Report }
import ./survey { Survey }

data Paragraph { set_aside: List<Device>, text: Text }

pub fn map(original: Branch, checks: [Device], options: Options) -> Answer {
  var office = copy original, survey = Survey.new(original.evidence), paragraphs = List<Paragraph>()
  var simulator = original.real_wiring.map(real => Simulator.new(real, []))
  loop {
    _ = make_chart(edit simulator, edit survey, checks, options) catch reason {
      :contradictory(switches) = reason else {
        output = if paragraphs.is_empty() { "" } else { opening(office, survey, paragraphs) }
        return Answer { exit_code: 4, output, problem: "gave up" }
      }

      clash = conflict.find(survey.known, switches, options.max_retries)
      set_aside =
        addresses(office, clash.entries.filter(entry => office.evidence.entries.has(entry)))
      names = report.device_names(office, set_aside)
      text = "{report.conflict_text(office, clash)}Set aside: {names}\n\n"
      paragraphs.push(Paragraph { set_aside, text })
      office.evidence.entries.retain(entry => not set_aside.has(entry.device))
      survey.replace_file(office.evidence.entries)
      continue
    }

    if test_the_rest(office, paragraphs, edit simulator, edit survey, options) { continue }
    output = opening(office, survey, paragraphs)
      + map_text(office, survey.known, options)
      + line_of_names(
        office,
        "Test frames show that these have moved",
        moved(original, survey.heard),
      )
    return Answer { exit_code: if paragraphs.is_empty() { 0 } else { 1 }, output }
  }
}

fn make_chart(
  edit simulator: Simulator?,
  edit survey: Survey,
  checks: [Device],
  options: Options,
) -> Chart {
  edit network = simulator else return Chart.new(survey.known, options.max_retries)
  max_frames = options.max_frames else survey.known.inventory.device_count
  with Network = edit network { survey.run(max_frames, options.max_retries, checks) }
}

// Has the devices that were set aside send a frame, if they haven't. Returns false if none did.
fn test_the_rest(
  office: Branch,
  paragraphs: [Paragraph],
  edit simulator: Simulator?,
  edit survey: Survey,
  options: Options,
) -> Bool {
  edit network = simulator else return false
  room = (options.max_frames else survey.known.inventory.device_count) - survey.senders.size
  untested = paragraphs
    .flat_map(paragraph => paragraph.set_aside)
    .filter(device => not survey.senders.has(device))
    .sorted_by(device => report.device_order(office, device))
  if room == 0 or untested.is_empty() { return false }
  with Network = edit network { survey.test(untested.first_items(room)) }
  true
}

// Maps a branch that has all that's known in its file, and none of the hosts that have no entry.
fn map_text(office: Branch, known: Evidence, options: Options) -> Text {
  Inventory { switch_count, device_count } = known.inventory
  everyone = List.filled_by(device_count, device => u32(device))
  learned = Set.of(known.entries.map(entry => entry.device))
  placed =
    everyone.filter(device => switch_count == 0 or device < switch_count or learned.has(device))
  entries = known.entries.map(entry => {
    Entry { ..entry, device: u32(placed.partition_point(device => device < entry.device)) }
  })

  rest = Evidence { inventory: Inventory { switch_count, device_count: placed.size }, entries }
  smaller = Branch {
    devices: office.devices.select(placed),
    ports: office.ports,
    evidence: rest,
    real_wiring: none,
  }

  found = Chart.new(rest, options.max_retries) catch _ { panic("the whole branch had a map") }
  written = Report.new(smaller, found)
  cables = if options.list { written.cable_list() } else { written.drawing() }
  left_off = everyone.filter(device => not placed.has(device))
  "{cables}\n{written.summary()}{line_of_names(office, "Left off the map", left_off)}"
}

fn moved(original: Branch, heard: [Entry]) -> List<Device> {
  ports = Map.of(heard, entry => ((entry.switch, entry.device), entry.port))
  addresses(original, original.evidence.entries.filter(entry => {
    ports.get((entry.switch, entry.device)) is some(port) and port != entry.port
  }))
}

fn line_of_names(office: Branch, title: Str, devices: [Device]) -> Text {
  sorted = devices.sorted_by(device => report.device_order(office, device))
  if sorted.is_empty() { "" } else { "{title}: {report.device_names(office, sorted)}\n" }
}

// Returns each address once, sorted as ports are.
fn addresses(office: Branch, entries: [Entry]) -> List<Device> {
  Set.of(entries.map(entry => entry.device))
    .keys()
    .sorted_by(device => report.device_order(office, device))
}

fn opening(office: Branch, survey: Survey, paragraphs: [Paragraph]) -> Text {
  sorted = paragraphs.sorted_by(paragraph => report.device_order(office, paragraph.set_aside[0]))
  report.frames_sent(office, survey.senders) + sorted.map(paragraph => paragraph.text).join("")
}
