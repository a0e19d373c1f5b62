// The plain version of `wiremap map --keep-going`. It deletes entries from the file, as a person
// would, and tries again.
import ./branch { Branch }
import ./chart { Chart }
import ./conflict
import ./evidence { Device, Entry }
import ./mapper { Answer, Options }
import ./network { Network, Simulator }
import ./report { Report }
import ./survey { Survey }

data Paragraph { first_set_aside: Device, text: Text }

pub fn map(original: Branch, options: Options) -> Answer {
  var office = copy original, survey = Survey.new(original.evidence), paragraphs = List<Paragraph>()
  var simulator = original.real_wiring.map(real => Simulator.new(real, []))
  loop {
    found = make_chart(edit simulator, edit survey, options) catch reason {
      :contradictory(switches) = reason else {
        output = if paragraphs.is_empty() { "" } else { opening(office, survey, paragraphs) }
        return Answer { exit_code: 4, output, problem: "gave up" }
      }

      clash = conflict.find(survey.known, switches, options.max_retries)
      set_aside =
        addresses(office, clash.entries.filter(entry => office.evidence.entries.has(entry)))
      names = report.device_names(office, set_aside)
      text = "{report.conflict_text(office, clash)}Set aside: {names}\n\n"
      paragraphs.push(Paragraph { first_set_aside: set_aside[0], text })
      office.evidence.entries.retain(entry => not set_aside.has(entry.device))
      survey.replace_file(office.evidence.entries)
      continue
    }

    written = Report.new(office, found)
    cables = if options.list { written.cable_list() } else { written.drawing() }
    output = "{opening(office, survey, paragraphs)}{cables}\n{written.summary()}"
    return Answer { exit_code: if paragraphs.is_empty() { 0 } else { 1 }, output }
  }
}

fn make_chart(edit simulator: Simulator?, edit survey: Survey, options: Options) -> Chart {
  edit network = simulator else return Chart.new(survey.known, options.max_retries)
  max_frames = options.max_frames else survey.known.inventory.device_count
  with Network = edit network { survey.run(max_frames, options.max_retries) }
}

// Returns each address once, sorted as ports are.
fn addresses(office: Branch, entries: [Entry]) -> List<Device> {
  Set.of(entries.map(entry => entry.device))
    .keys()
    .sorted_by(device => report.device_order(office, device))
}

fn opening(office: Branch, survey: Survey, paragraphs: [Paragraph]) -> Text {
  sorted = paragraphs.sorted_by(paragraph => report.device_order(office, paragraph.first_set_aside))
  report.frames_sent(office, survey.senders) + sorted.map(paragraph => paragraph.text).join("")
}
