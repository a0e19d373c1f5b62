// Maps a branch in rounds: deduce what's possible, send the frames that will teach the most, and
// collect what the switches learned.
import ./anchoring
import ./certainty { Knowledge }
import ./chart { Chart, NoChart, Verdict }
import ./digest { Digest }
import ./evidence { Device, Entry }
import ./frames { Frames }
import ./layout { Layout }
import ./network { Network }
import ./solver { Retries }
import ./tables { Census, Tables }
import ./wiring { Wiring }

// Entries are only ever added. If a frame shows that one was stale, the two are a conflict.
pub type Survey {
  pub readonly tables: read Tables,
  pub readonly frames: Frames = Frames.new(),
  pub readonly senders: List<Device> = [],
}

pub fn Survey.new(tables: Tables) -> Survey { Survey { tables } }

// Returns all that these switches are known to have learned, in the order that it was collected.
pub fn Survey.entries_of(self, switches: [Device]) -> List<Entry> {
  is_wanted = Set.of(switches)
  var entries = @tables.entries_of(switch => is_wanted.has(switch))
  is_sender = Set.of(@frames.senders)
  collected = Set.of(entries.filter(entry => is_sender.has(entry.device)))
  for entry in @frames.entries_of(switch => is_wanted.has(switch)) {
    if not collected.has(entry) { entries.push(entry) }
  }

  entries
}

pub fn Survey.run(edit self, max_frames: Size, max_retries: Size) -> Chart {
  tested claim if succeeds { result.map.explains_all(@tables) }
  tested claim if succeeds {
    every entry in @frames.entries() { result.map.explains(entry) }
  }

  tested claim @senders.size <= max(max_frames, (old @senders).size)
  tested claim Network.broadcast.calls.size == @senders.size - (old @senders).size
  tested claim @frames.senders.starts_with(old @frames.senders)

  census = Census.new(@tables) catch impossible { fail NoChart.contradictory([impossible.switch]) }
  var latest: Digest? = none
  loop {
    // One frame from the anchor makes guessing needless, so don't search while one can be sent.
    may_ask_anchor = @senders.size < max_frames and not @senders.has(census.anchor)
    tables = latest?.tables() else @tables.plus(@frames.entries())
    map = @find_map(
      tables,
      census,
      latest,
      if may_ask_anchor { 0 } else { max_retries },
    ) catch :undecided {
      if not may_ask_anchor { fail NoChart.undecided }
      @test([census.anchor])
      continue
    }

    knowledge = Knowledge.new(map, tables)
    verdict = Verdict.new(knowledge)
    asked = Set.of(@senders)
    senders = verdict.next_senders.filter(sender => not asked.has(sender))
    if senders.is_empty() or @senders.size >= max_frames {
      return Chart.checked(map, verdict, @tables, @frames)
    }

    var next = Digest.new(knowledge)
    heard_count = @frames.senders.size
    @test(senders.first_items(max_frames - @senders.size))
    next.add_frames(@frames, from: heard_count)
    latest = next
  }
}

// `tables` has to imply all that was collected.
fn Survey.find_map(
  self,
  tables: Tables,
  census: Census,
  latest: Digest?,
  max_retries: Size,
) -> Wiring {
  var retries = Retries { left: max_retries }
  if @frames.senders.is_empty() {
    return chart.map_of(solver.search_for_tree(@tables, census, edit retries))
  }

  stances = anchoring.stances(@tables, census, @frames)
  order = latest?.likely_order(stances)
    else layout.likely_order(stances, List.filled_by(stances.size, switch => u32(switch)))
  Layout.new(tables, stances, order).wiring() catch _ {
    // Which switches are blamed depends on the entries themselves, and not just what they imply.
    _ = chart.map_of(solver.solve(@tables.plus(@frames.entries()), edit retries))
    panic("entries that imply a contradiction are contradictory")
  }
}

fn Survey.test(edit self, senders: [Device]) {
  tested claim @senders == old @senders + senders
  tested claim Network.broadcast.calls.size == senders.size
  tested claim @frames.senders.starts_with(old @frames.senders)

  for sender in senders { Network.broadcast(sender) }
  @senders.extend(senders)
  @frames.collect(senders)
}
