// Maps a branch in rounds: deduce what's possible, send the frames that will teach the most, and
// collect what the switches learned.
import ./anchoring
import ./certainty { Knowledge }
import ./chart { Chart, NoChart, Verdict }
import ./digest { Digest, Excerpt, Scope }
import ./evidence { Device, Entry }
import ./frames { Frames }
import ./layout { Layout }
import ./network { Network }
import ./solver { Retries }
import ./tables { Census, Tables }
import ./wiring { Wiring }

// Entries are only ever added. If a frame shows that one was stale, the two are a conflict.
pub type Survey {
  pub readonly tables: read Tables,
  pub readonly frames: Frames = Frames.new(),
  pub readonly senders: List<Device> = [],
}

pub fn Survey.new(tables: Tables) -> Survey { Survey { tables } }

// Returns all that these switches are known to have learned, in the order that it was collected.
pub fn Survey.entries_of(self, switches: [Device]) -> List<Entry> {
  is_wanted = Set.of(switches)
  var entries = @tables.entries_of(switch => is_wanted.has(switch))
  is_sender = Set.of(@frames.senders)
  collected = Set.of(entries.filter(entry => is_sender.has(entry.device)))
  for entry in @frames.entries_of(switch => is_wanted.has(switch)) {
    if not collected.has(entry) { entries.push(entry) }
  }

  entries
}

pub fn Survey.run(edit self, max_frames: Size, max_retries: Size) -> Chart {
  tested claim if succeeds { result.map.explains_all(@tables) }
  tested claim if succeeds {
    every entry in @frames.entries() { result.map.explains(entry) }
  }

  tested claim @senders.size <= max(max_frames, (old @senders).size)
  tested claim Network.broadcast.calls.size == @senders.size - (old @senders).size
  tested claim @frames.senders.starts_with(old @frames.senders)

  census = Census.new(@tables) catch impossible { fail NoChart.contradictory([impossible.switch]) }
  loop {
    // One frame from the anchor makes guessing needless, so don't search while one can be sent.
    may_ask_anchor = @senders.size < max_frames and not @senders.has(census.anchor)
    with_frames = if @frames.senders.is_empty() {
      none
    } else {
      some(@tables.plus(@frames.entries()))
    }

    tables = with_frames else @tables
    map = @first_map(
      tables,
      census,
      if may_ask_anchor { 0 } else { max_retries },
    ) catch :undecided {
      if not may_ask_anchor { fail NoChart.undecided }
      @test([census.anchor])
      continue
    }

    knowledge = Knowledge.new(map, tables)
    verdict = Verdict.new(knowledge, not @frames.senders.is_empty())
    senders = @not_yet_asked(verdict.next_senders, max_frames)
    if senders.is_empty() { return Chart.checked(map, verdict, @tables, @frames) }

    var digest = Digest.new(knowledge, verdict.doubts)
    scope = @test_and_digest(senders, verdict, edit digest)
    if not @frames.senders.is_empty() { return @continue_from(digest, scope, census, max_frames) }
  }
}

// Runs the later rounds, each on as few devices as it can. No scope means that nothing's in doubt.
fn Survey.continue_from(
  edit self,
  take digest: Digest,
  first_scope: Scope?,
  census: Census,
  max_frames: Size,
) -> Chart {
  var next_scope = first_scope
  while next_scope is some(wanted) {
    scope: Scope = if @senders.size < max_frames { wanted } else { :whole }
    excerpt = digest.excerpt(scope)
    map = @anchored_map(excerpt.tables, census, digest)
    knowledge = Knowledge.new(map, excerpt.tables)
    verdict = Verdict.new(knowledge, has_heard_a_frame: true)
    senders =
      @not_yet_asked(verdict.next_senders.map(sender => excerpt.devices[sender]), max_frames)
    if scope is :switches and not senders.any(sender => @tables.inventory.is_switch(sender)) {
      next_scope = :doubts
    } else if senders.is_empty() {
      if scope is :whole { return Chart.checked(map, verdict, @tables, @frames) }
      next_scope = if verdict.next_senders.is_empty() { none } else { :whole }
    } else {
      digest.update(excerpt, knowledge, verdict.doubts)
      next_scope = @test_and_digest(senders, verdict, edit digest)
        else if scope is :switches { :doubts } else { none }
    }
  }

  map = @anchored_map(digest.excerpt(:whole).tables, census, digest)
  Chart.checked(map, Verdict.settled(map), @tables, @frames)
}

fn Survey.not_yet_asked(self, wanted: [Device], max_frames: Size) -> List<Device> {
  asked = Set.of(@senders)
  var senders = wanted.filter(sender => not asked.has(sender))
  senders.truncate(max(max_frames - @senders.size, 0))
  senders
}

// Returns the next round's scope, or none if every device that the verdict doubts has been heard.
fn Survey.test_and_digest(
  edit self,
  senders: [Device],
  verdict: Verdict,
  edit digest: Digest,
) -> Scope? {
  earlier_count = @frames.senders.size
  @test(senders)
  digest.add_frames(@frames, from: earlier_count)
  if @frames.senders.size - earlier_count == verdict.doubts.count(count => count > 0) {
    return none
  }

  if @tables.inventory.is_switch(senders[0]) { :switches } else { :doubts }
}

// The tables have to hold all that was collected.
fn Survey.first_map(self, tables: Tables, census: Census, max_retries: Size) -> Wiring {
  if not @frames.senders.is_empty() { return @anchored_map(tables, census, none) }
  var retries = Retries { left: max_retries }
  chart.map_of(solver.search_for_tree(tables, census, edit retries))
}

// A frame has to have been heard. The tables have to imply all that was collected of their devices.
fn Survey.anchored_map(self, tables: Tables, census: Census, digest: read Digest?) -> Wiring {
  stances = anchoring.stances(@tables, census, @frames)
  order = digest?.likely_order(stances)
    else layout.likely_order(stances, List.filled_by(stances.size, switch => u32(switch)))
  Layout.new(tables, stances, order).wiring() catch _ {
    // Which switches are blamed depends on the entries themselves, and not just what they imply.
    var retries = Retries { left: 0 }
    _ = chart.map_of(solver.solve(@tables.plus(@frames.entries()), edit retries))
    panic("entries that imply a contradiction are contradictory")
  }
}

fn Survey.test(edit self, senders: [Device]) {
  tested claim @senders == old @senders + senders
  tested claim Network.broadcast.calls.size == senders.size
  tested claim @frames.senders.starts_with(old @frames.senders)

  for sender in senders { Network.broadcast(sender) }
  @senders.extend(senders)
  @frames.collect(senders)
}
