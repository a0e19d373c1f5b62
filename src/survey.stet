// Maps a branch in rounds: deduce what's possible, send the frames that will teach the most, and
// collect what the switches learned.
import ./anchoring { Anchored, Anchoring }
import ./blame
import ./certainty { Knowledge }
import ./chart { Chart, NoChart, Verdict }
import ./digest { Digest, Excerpt, Scope }
import ./evidence { Device }
import ./frames { Frames }
import ./layout { Layout }
import ./network { Network }
import ./solver { Retries }
import ./tables { Census, Stance, Tables }
import ./wiring { Wiring }

// Entries are only ever added. If a frame shows that one was stale, the two are a conflict.
pub type Survey {
  pub readonly tables: read Tables,
  pub readonly frames: Frames = Frames.new(),
  pub readonly senders: List<Device> = [],
}
  // No device is asked twice.
  claim @senders.all_distinct(sender => sender)

// The devices that have been asked to broadcast during the call that a claim is about, in order.
pub spec fn broadcasters() -> [Device] { Network.broadcast.calls.map(call => call.args.sender) }

// A run that begins with these checks has room for them all.
pub spec fn can_all_be_sent(checks: [Device], max_frames: Int) -> Bool {
  checks.all_distinct(device => device) and checks.size <= max_frames
}

pub fn Survey.new(tables: Tables) -> Survey { Survey { tables } }

// Goes on from an earlier survey's frames, with tables that may not be the same.
pub fn Survey.resume(tables: Tables, take frames: Frames, take senders: List<Device>) -> Survey {
  proved require senders.all_distinct(sender => sender)

  Survey { tables, frames, senders }
}

// The devices in `checks` are asked first, whatever the tables say, unless they've been asked
// before.
pub fn Survey.run(edit self, max_frames: Size, max_retries: Size, checks: [Device] = []) -> Chart {
  claim if succeeds { result.follows_from(@tables, @frames) }
  claim @senders.size <= max(max_frames, (old @senders).size)
  claim @senders == old @senders + broadcasters()
  claim @frames.has_kept(old @frames)

  // With a limit of 0, the chart follows from just what was known before.
  claim if max_frames == 0 { identical(@frames, old @frames) }

  // The checks go out first and in order, even if the run ends in a conflict.
  claim if (old @senders).is_empty() and can_all_be_sent(checks, max_frames) {
    @senders.starts_with(checks)
  }

  if not checks.is_empty() { @test(@not_yet_asked(checks, max_frames)) }
  census = Census.new(@tables) catch impossible {
    // The checks may have made an earlier switch's table impossible too.
    fail NoChart.contradictory(
      if @frames.any_heard() { blame.find_culprits(@tables, @frames) } else { [impossible.switch] }
    )
  }

  match take @run_first_round(census, max_frames, max_retries) {
    :finished(found) => found
    :digested(digest, scope) => @run_later_rounds(digest, scope, census, max_frames)
  }
}

// No scope means that nothing is in doubt any more.
type Progress = finished(Chart) | digested(Digest, Scope?)

// This is the only round that sees every entry in the file.
fn Survey.run_first_round(
  edit self,
  census: Census,
  max_frames: Size,
  max_retries: Size,
) -> Progress {
  claim if succeeds and result is :finished(found) { found.follows_from(@tables, @frames) }
  claim if succeeds and result is :digested(_, _) { @frames.any_heard() }
  claim @senders == old @senders + broadcasters()

  // One frame from the anchor makes guessing needless, so don't search while one can be sent.
  var first_map: Wiring? = none
  if not @frames.any_heard() {
    may_ask = @senders.size < max_frames
    first_map = @search(census, if may_ask { 0 } else { max_retries }) catch :undecided {
      if not may_ask { fail NoChart.undecided }
      if not @senders.has(census.anchor) { @test([census.anchor]) }
      if not @frames.any_heard() { some(@search(census, max_retries)) } else { none }
    }
  }

  anchored = if first_map is none { some(Anchored.new(@tables, census, @frames)) } else { none }
  tables = anchored?.tables else @tables
  map = take first_map else {
    stances = anchored?.stances else panic("a frame was heard")
    @lay_out(tables, stances, layout.likely_order(stances, tables.inventory.switches()))
  }

  knowledge = Knowledge.new(map, tables)
  verdict = Verdict.new(knowledge, @frames.any_heard())
  senders = @not_yet_asked(verdict.next_senders, max_frames)
  if senders.is_empty() {
    return :finished(Chart.checked(map, verdict, @tables, @frames))
  }

  var digest = Digest.new(knowledge, verdict.doubts)
  scope = @test_and_digest(senders, verdict, edit digest)
  if not @frames.any_heard() {
    return :finished(Chart.checked(map, verdict, @tables, @frames))
  }

  :digested(digest, scope)
}

fn Survey.search(self, census: Census, max_retries: Size) -> Wiring {
  var retries = Retries { left: max_retries }
  chart.map_of(solver.search_for_tree(@tables, census, edit retries))
}

// Each round works with as few devices as it can.
fn Survey.run_later_rounds(
  edit self,
  take digest: Digest,
  first_scope: Scope?,
  census: Census,
  max_frames: Size,
) -> Chart {
  proved require @frames.any_heard()
  claim @senders == old @senders + broadcasters()

  var next_scope = first_scope, anchoring = Anchoring.new(@tables, census)
  while next_scope is some(wanted) {
    scope: Scope = if @senders.size < max_frames { wanted } else { :whole }
    excerpt = digest.excerpt(scope)
    map = @lay_out_excerpt(excerpt, edit anchoring)
    knowledge = Knowledge.new(map, excerpt.tables)
    verdict = Verdict.new(knowledge, has_heard_a_frame: true)
    senders =
      @not_yet_asked(verdict.next_senders.map(sender => excerpt.devices[sender]), max_frames)
    if scope is :placing and not senders.any(sender => @tables.inventory.is_switch(sender)) {
      next_scope = :doubts
    } else if senders.is_empty() {
      if scope is :whole { return Chart.checked(map, verdict, @tables, @frames) }
      next_scope = if verdict.next_senders.is_empty() { none } else { :whole }
    } else {
      digest.update(excerpt, knowledge, verdict.doubts)
      next_scope = @test_and_digest(senders, verdict, edit digest)
        else if scope is :placing { :doubts } else { none }
    }
  }

  map = @lay_out_excerpt(digest.excerpt(:whole), edit anchoring)
  Chart.checked(map, Verdict.settled(map), @tables, @frames)
}

fn Survey.not_yet_asked(self, wanted: [Device], max_frames: Size) -> List<Device> {
  claim (@senders + result).all_distinct(sender => sender)
  claim @senders.size + result.size <= max(max_frames, @senders.size)

  // Only the limit keeps a wanted device from being asked.
  claim @senders.size + result.size >= max_frames
    or every sender in wanted { @senders.has(sender) or result.has(sender) }

  claim if @senders.is_empty() and can_all_be_sent(wanted, max_frames) { result == wanted }

  var asked = Set.of(@senders), senders = List<Device>()
  for sender in wanted {
    if @senders.size + senders.size >= max_frames { break }
    if asked.add(sender) { senders.push(sender) }
  }

  senders
}

// Returns the next round's scope, or none if every device that the verdict doubts has been heard.
fn Survey.test_and_digest(
  edit self,
  senders: [Device],
  verdict: Verdict,
  edit digest: Digest,
) -> Scope? {
  proved require (@senders + senders).all_distinct(sender => sender)
  claim @senders == old @senders + senders and broadcasters() == senders

  earlier_count = @frames.senders.size
  @test(senders)
  scope = digest.add_frames(@frames, from: earlier_count)
  if @frames.senders.size - earlier_count == verdict.doubts.count(count => count > 0) {
    return none
  }

  if @tables.inventory.is_switch(senders[0]) { scope } else { scope.or_wider(:doubts) }
}

fn Survey.lay_out_excerpt(self, excerpt: Excerpt, edit anchoring: Anchoring) -> Wiring {
  proved require @frames.any_heard()

  every_stance = anchoring.stances(@frames)
  stances =
    excerpt.devices[..excerpt.tables.inventory.switch_count].map(switch => every_stance[switch])
  @lay_out(excerpt.tables, stances, excerpt.likely_order(stances))
}

// The tables have to imply all that was collected about their devices.
fn Survey.lay_out(self, tables: Tables, stances: [Stance], order: [Device]) -> Wiring {
  proved require @frames.any_heard()

  Layout.new(tables, stances, order).wiring() catch _ {
    fail NoChart.contradictory(blame.find_culprits(@tables, @frames))
  }
}

fn Survey.test(edit self, senders: [Device]) {
  proved require (@senders + senders).all_distinct(sender => sender)
  claim @senders == old @senders + senders
  claim broadcasters() == senders
  claim @frames.has_kept(old @frames)

  if senders.is_empty() { return }
  for sender in senders { Network.broadcast(sender) }
  @senders.extend(senders)
  @frames.collect(senders)
}
