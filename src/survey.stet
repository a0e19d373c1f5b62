// Maps a branch in rounds: deduce what's possible, send the frames that will teach the most, and
// collect what the switches learned.
import ./anchoring { Anchored, Anchoring }
import ./blame
import ./certainty { Knowledge }
import ./chart { Chart, NoChart, Verdict }
import ./digest { Digest, Excerpt, Scope }
import ./evidence { Device }
import ./frames { Frames }
import ./layout { Layout }
import ./solver { Retries }
import ./tables { Census, Stance, Tables }
import ./tester { Tester, broadcasters }
import ./wiring { Wiring }

// What stays the same from round to round.
type Survey { tables: read Tables, census: Census, max_frames: Size, max_retries: Size }

// Goes on from any frames that the tester has. Entries are only ever added, so if a frame shows
// that one was stale, the two are a conflict.
pub fn run(tables: Tables, edit tester: Tester, max_frames: Size, max_retries: Size) -> Chart {
  claim if succeeds { result.follows_from(tables, tester.frames) }
  claim tester.asked.size <= max(max_frames, (old tester.asked).size)
  claim tester.asked == old tester.asked + broadcasters()
  claim tester.frames.has_kept(old tester.frames)

  // With a limit of 0, the chart follows from just what was known before.
  claim if max_frames == 0 { identical(tester.frames, old tester.frames) }

  census = Census.new(tables) catch impossible {
    // The frames may have made an earlier switch's table impossible too.
    fail NoChart.contradictory(
      if tester.frames.any_heard() {
        blame.find_culprits(tables, tester.frames)
      } else {
        [impossible.switch]
      }
    )
  }

  survey = Survey { tables, census, max_frames, max_retries }
  match take survey.run_first_round(edit tester) {
    :finished(found) => found
    :digested(digest, scope) => survey.run_later_rounds(edit tester, digest, scope)
  }
}

// No scope means that nothing is in doubt any more.
type Progress = finished(Chart) | digested(Digest, Scope?)

// This is the only round that sees every entry in the file.
fn Survey.run_first_round(self, edit tester: Tester) -> Progress {
  claim if succeeds and result is :finished(found) { found.follows_from(@tables, tester.frames) }
  claim if succeeds and result is :digested(_, _) { tester.frames.any_heard() }
  claim tester.asked == old tester.asked + broadcasters()

  if take @map_by_search(edit tester) is some(map) {
    return @finish_first_round(edit tester, map, @tables)
  }

  Anchored { tables, stances } = Anchored.new(@tables, @census, tester.frames)
  order = layout.likely_order(stances, tables.inventory.switches())
  map = @lay_out(tester.frames, tables, stances, order)
  @finish_first_round(edit tester, map, tables)
}

// Returns none if a frame has been heard, which makes the search needless. So it only retries a
// guess if it can't get a frame from the anchor instead.
fn Survey.map_by_search(self, edit tester: Tester) -> Wiring? {
  claim if succeeds { (result is none) == tester.frames.any_heard() }
  claim tester.asked == old tester.asked + broadcasters()

  if tester.frames.any_heard() { return none }
  if tester.asked.size >= @max_frames { return @search(@max_retries) }
  @search(max_retries: 0) catch :undecided {
    tester.ask(tester.not_yet_asked([@census.anchor], @max_frames))
    if tester.frames.any_heard() { return none }
    @search(@max_retries)
  }
}

fn Survey.search(self, max_retries: Size) -> Wiring {
  var retries = Retries { left: max_retries }
  chart.map_of(solver.search_for_tree(@tables, @census, edit retries))
}

// The map was made from these tables, which imply all that has been collected.
fn Survey.finish_first_round(
  self,
  edit tester: Tester,
  take map: Wiring,
  tables: Tables,
) -> Progress {
  proved require tester.frames.any_heard() or identical(tables, @tables)

  knowledge = Knowledge.new(map, tables)
  verdict = Verdict.new(knowledge, tester.frames.any_heard())
  round = tester.not_yet_asked(verdict.next_senders, @max_frames)
  if round.is_empty() {
    return :finished(Chart.checked(map, verdict, @tables, tester.frames))
  }

  var digest = Digest.new(knowledge, verdict.doubts)
  scope = @test_and_digest(edit tester, round, verdict, edit digest)
  if not tester.frames.any_heard() {
    return :finished(Chart.checked(map, verdict, @tables, tester.frames))
  }

  :digested(digest, scope)
}

// Each round works with as few devices as it can.
fn Survey.run_later_rounds(
  self,
  edit tester: Tester,
  take digest: Digest,
  first_scope: Scope?,
) -> Chart {
  proved require tester.frames.any_heard()
  claim tester.asked == old tester.asked + broadcasters()

  var next_scope = first_scope, anchoring = Anchoring.new(@tables, @census)
  while next_scope is some(wanted) {
    scope: Scope = if tester.asked.size < @max_frames { wanted } else { :whole }
    excerpt = digest.excerpt(scope)
    map = @lay_out_excerpt(tester.frames, excerpt, edit anchoring)
    knowledge = Knowledge.new(map, excerpt.tables)
    verdict = Verdict.new(knowledge, has_heard_a_frame: true)
    round =
      tester.not_yet_asked(verdict.next_senders.map(device => excerpt.devices[device]), @max_frames)
    if scope is :placing and not round.any(device => @tables.inventory.is_switch(device)) {
      next_scope = :doubts
    } else if round.is_empty() {
      if scope is :whole { return Chart.checked(map, verdict, @tables, tester.frames) }
      next_scope = if verdict.next_senders.is_empty() { none } else { :whole }
    } else {
      digest.update(excerpt, knowledge, verdict.doubts)
      next_scope = @test_and_digest(edit tester, round, verdict, edit digest)
        else if scope is :placing { :doubts } else { none }
    }
  }

  map = @lay_out_excerpt(tester.frames, digest.excerpt(:whole), edit anchoring)
  Chart.checked(map, Verdict.settled(map), @tables, tester.frames)
}

// Returns the next round's scope, or none if every device that the verdict doubts has been heard.
fn Survey.test_and_digest(
  self,
  edit tester: Tester,
  round: [Device],
  verdict: Verdict,
  edit digest: Digest,
) -> Scope? {
  proved require (tester.asked + round).all_distinct(device => device)
  claim tester.asked == old tester.asked + round and broadcasters() == round

  earlier_count = tester.frames.senders.size
  tester.ask(round)
  scope = digest.add_frames(tester.frames, from: earlier_count)
  if tester.frames.senders.size - earlier_count == verdict.doubts.count(count => count > 0) {
    return none
  }

  if @tables.inventory.is_switch(round[0]) { scope } else { scope.or_wider(:doubts) }
}

fn Survey.lay_out_excerpt(
  self,
  frames: Frames,
  excerpt: Excerpt,
  edit anchoring: Anchoring,
) -> Wiring {
  proved require frames.any_heard()

  every_stance = anchoring.stances(frames)
  stances =
    excerpt.devices[..excerpt.tables.inventory.switch_count].map(switch => every_stance[switch])
  @lay_out(frames, excerpt.tables, stances, excerpt.likely_order(stances))
}

// The tables have to imply all that was collected about their devices.
fn Survey.lay_out(
  self,
  frames: Frames,
  tables: Tables,
  stances: [Stance],
  order: [Device],
) -> Wiring {
  proved require frames.any_heard()

  Layout.new(tables, stances, order).wiring() catch _ {
    fail NoChart.contradictory(blame.find_culprits(@tables, frames))
  }
}
