import ./branch
import ./generate { Recipe }
import ./model
import ./network { Deaf, Network, Simulator }
import ./wiring { Turn, Wiring }

// Maps a branch from its tables alone, as the mapper does if the file has no `cable` lines.
pub fn chart_without_frames(tables: Tables, max_retries: Size) -> Chart {
  var tester = Tester.new()
  with Network = Deaf {} { run(tables, edit tester, 0, max_retries) }
}

pub fn is_real(map: Wiring, world: model.World) -> Bool {
  map.agrees_with(world.full_tables()) and map.places.size == world.real_wiring().places.size
}

test "with enough frames, the map is the real wiring and all of it is certain" (seed: u32) {
  world = model.random_world(seed)
  real = world.real_wiring()
  with Network = Simulator.new(real) {
    tables = world.evidence.tables()
    var tester = Tester.new()
    chart = run(tables, edit tester, max_frames: 100, max_retries: 0)
    expect is_real(chart.map, world) and not chart.is_certain[1..].has(false)
    expect Network.broadcast.calls.map(call => call.args.sender) == tester.asked
    expect Set.of(tester.asked).size == tester.asked.size
  }
}

test "the limit on frames is kept, and what's certain by then is real" (seed: u32, pick: u8) {
  world = model.random_world(seed)
  max_frames = Int(pick) % 3
  real = world.real_wiring()
  with Network = Simulator.new(real) {
    tables = world.evidence.tables()
    var tester = Tester.new()
    chart = run(tables, edit tester, max_frames, max_retries: 10_000)
    expect Network.broadcast.calls.size <= max_frames
    expect chart.map.agrees_with(tables.plus(tester.frames.entries()))
    if chart.is_certain[1..].has(false) {
      expect tester.asked.size == max_frames and not chart.next_senders.is_empty()
    } else {
      expect is_real(chart.map, world) and chart.next_senders.is_empty()
    }
  }
}

test "full tables need no frames" (seed: u32) {
  world = model.random_world(seed)
  real = world.real_wiring()
  with Network = Simulator.new(real) {
    tables = world.full_tables()
    var tester = Tester.new()
    expect is_real(run(tables, edit tester, max_frames: 100, max_retries: 0).map, world)
    expect Network.broadcast never called
  }
}

test "a stale entry is kept, so it's either on the map or in a conflict" (seed: u32) {
  world = model.random_world(seed, stale_count: 1)
  tables = world.evidence.tables()
  var tester = Tester.new()
  chart = with Network = Simulator.new(world.real_wiring()) {
    run(tables, edit tester, max_frames: 100, max_retries: 0)
  } catch :contradictory(switches) {
    expect not world.can_explain(blame.entries_of(tables, tester.frames, switches))
    return
  }

  expect chart.map.agrees_with(tables.plus(tester.frames.entries()))
}

// Loses the frames of some devices.
type Lossy { simulator: Simulator, is_lost: List<Bool> }

Lossy is Network {
  fn broadcast(edit self, sender: Device) {
    if @is_lost[sender] { return }
    with Network = edit @simulator { Network.broadcast(sender) }
  }

  fn look_up(self, sender: Device) -> List<u32?>? {
    with Network = copy @simulator { Network.look_up(sender) }
  }

  fn compare(self, sender: Device, earlier: Device, edit turns: List<Turn>) -> Bool {
    with Network = copy @simulator { Network.compare(sender, earlier, edit turns) }
  }
}

// Stops the survey after each number of frames. The entries that count are worked out from the
// model's real tree, and not taken from the survey.
fn expect_only_forced_marks(world: model.World, is_lost: [Bool]) {
  tables = world.evidence.tables()
  for max_frames in 1..=tables.inventory.device_count {
    var tester = Tester.new()
    lossy = Lossy { simulator: Simulator.new(world.real_wiring()), is_lost: is_lost.list() }
    chart = with Network = take lossy {
      some(run(tables, edit tester, max_frames, max_retries: 10_000)) catch :contradictory(_) {
        none
      }
    }

    heard = world.entries_from(tester.asked.filter(device => not is_lost[device]))
    known = model.Evidence { ..world.evidence, entries: world.evidence.entries + heard }
    expect (chart is not none) == world.can_explain(known.entries)
    found = chart else return
    for at, is_forced in world.forced_cables(found.map, known) {
      expect is_forced or not found.is_certain[at]
    }

    if tester.asked.size < max_frames { return }
  }
}

test "after any number of frames, a certain cable is in every tree that agrees" (
  seed: u32,
  is_stale: Bool,
) {
  expect_only_forced_marks(model.random_world(seed, Int(is_stale)), [false; 6])
}

test "a frame that's lost makes no cable certain" (seed: u32, is_lost: [Bool; 6]) {
  expect_only_forced_marks(model.random_world(seed), is_lost)
}

test "if the switches learn nothing, nobody is asked twice" (seed: u32) with Network = Deaf {} {
  tables = model.random_world(seed).evidence.tables()
  var tester = Tester.new()
  _ = run(tables, edit tester, max_frames: 100, max_retries: 10_000)
  expect Set.of(tester.asked).size == Network.broadcast.calls.size
}

test "however thin the tables, a round leaves only a few entries for each device" (seed: u32) {
  for kept_percent in [0, Int(seed) % 11, Int(seed) % 101] {
    recipe = Recipe { switches: 100, hosts: 2500, kept_percent, seed }
    office = branch.parse(generate.branch_file(recipe))
    real = office.real_wiring else panic("a generated branch has cables")
    var tester = Tester.new()
    census = Census.new(office.tables)
    survey = Survey { tables: office.tables, census, max_frames: 2600, max_retries: 0 }
    progress = with Network = Simulator.new(real) { survey.run_first_round(edit tester) }

    // A frame gives each of the 100 switches an entry.
    :digested(digest, _) = progress else continue
    expect digest.excerpt(:whole).tables.entries().size <= 15 * 2600
  }
}
