// Tests the marks on branches that are too large to list the trees of, and whose bit sets have
// several words. For each port that a device might be behind in place of the map's, the solver is
// asked for a tree that has it there. The solver uses no bit sets, and none of the rules for marks.
import ./branch { Branch }
import ./chart { Chart }
import ./evidence { Device, Entry, Port }
import ./generate { Recipe }
import ./network { Network, Simulator }
import ./samples
import ./solver { Retries }
import ./survey
import ./tables { Tables }
import ./tester { Tester }
import ./wiring { Position, Wiring }

fn attached_to(map: Wiring, at: Position) -> List<Position> {
  var attached = List<Position>()
  map.find_attached(at, edit attached)
  attached
}

data Marked { map: read Wiring, is_certain: [Bool] }

fn Marked.has_certain_cable(self, at: Position) -> Bool {
  @map.is_switch_at(at) and attached_to(@map, at).any(other => @is_certain[max(at, other)])
}

// Returns the devices from a switch out to the next ones that have a certain cable. If two such
// switches have each other's places right, what's beyond one follows for the other.
fn Marked.devices_around(self, start: Position) -> List<Device> {
  var devices = List<Device>(), pending: List<(Position, Position)> = [(start, start)]
  while pending.pop() is some((from, at)) {
    if at != start and not @map.is_hub_at(at) { devices.push(@map.places[at].node) }
    if at != start and @has_certain_cable(at) { continue }
    for other in attached_to(@map, at) {
      if other != from { pending.push((at, other)) }
    }
  }

  devices
}

const unused_port: Port = 9999

// Returns the entries that would each put some device elsewhere, as seen from a switch that has a
// certain cable. A tree that lacks a certain cable has to agree with one of them.
fn Marked.other_places(self, known: Tables) -> List<Entry> {
  var entries = List<Entry>()
  for switch in known.inventory.switches() {
    at = @map.positions[switch]
    if not @has_certain_cable(at) { continue }
    ports = Set.of(known.runs_of(switch).map(run => run.port)).keys() + [unused_port]
    for device in @devices_around(at) {
      if known.port_of(switch, device) is not none { continue }
      mapped = @map.ports_toward(device)[switch]
      for port in ports {
        if port != mapped { entries.push(Entry { switch, port, device }) }
      }
    }
  }

  entries
}

fn solver_finds_tree(known: Tables, entry: Entry) -> Bool {
  var retries = Retries { left: 10_000 }
  outcome = solver.solve(known.plus([entry]), edit retries)
  expect outcome is not :undecided
  outcome is :solved(_)
}

// Stops the survey at a few limits, from 0 up to all the frames that it wants.
fn for_some_limits(office: Branch, check: fn(Chart, Tables)) {
  var limits: List<Size?> = [none]
  while limits.pop() is some(limit) {
    max_frames = limit else office.tables.inventory.device_count
    var tester = Tester.new()
    real = office.real_wiring else return
    chart = with Network = Simulator.new(real) {
      survey.run(office.tables, edit tester, max_frames, max_retries: 10_000)
    } catch :contradictory(_) {
      return
    }

    check(chart, office.tables.plus(tester.frames.entries()))
    needed = tester.asked.size
    if limit is none { limits = [0, needed / 2, max(needed - 2, 0)] }
  }
}

fn expect_no_rivals(file: Str) {
  for_some_limits(branch.parse(file), (chart, known) => {
    marked = Marked { map: chart.map, is_certain: chart.is_certain }
    expect marked.other_places(known).first_where(entry => solver_finds_tree(known, entry)) is none
  })
}

test "no tree lacks a certain cable of a generated branch of over 64 switches" (seed: u32) {
  set_time_limit(120s)
  recipe = Recipe {
    switches: 65 + Int(seed) % 71,
    hosts: 200 + Int(seed) % 401,
    hub_percent: Int(seed) % 31,
    kept_percent: 100 - Int(seed) % 23,
    seed,
  }

  expect_no_rivals(generate.branch_file(recipe))
}

test "no tree lacks a certain cable of an odd branch" (seed: u32) {
  set_time_limit(120s)
  expect_no_rivals(samples.branch_file(seed, max_switches: 80))
}

test "the search for rivals finds one if guesses are marked certain" {
  recipe = Recipe { switches: 70, hosts: 400, seed: each(1..4) }
  for_some_limits(branch.parse(generate.branch_file(recipe)), (chart, known) => {
    all_marks = List.filled(chart.is_certain.size, true)
    places = Marked { map: chart.map, is_certain: all_marks }.other_places(known)
    expect places.any(entry => solver_finds_tree(known, entry)) == chart.is_certain[1..].has(false)
  })
}
