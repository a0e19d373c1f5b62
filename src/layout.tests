import ./branch
import ./tables { Census }

// Lays out tables in which every switch's uplink is the port called up, and lists the cables.
fn cables_of(text: Str) -> List<Text> {
  parsed = branch.parse(text)
  inventory = parsed.tables.inventory
  tables = parsed.tables
  census = Census.new(tables) catch _ { return ["impossible"] }
  switches = List.filled_by(inventory.switch_count, switch => u32(switch))
  stances = switches.map(switch => {
    uplink = tables.runs_of(switch).first_where(run => parsed.ports.text(run.port) == "up")?.port
    tables.stance(census, switch, uplink)
  })

  tree = Layout.new(tables, stances, switches).wiring()
  expect Layout.new(tables, stances, switches.reversed()).wiring() == tree
  expect tree.agrees_with(tables)
  names = tree.places.map(place => {
    if place.node < inventory.device_count { "{parsed.devices.text(place.node)}" } else { "hub" }
  })

  List
    .filled_by(names.size - 1, at => "{names[tree.places[at + 1].parent]}-{names[at + 1]}")
    .sorted()
}

test "a switch hangs from the port that has its hosts" {
  expect cables_of(
    "table core up r\ntable core 1 a b\ntable edge up r\ntable edge 1 a\ntable edge 2 b"
  ) == ["core-edge", "core-r", "edge-a", "edge-b"]
}

test "the switch with the most below it needn't be the head" {
  expect cables_of(
    "table core up r\ntable core 1 a b\ntable edge 1 a\ntable edge 2 b\ntable edge 3 c"
  ) == ["core-edge", "core-r", "edge-a", "edge-b", "edge-c"]
}

test "a hub appears only where one is needed" {
  expect cables_of("table core 1 a b") == ["core-hub", "hub-a", "hub-b"]
  expect cables_of("table core 1 a edge") == ["core-hub", "hub-a", "hub-edge"]
  expect cables_of("table core 1 a edge\nswitch edge") == ["core-edge", "edge-a"]
  expect cables_of("table core 1 a edge\ntable edge up a") == ["core-hub", "hub-a", "hub-edge"]
}

test "two switches that are each below the other are stuck" {
  expect cables_of("table a 1 b\ntable b 1 a\ntable c 1 d") fails Stuck { switches: [0, 1] }
}

test "a table can repeat an entry, but can't contradict itself" {
  expect cables_of("table core 1 a a\ntable core 1 a") == ["core-a"]
  expect cables_of("table core 1 a\ntable core 2 a") == ["impossible"]
  expect cables_of("table core 1 core") == ["impossible"]
}
