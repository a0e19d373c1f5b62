// Makes up branch files with all that `generate` leaves out: chains, hubs among the switches,
// switches' own addresses, stale and repeated entries, and lines in any order.
import random { Rng }

// A node's cable toward node 0. Switches come first, then hubs and then hosts.
data Uplink { parent: Size, parent_port: Int }

type Site { switch_count: Size, hub_count: Size, uplinks: List<Uplink> }

fn Site.is_hub(self, node: Size) -> Bool { 0 <= node - @switch_count < @hub_count }

fn Site.name(self, node: Size) -> Text {
  if node < @switch_count { return "sw{node}" }
  if @is_hub(node) { return "hub{node}" }
  if node % 3 == 0 { "00:1b:44:11:3a:{node.hex(2)}" } else { "pc{node}" }
}

fn Site.end(self, node: Size, port: Int) -> Text {
  if node < @switch_count { "{@name(node)} {port}" } else { @name(node) }
}

// Every switch's uplink is its port 0.
fn Site.port_toward(self, switch: Size, node: Size) -> Int {
  var at = node
  while at != 0 {
    if @uplinks[at].parent == switch { return @uplinks[at].parent_port }
    at = @uplinks[at].parent
  }

  0
}

fn random_site(edit rng: Rng, max_switches: Size, hosts_per_switch: Size = 4) -> Site {
  switch_count = 1 + rng.below(max_switches)
  hub_count = rng.below(1 + switch_count / 2)
  inner_count = switch_count + hub_count
  node_count = inner_count + rng.below(1 + hosts_per_switch * switch_count)
  var uplinks = List.filled(node_count, Uplink { parent: 0, parent_port: 0 })
  var joined = List.filled_by(inner_count, node => node)
  rng.shuffle(edit joined[1..])

  // If only the latest few can be parents, the tree is deep.
  reach = [2, 5, inner_count][rng.below(3)]
  for index in 1..inner_count {
    parent = joined[index - 1 - rng.below(min(index, reach))]
    uplinks[joined[index]] = Uplink { parent, parent_port: 1 + index }
  }

  for host in inner_count..node_count {
    uplinks[host] = Uplink { parent: rng.below(inner_count), parent_port: 1 + host }
  }

  Site { switch_count, hub_count, uplinks }
}

// Up to `moved_count` devices were once somewhere else, and half of the tables still show that.
pub fn branch_file(seed: Int, max_switches: Size, moved_count: Size = 0) -> Text {
  var rng = random.new(seed), lines = List<Text>()
  site = random_site(edit rng, max_switches)
  has_cables = rng.below(5) > 0
  for node, uplink in site.uplinks {
    kind = if node < site.switch_count {
      "switch"
    } else if site.is_hub(node) {
      "hub"
    } else {
      "host"
    }

    lines.push("{kind} {site.name(node)}")
    if node == 0 or not has_cables { continue }
    lines.push("cable {site.end(uplink.parent, uplink.parent_port)} {site.end(node, 0)}")
  }

  hosts_kept = [5, 30, 60, 90, 100][rng.below(5)]
  switches_kept = [0, 0, 10, 50, 100][rng.below(5)]
  stale_per_thousand = [0, 0, 0, 2, 20][rng.below(5)]
  var old_places = Map<Size, Size>()
  for _ in 0..moved_count {
    old_places.put(rng.below(site.uplinks.size), rng.below(site.uplinks.size))
  }

  for switch in 0..site.switch_count {
    var by_port = Map<Int, List<Text>>()
    for node in 0..site.uplinks.size {
      percent = if node < site.switch_count { switches_kept } else { hosts_kept }
      if node == switch or site.is_hub(node) or rng.below(100) >= percent { continue }
      is_stale = rng.below(1000) < stale_per_thousand
      place = if switch % 2 == 0 { old_places.get(node) else node } else { node }
      port = site.port_toward(switch, if is_stale { rng.below(site.uplinks.size) } else { place })
      by_port.get_or_insert(port, []).push(site.name(node))
      if rng.below(20) == 0 { lines.push("table sw{switch} {port} {site.name(node)}") }
    }

    for port, names in by_port { lines.push("table sw{switch} {port} {names.join(" ")}") }
  }

  if rng.below(3) > 0 { rng.shuffle(edit lines) }
  lines.join("\n")
}

// Picks a few or many of the devices in one of those files, perhaps some of them twice.
pub fn names_to_check(seed: Int, file: Str) -> List<Text> {
  var rng = random.new(seed)
  names =
    file.lines().filter_map(line => line.strip_prefix("switch ") else line.strip_prefix("host "))
  count = 1 + rng.below([2, 6, 2 * names.size][rng.below(3)])
  List.filled_by(count, _ => "{names[rng.below(names.size)]}")
}

// Returns the devices that a frame from the switch reaches by way of at most `hops` other switches.
fn Site.devices_near(self, switch: Size, hops: Size) -> List<Size> {
  var found = List<Size>(), pending: List<(Size, Size, Int)> = [(switch, switch, hops)]
  while pending.pop() is some((from, at, left)) {
    for node, uplink in @uplinks {
      if node == at or node == from { continue }
      if uplink.parent != at and node != @uplinks[at].parent { continue }
      if @is_hub(node) { pending.push((at, node, left)) } else { found.push(node) }
      if node < @switch_count and left > 0 { pending.push((at, node, left - 1)) }
    }
  }

  found
}

// Each switch has only heard from what's near it, so no address is in many tables. None is stale.
pub fn nearby_tables(seed: Int, max_switches: Size) -> Text {
  var rng = random.new(seed), lines = List<Text>()
  site = random_site(edit rng, max_switches, hosts_per_switch: 24)
  hops = rng.below(4)
  hosts_kept = [30, 80, 100][rng.below(3)]
  switches_kept = [0, 80, 100][rng.below(3)]
  for switch in 0..site.switch_count {
    lines.push("switch sw{switch}")
    for node in site.devices_near(switch, hops) {
      percent = if node < site.switch_count { switches_kept } else { hosts_kept }
      if rng.below(100) >= percent { continue }
      lines.push("table sw{switch} {site.port_toward(switch, node)} {site.name(node)}")
    }
  }

  rng.shuffle(edit lines)
  lines.join("\n")
}

const scraps: List<Text> = [
  " ",
  "\t",
  "\n",
  "\r\n",
  "\r",
  "\u{c}",
  "\u{b}",
  "#",
  "?",
  "\u{0}",
  "\u{7f}",
  "\u{85}",
  "\u{a0}",
  "\u{feff}",
  "\u{202e}",
  "\u{200b}",
  "é",
  " sw0",
  " sw1 ",
  " hub2",
  " pc4",
  " SW0 ",
  " Hub2",
  " PC4",
  " 1",
  "\ntable ",
  "\ncable ",
  "\nhub ",
  "\nhost ",
  "\nswitch ",
  "exactly8",
  "a-name-of-more-than-sixteen-bytes",
]

// Returns a small branch file with a few bytes added or removed, which often spoils it.
pub fn damaged_file(seed: Int) -> List<u8> {
  var rng = random.new(seed), bytes = branch_file(seed, max_switches: 3).into_bytes()
  for _ in 0..1 + rng.below(3) {
    at = if rng.below(8) == 0 { 0 } else { rng.below(bytes.size + 1) }
    end = if rng.below(3) == 0 { min(at + rng.below(20), bytes.size) } else { at }
    scrap: List<u8> = if rng.below(30) == 0 {
      [0xff]
    } else {
      copy scraps[rng.below(scraps.size)].bytes
    }

    bytes.replace_range(at, end, scrap)
  }

  bytes
}
