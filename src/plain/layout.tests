// Builds a tree from the top down, given each switch's uplink.
//
// Two switches that have a device below them in common must lie on one path from the top. So the
// switches fall into clusters, each of which is a subtree with one of them at its head. Take the
// head away, and the rest fall into clusters again, each behind one of the head's ports. Any head
// that fits will do: if some tree agrees with a cluster's tables, then one agrees with any part of
// them. So nothing is ever undone, and a cluster that has no head rules out these uplinks.
import ./bits { Bits, Span }
import ./evidence { Device, Port }
import ./tables { Stance, Tables }
import ./wiring { Cable, End, Wiring }

pub type Layout {
  seats: List<End?>,  // The port that each device hangs from. It's none at the top.
  subtrees: Map<Device, Bits>,
}

// No tree gives these switches their uplinks, whatever the other switches' are.
pub data Stuck { switches: List<Device> }

data Cluster { switches: List<Device>, members: Bits }

// Some switches' clusters, and a way to find the one that a device is in.
data Split { clusters: List<Cluster>, claimed: Bits, cluster_of_claimant: List<Size> }

type Builder {
  tables: read Tables,
  stances: [Stance],
  claimants: List<u32>,  // For each device that the last split claimed, which of its switches did.
  layout: Layout,
}

// Uses only the tables of these switches, and places any others as if they were hosts.
pub fn Layout.new(tables: Tables, stances: [Stance], switches: [Device]) -> Layout {
  device_count = tables.inventory.device_count
  layout = Layout { seats: List.filled(device_count, none), subtrees: Map() }
  var builder = Builder { tables, stances, claimants: List.filled(device_count, u32(0)), layout }

  // A cluster's head is most often the switch with the most below it, so that one is tried first.
  var pending = builder.split(switches.sorted_by(switch => -stances[switch].below_count)).clusters
  while pending.pop() is some(cluster) { pending.append(builder.take_head(cluster)) }

  builder.layout
}

// Seats what hangs from the cluster's head, and returns the clusters under it.
fn Builder.take_head(edit self, take cluster: Cluster) -> List<Cluster> {
  // The switches that were passed over stay under any later head, so it can't divide their clusters
  // either. That's much quicker to test than a new split of all the rest.
  var passed_over: Split? = none
  for index, head in cluster.switches {
    if @stances[head].above.has_any(cluster.members) { continue }
    if passed_over is some(earlier) and @ports_of_clusters(head, earlier) is none { continue }
    if cluster.switches.any(other => other != head and @stances[other].below.has(head)) { continue }
    split = @split(cluster.switches.filter(other => other != head))
    ports = @ports_of_clusters(head, split) else {
      passed_over = @split(cluster.switches[..index + 1])
      continue
    }

    @seat_under(head, split, ports)
    @layout.subtrees[head] = take cluster.members
    return split.clusters
  }

  fail Stuck { switches: cluster.switches }
}

// Joins the switches that have a device below them in common. Each cluster keeps their order.
fn Builder.split(edit self, switches: [Device]) -> Split {
  device_count = @tables.inventory.device_count
  var claimed = Bits.new(device_count), leaders = List<Size>(), members = List<Bits>()
  for index, switch in switches {
    var mine = Bits.new(device_count), from: Size = 0
    leaders.push(index)

    // Merging with a cluster skips all its members, so this stops once for each new device, and
    // once for each cluster.
    while @stances[switch].below.first_not_in(mine, Span { from, to: device_count })
        is some(device) {
      from = device + 1
      if claimed.has(device) {
        other = find_leader(edit leaders, @claimants[device])
        leaders[other] = index
        mine.add_all(replace(edit members[other], Bits.new(0)))
      } else {
        claimed.add(device)
        @claimants[device] = u32(index)
        mine.add(device)
      }
    }

    members.push(mine)
  }

  var clusters = List<Cluster>(), cluster_of_claimant: List<Size> = List.filled(switches.size, 0)
  for index, set in take members {
    if leaders[index] != index { continue }
    cluster_of_claimant[index] = clusters.size
    clusters.push(Cluster { switches: [], members: set })
  }

  for index, switch in switches {
    cluster_of_claimant[index] = cluster_of_claimant[find_leader(edit leaders, index)]
    clusters[cluster_of_claimant[index]].switches.push(switch)
  }

  Split { clusters, claimed, cluster_of_claimant }
}

fn find_leader(edit leaders: [Size], start: Size) -> Size {
  var at = start
  while leaders[at] != at {
    leaders[at] = leaders[leaders[at]]
    at = leaders[at]
  }

  at
}

// Returns the head's port for each cluster that it has devices of, or none if it has one cluster's
// on two ports. The split must be the latest.
fn Builder.ports_of_clusters(self, head: Device, split: Split) -> List<Port?>? {
  var ports: List<Port?> = List.filled(split.clusters.size, none)
  for port, devices in @tables.by_switch[head] {
    if port == @stances[head].uplink { continue }
    for device in devices {
      if not split.claimed.has(device) { continue }
      edit known = ports[split.cluster_of_claimant[@claimants[device]]]
      if known is not none and known != port { return none }
      known = port
    }
  }

  ports
}

// All of a cluster's switches get the seat, and all but its own head are moved down later.
fn Builder.seat_under(edit self, head: Device, split: Split, ports: [Port?]) {
  for index, cluster in split.clusters {
    port = ports[index] else panic("only the head held these clusters together")
    for switch in cluster.switches { @layout.seats[switch] = End { node: head, port } }
  }

  for port, devices in @tables.by_switch[head] {
    if port == @stances[head].uplink { continue }
    for device in devices {
      if not split.claimed.has(device) { @layout.seats[device] = End { node: head, port } }
    }
  }
}

// Runs the cables, with a hub wherever a port has to lead to several things. The layout must have
// used every switch's table.
pub fn Layout.wiring(self, tables: Tables, stances: [Stance]) -> Wiring {
  inventory = tables.inventory
  var by_seat = Map<End?, List<Device>>(), cables = List<Cable>(), hub_count: Size = 0
  for device, seat in @seats { by_seat.get_or_insert(seat, []).push(u32(device)) }

  for seat, devices in by_seat {
    var ends: List<End> = if seat is some(upper) { [upper] } else { [] }
    largest = devices
      .filter(device => inventory.is_switch(device))
      .max_by(switch => stances[switch].below_count)
    for device in devices {
      port = if inventory.is_switch(device) { stances[device].uplink } else { none }
      end = End { node: device, port }

      // A port that has learned nothing is a likelier place for it than a hub is.
      if largest is some(switch) and device != switch and @may_hang_from(stances[switch], device) {
        cables.push(Cable { a: End { node: switch }, b: end })
      } else {
        ends.push(end)
      }
    }

    if ends.size == 2 { cables.push(Cable { a: ends[0], b: ends[1] }) }
    if ends.size > 2 {
      hub = End { node: u32(inventory.device_count + hub_count) }
      hub_count += 1
      for end in ends { cables.push(Cable { a: hub, b: end }) }
    }
  }

  Wiring.new(inventory, hub_count, cables) catch _ { panic("a layout is a tree") }
}

fn Layout.may_hang_from(self, stance: Stance, device: Device) -> Bool {
  if @subtrees.get(device) is some(subtree) {
    not stance.above.has_any(subtree)
  } else {
    not stance.above.has(device)
  }
}
