// Builds a tree, given each switch's uplink.
//
// Two switches that have a device below them in common must lie on one path from the top. So the
// switches fall into clusters, each of which is a subtree with one of them at its head. Take the
// head away, and the rest fall into clusters again, each behind one of the head's ports. Any head
// that fits will do: if some tree agrees with a cluster's tables, then one agrees with any part of
// them. So nothing is ever undone, and a cluster that has no head rules out these uplinks.
//
// The head is always the first switch that fits, in order of rank. To find all the clusters in one
// pass, we guess the order in which the switches will be heads, and join them from the bottom up.
// Each head is then checked from the top down, and a cluster is joined again if its head was wrong.
import ./evidence { Device, Inventory, Port }
import ./shrink { shrink }
import ./tables { Stance, Tables }
import ./wiring { Cable, End, Wiring }

// No tree gives these switches their uplinks, whatever the other switches' are.
pub data Stuck { switches: List<Device> }

// A cluster, which is known by its head.
data Cluster {
  seat: End? = none,  // The port that it hangs from. It's none at the top.
  size: u32 = 1,      // How many switches it has.
  least_rank: Int = 0,
  greatest_rank: Int = 0,
  is_divided: Bool = false,  // The head has part of it on two ports, or is below another switch.
}

pub type Layout {
  tables: read Tables,
  stances: [Stance],
  nobody: Device,           // This is one more than the last switch, and has a place in the lists.
  claimants: List<Device>,  // For each device, the lowest switch that has it below.
  claimed_ports: List<Port>,
  // From any switch, these lead to the head of all that it's been joined to.
  leaders: List<Device>,
  clusters: List<Cluster>,
  tour: List<Device>,  // Each cluster is a slice of this, with its head first.
  stops: List<u32>,    // Where each switch is in the tour.
  joined: List<Device> = [],
  last_wrong_head: Device? = none,
  is_peeling: Bool = false,
}

// A cluster's head is most often the switch with the most below it, so that one is tried first.
inline fn rank(stances: [Stance], switch: Device) -> Int {
  Int(switch) - stances[switch].below_count * (1 << 32)
}

// Guesses the order in which the switches will be heads. Near the top, each has most of the branch
// below it, and aging blurs those counts more than the few that are above.
pub fn likely_order(stances: [Stance], switches: [Device]) -> List<Device> {
  var order = switches.list()
  order.sort_by_int(switch => rank(stances, switch))
  heavy_count = order.partition_point(switch => {
    2 * stances[switch].below_count > stances[order[0]].below_count
  })

  order[..heavy_count].sort_by_int(switch => stances[switch].above_count)
  order
}

// Every switch must be in `order`, which only affects how long this takes.
pub fn Layout.new(tables: Tables, stances: [Stance], order: [Device]) -> Layout {
  from tables, stances

  var layout = Layout.draft(tables, stances, order), explored_until = 0
  for stop in 0..order.size {
    head = layout.tour[stop]
    if layout.fits(head) and layout.outranks_rivals(head) { continue }
    end = stop + layout.clusters[head].size
    if layout.replace_head(head) is some(switches) { fail Stuck { switches } }

    // Peeling in order of rank is slow. The same clusters end up stuck in any order, so it only
    // matters if there are several, or none.
    if layout.is_peeling and stop >= explored_until {
      var trial = copy layout
      if trial.stuck_clusters(stop, end) is [switches] { fail Stuck { switches } }
      explored_until = end
    }
  }

  layout
}

// Uses only the tables of these switches, and returns those of them that are in stuck clusters. A
// subset of the switches is stuck just if its share of the result is.
pub fn stuck_among(tables: Tables, stances: [Stance], switches: [Device]) -> List<Device> {
  var layout = Layout.draft(tables, stances, likely_order(stances, switches))
  layout.stuck_clusters(0, switches.size).flatten()
}

// The switches must be stuck together. Returns some that still are, none of which can be left out.
pub fn narrow(tables: Tables, stances: [Stance], switches: [Device]) -> List<Device> {
  shrink(switches, kept => not stuck_among(tables, stances, kept).is_empty())
}

// Goes through part of the tour, taking any head that fits.
fn Layout.stuck_clusters(edit self, start: Int, end: Int) -> List<List<Device>> {
  var stuck = List<List<Device>>(), stop = start
  while stop < end {
    head = @tour[stop]
    if not @fits(head) and @replace_head(head) is some(cluster) {
      stop += cluster.size
      stuck.push(cluster)
    } else {
      stop += 1
    }
  }

  stuck
}

fn Layout.draft(tables: Tables, stances: [Stance], order: [Device]) -> Layout {
  from tables, stances

  Inventory { switch_count, device_count } = tables.inventory
  nobody = u32(switch_count)
  var layout = Layout {
    tables,
    stances,
    nobody,
    claimants: List.filled(device_count, nobody),
    claimed_ports: List.filled(device_count, 0),
    leaders: List.filled(switch_count + 1, nobody),
    clusters: List.filled(switch_count, Cluster {}),
    tour: order.list(),
    stops: List.filled(switch_count + 1, u32.max_value()),
  }

  for switch in reverse order { layout.join(switch) }
  layout.plan_tour(order, start: 0, seat: none)
  layout
}

// Makes the switch the head of all that's below it, with the clusters that have any of that so far.
fn Layout.join(edit self, head: Device) {
  own_rank = rank(@stances, head)
  @leaders[head] = head
  @clusters[head] = Cluster { least_rank: own_rank, greatest_rank: own_rank }
  if @claimants[head] == @nobody {
    @claimants[head] = head
  } else {
    @clusters[head].is_divided = true
    @hang(@leader_of(@claimants[head]), End { node: head })
  }

  for run in @tables.runs_of(head) {
    if run.port == @stances[head].uplink { continue }
    var last_hung = u32.max_value()
    for device in @tables.devices(run) {
      claimant = @claimants[device]
      if @leaders[claimant] == last_hung { continue }
      if claimant == @nobody {
        @claimants[device] = head
        @claimed_ports[device] = run.port
      } else if claimant == head {
        if @claimed_ports[device] != run.port { @clusters[head].is_divided = true }
      } else {
        last_hung = @leader_of(claimant)
        @hang(last_hung, End { node: head, port: run.port })
      }
    }
  }

  while @joined.pop() is some(lower) {
    @leaders[lower] = head
    Cluster { size, least_rank, greatest_rank, .. } = @clusters[lower]
    edit whole = @clusters[head]
    whole.size += size
    whole.least_rank = min(whole.least_rank, least_rank)
    whole.greatest_rank = max(whole.greatest_rank, greatest_rank)
  }
}

inline fn Layout.hang(edit self, lower: Device, seat: End) {
  if @clusters[lower].seat is none {
    @clusters[lower].seat = seat
    @joined.push(lower)
  } else if @clusters[lower].seat != seat {
    @clusters[seat.node].is_divided = true
  }
}

inline fn Layout.leader_of(edit self, switch: Device) -> Device {
  var at = switch
  while @leaders[at] != at {
    @leaders[at] = @leaders[@leaders[at]]
    at = @leaders[at]
  }

  @leaders[switch] = at
  at
}

// Undoes the joining of these switches, which no others may have been joined to.
fn Layout.release(edit self, switches: [Device]) {
  for switch in switches {
    @claimants[switch] = @nobody
    for run in @tables.runs_of(switch) {
      if run.port == @stances[switch].uplink { continue }
      for device in @tables.devices(run) { @claimants[device] = @nobody }
    }
  }
}

// Puts switches that were just joined, from the last to the first, in the tour. Of the clusters
// under one head, the one with the greatest rank comes first, which decides which is found stuck.
fn Layout.plan_tour(edit self, order: [Device], start: u32, seat: End?) {
  var siblings = order.list(), next_top = start
  siblings.sort_by_int(switch => -@clusters[switch].greatest_rank)

  // Until its parent has a stop, a switch's is counted from there. `leaders` is free to count with.
  for switch in order { @leaders[switch] = 1 }
  for switch in siblings {
    edit next = if @clusters[switch].seat is some(upper) { @leaders[upper.node] } else { next_top }
    @stops[switch] = next
    next += @clusters[switch].size
  }

  for switch in order {
    if @clusters[switch].seat is some(upper) {
      @stops[switch] += @stops[upper.node]
    } else {
      @clusters[switch].seat = seat
    }

    @tour[@stops[switch]] = switch
  }
}

fn Layout.switches_of(self, head: Device) -> [Device] {
  @tour[@stops[head]..@stops[head] + @clusters[head].size]
}

// Returns true if the switch has a device of the head's cluster on its uplink.
fn Layout.is_under_part_of(self, switch: Device, head: Device) -> Bool {
  (start, size) = (@stops[head], @clusters[head].size)
  @tables.runs_of(switch).any(run => {
    run.port == @stances[switch].uplink
      and @tables.devices(run).any(device => @stops[@claimants[device]] -% start < size)
  })
}

fn Layout.fits(self, head: Device) -> Bool {
  not @clusters[head].is_divided and not @is_under_part_of(head, head)
}

// A quick test that no switch of a lesser rank fits. If it's false, there may still be none.
fn Layout.outranks_rivals(self, head: Device) -> Bool {
  own_rank = rank(@stances, head)
  @clusters[head].least_rank == own_rank or @switches_of(head).all(other => {
    rank(@stances, other) >= own_rank or not @might_head(other, head)
  })
}

fn Layout.might_head(self, switch: Device, head: Device) -> Bool {
  not @clusters[switch].is_divided and not @is_under_part_of(switch, head)
}

// Gives a cluster the first head that fits. If none does, returns its switches in order of rank.
fn Layout.replace_head(edit self, wrong: Device) -> List<Device>? {
  (start, seat) = (@stops[wrong], @clusters[wrong].seat)
  switches = @switches_of(wrong).list()
  var candidates = List<Device>(), passed_over = List<Device>()
  for switch in switches {
    if @might_head(switch, wrong) { candidates.push(switch) } else { passed_over.push(switch) }
  }

  // If one head is put back time after time, others are being peeled off a cluster that's probably
  // stuck. Guess that all the candidates will be. That also tests them all at once.
  @is_peeling = replace(edit @last_wrong_head, wrong) == wrong
  candidates.sort_by(switch => rank(@stances, switch))
  while candidates.first() is some(head) {
    var order = if @is_peeling { copy candidates } else { [head] }
    if @is_peeling {
      order.extend(passed_over)
    } else {
      order.append(switches.filter(other => other != head))
    }

    @release(switches)
    for switch in reverse order { @join(switch) }
    if not @clusters[head].is_divided {
      @plan_tour(order, start, seat)
      return none
    }

    passed_over.replace_range(0, 0, candidates.filter(switch => @clusters[switch].is_divided))
    candidates.retain(switch => not @clusters[switch].is_divided)
    @is_peeling = true
  }

  switches.sorted_by(switch => rank(@stances, switch))
}

inline fn Layout.seat_of(self, device: Device) -> End? {
  if device < @nobody { return @clusters[device].seat }
  if @claimants[device] == @nobody { return none }
  End { node: @claimants[device], port: @claimed_ports[device] }
}

// The devices in each seat, as a chain in rising order. No chain leads to device 0, so that ends
// one.
data Seating { is_first: List<Bool>, next: List<Device> }

fn Layout.seating(self) -> Seating {
  // The devices are chained by switch first, and each of those chains is then divided by port.
  var next = List.filled(@claimants.size, u32(0)), is_first = List.filled(@claimants.size, false)
  var firsts: List<Device?> = List.filled(@nobody + 1, none)
  for device in reverse 0..u32(@claimants.size) {
    next[device] = replace(edit firsts[@seat_of(device)?.node else @nobody], device) else 0
  }

  is_first[firsts[@nobody] else panic("something is at the top")] = true
  var latest = List<(Device, Device)>()  // For each port, a switch and its latest device there.
  for switch in 0..@nobody {
    var device = firsts[switch] else continue
    loop {
      port = @seat_of(device)?.port else panic("only the head held these clusters together")
      if port >= latest.size { latest.grow_to(Int(port) + 1, (@nobody, 0)) }
      (user, previous) = replace(edit latest[port], (switch, device))
      if user == switch { next[previous] = device } else { is_first[device] = true }
      device = replace(edit next[device], 0)
      if device == 0 { break }
    }
  }

  Seating { is_first, next }
}

// Runs the cables, with a hub wherever a port has to lead to several things.
pub fn Layout.wiring(self) -> Wiring {
  inventory = @tables.inventory
  seating = @seating()
  var cables = List<Cable>(), hub_count: Size = 0, devices = List<Device>(), ends = List<End>()
  var is_above = List.filled(inventory.device_count, false)
  cables.reserve_exact(inventory.device_count + inventory.device_count / 8)
  for first in 0..u32(inventory.device_count) {
    if not seating.is_first[first] { continue }
    seat = @seat_of(first)
    if seating.next[first] == 0 {
      if seat is some(upper) { cables.push(Cable { a: upper, b: @lower_end(first) }) }
      continue
    }

    devices.clear()
    devices.push(first)
    while seating.next[devices[devices.size - 1]] != 0 {
      devices.push(seating.next[devices[devices.size - 1]])
    }

    ends.clear()
    if seat is some(upper) { ends.push(upper) }
    switches = devices[..devices.partition_point(device => device < @nobody)]
    if switches.max_by(switch => @stances[switch].below_count) is some(largest) {
      // A port that has learned nothing is a likelier place for a device than a hub is.
      if switches.size < devices.size { @mark_hosts_above(largest, edit is_above) }
      for device in devices {
        must_stay = device == largest
          or if device < @nobody { @is_under_part_of(largest, device) } else { is_above[device] }
        if must_stay {
          ends.push(@lower_end(device))
        } else {
          cables.push(Cable { a: End { node: largest }, b: @lower_end(device) })
        }
      }
    } else {
      for host in devices { ends.push(End { node: host }) }
    }

    if ends.size == 2 { cables.push(Cable { a: ends[0], b: ends[1] }) }
    if ends.size > 2 {
      hub = End { node: u32(inventory.device_count + hub_count) }
      hub_count += 1
      for end in ends { cables.push(Cable { a: hub, b: end }) }
    }
  }

  Wiring.new(inventory, hub_count, cables) catch _ { panic("a layout is a tree") }
}

inline fn Layout.lower_end(self, device: Device) -> End {
  End { node: device, port: if device < @nobody { @stances[device].uplink } else { none } }
}

// Marks the hosts that share the switch's seat, and that it has on its uplink.
fn Layout.mark_hosts_above(self, switch: Device, edit marks: [Bool]) {
  seat = @clusters[switch].seat
  upper = seat?.node else @nobody
  for run in @tables.runs_of(switch) {
    if run.port != @stances[switch].uplink { continue }
    for device in @tables.devices(run) {
      if @claimants[device] == upper and @seat_of(device) == seat { marks[device] = true }
    }
  }
}
