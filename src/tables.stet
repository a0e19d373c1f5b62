// The entries, sorted out by switch.
import parallel
import ./evidence { Device, Entry, Inventory, Port }

// Some addresses that a switch has on one port. They're a slice of one of the blocks.
pub data Run { switch: Device, port: Port, block: u32, from: u32, to: u32 }

pub fn Run.size(self) -> Int { @to - @from }

// A port may have several runs, and an entry may be repeated. A switch's runs are in the order that
// they were collected. The blocks may have other numbers between the runs.
pub type Tables {
  pub readonly inventory: Inventory,
  blocks: List<Frozen<List<Device>>>,
  runs: List<Run>,
  starts: List<u32>,  // Each switch's runs are from its start up to the next switch's.
}

// No run may be empty.
pub fn Tables.new(
  inventory: Inventory,
  take blocks: List<Frozen<List<Device>>>,
  take runs: List<Run>,
) -> Tables {
  if not runs.is_sorted_by(run => run.switch) { runs.sort_by_int(run => run.switch) }
  var starts = List.filled(inventory.switch_count + 1, u32(0))
  for run in runs { starts[run.switch + 1] += 1 }
  for switch in 0..inventory.switch_count { starts[switch + 1] += starts[switch] }
  Tables { inventory, blocks, runs, starts }
}

pub fn Tables.of(inventory: Inventory, take entries: List<Entry>) -> Tables {
  Tables.of_parts(inventory, [entries], device => device)
}

pub fn Tables.of_parts(
  inventory: Inventory,
  parts: [List<Entry>],
  renumber: fn(Device) -> Device,
) -> Tables {
  var ends = List.filled(inventory.switch_count, u32(0)), total: u32 = 0
  for part in parts {
    for entry in part { ends[renumber(entry.switch)] += 1 }
  }

  for edit end in ends { total += replace(edit end, total) }

  var devices = List.filled(total, u32(0)), ports = List.filled(total, u32(0))
  for part in parts {
    for entry in part {
      edit end = ends[renumber(entry.switch)]
      (devices[end], ports[end]) = (renumber(entry.device), entry.port)
      end += 1
    }
  }

  var runs = List<Run>(), from: u32 = 0
  runs.reserve_exact(total)
  for switch, end in ends {
    while from < end {
      var to = from + 1
      while to < end and ports[to] == ports[from] { to += 1 }
      runs.push(Run { switch: u32(switch), port: ports[from], block: 0, from, to })
      from = to
    }
  }

  Tables.new(inventory, [Frozen.of(devices)], runs)
}

// Returns these tables with more entries. The two share the addresses that they have in common.
pub fn Tables.plus(self, take entries: List<Entry>) -> Tables {
  more = Tables.of(@inventory, entries)
  var runs = List<Run>()
  runs.reserve_exact(@runs.size + more.runs.size)
  for switch in 0..@inventory.switch_count {
    runs.extend(@runs_of(switch))
    for run in more.runs_of(switch) { runs.push(Run { ..run, block: u32(@blocks.size) }) }
  }

  Tables.new(@inventory, @blocks + more.blocks, runs)
}

// Returns these tables with no entry for any of the addresses. The rest keep their order.
pub fn Tables.without(self, addresses: [Device]) -> Tables {
  var is_dropped = List.filled(@inventory.device_count, false)
  for address in addresses { is_dropped[address] = true }

  var kept = List<Device>(), runs = List<Run>()
  for run in @runs.sorted_by(run => (run.block, run.from)) {
    from = u32(kept.size)
    for device in @devices(run) {
      if not is_dropped[device] { kept.push(device) }
    }

    if kept.size > from { runs.push(Run { ..run, block: 0, from, to: u32(kept.size) }) }
  }

  Tables.new(@inventory, [Frozen.of(kept)], runs)
}

// Returns the wanted switches' entries. If the tables came from a file, they're in its order.
pub fn Tables.entries_of(self, is_wanted: fn(Device) -> Bool) -> List<Entry> {
  var entries = List<Entry>()
  for run in @runs.filter(run => is_wanted(run.switch)).sorted_by(run => (run.block, run.from)) {
    for device in @devices(run) {
      entries.push(Entry { switch: run.switch, port: run.port, device })
    }
  }

  entries
}

pub fn Tables.entries(self) -> List<Entry> { @entries_of(_ => true) }

// These three say what's in the tables, for claims.
pub spec fn Tables.listed_runs(self, switch: Int) -> [Run] {
  @runs.slice(@starts.get(switch) else 0, @starts.get(switch + 1) else 0) else []
}

pub spec fn Tables.listed_devices(self, run: Run) -> [Device] {
  block = @blocks.get(run.block) else return []
  block.slice(run.from, run.to) else []
}

pub spec fn Tables.lists(self, switch: Int, device: Device) -> Bool {
  any run in @listed_runs(switch) { @listed_devices(run).has(device) }
}

pub inline fn Tables.runs_of(self, switch: Size) -> [Run] {
  claim result == @listed_runs(switch)

  @runs[@starts[switch]..@starts[switch + 1]]
}

pub inline fn Tables.devices(self, run: Run) -> [Device] {
  from self
  claim result == @listed_devices(run)

  @blocks[run.block][run.from..run.to]
}

pub fn Tables.has(self, entry: Entry) -> Bool {
  @runs_of(entry.switch).any(run => run.port == entry.port and @devices(run).has(entry.device))
}

pub fn Tables.port_of(self, switch: Size, device: Device) -> Port? {
  @runs_of(switch).first_where(run => @devices(run).has(device))?.port
}

// The switches from `from` up to, but not including, `to`.
pub data Share { from: Size, to: Size }

const max_shares = 4
const min_entries_per_share = 16_384

// Divides the switches into a few shares with about as many entries, for a core to work on each.
pub fn Tables.shares(self) -> List<Share> {
  claim every switch in 0..@inventory.switch_count {
    any share in result { share.from <= switch < share.to }
  }

  claim every share in result { share.to <= @inventory.switch_count }

  total = @blocks.sum(block => block.size)
  target = max(total / max_shares, min_entries_per_share)
  var shares = List<Share>(), from: Size = 0, size = 0
  if total > target {
    for switch in 0..@inventory.switch_count {
      if size >= target * (shares.size + 1) {
        shares.push(Share { from, to: switch })
        from = switch
      }

      size += @runs_of(switch).sum(run => run.size())
    }
  }

  shares.push(Share { from, to: @inventory.switch_count })
  shares
}

// This switch's table has an address on two ports, or the switch's own.
pub data ImpossibleTable { switch: Device }

// What a pass over all the entries shows.
pub type Census {
  pub readonly anchor: Device,  // The device that the most switches know. A switch knows itself.
  pub readonly is_anchor_in_every_table: Bool,
  pub readonly is_in_a_table: List<Bool>,
  repeats: List<Entry>,  // These are in order of switch.
}

// How many tables each device is in, and the entries that weren't counted as they're repeats.
data Tally { table_counts: List<u32>, repeats: List<Entry> }

// Fails with the first switch whose table is impossible.
pub fn Census.new(tables: Tables) -> Census {
  var parts = parallel.map(tables.shares(), share => tally(tables, share))
  var whole = parts.remove(0)
  for part in parts {
    for device, count in part.table_counts { whole.table_counts[device] += count }
    whole.repeats.extend(part.repeats)
  }

  is_in_a_table = whole.table_counts.map(count => count > 0)
  for edit count in whole.table_counts[..tables.inventory.switch_count] { count += 1 }
  anchor = whole.table_counts.find_max_by(count => count) else panic("a branch has a device")
  Census {
    anchor: u32(anchor),
    is_anchor_in_every_table: whole.table_counts[anchor] == tables.inventory.switch_count,
    is_in_a_table,
    repeats: take whole.repeats,
  }
}

fn tally(tables: Tables, share: Share) -> Tally {
  device_count = tables.inventory.device_count
  var table_counts = List.filled(device_count, u32(0)), repeats = List<Entry>()

  // For each device, one more than the index of the latest run that had it.
  var seen_in = List.filled(device_count, u32(0))
  for switch in u32(share.from)..u32(share.to) {
    start = tables.starts[switch]
    for index in start..tables.starts[switch + 1] {
      run = tables.runs[index]
      for device in tables.devices(run) {
        earlier = replace(edit seen_in[device], index + 1)
        if earlier <= start {
          table_counts[device] += 1
        } else if tables.runs[earlier - 1].port == run.port {
          repeats.push(Entry { switch, port: run.port, device })
        } else {
          fail ImpossibleTable { switch }
        }
      }
    }

    if seen_in[switch] > start { fail ImpossibleTable { switch } }
  }

  Tally { table_counts, repeats }
}

pub fn Census.repeats_of(self, switch: Size) -> [Entry] {
  start = @repeats.partition_point(entry => entry.switch < switch)
  @repeats[start..@repeats.partition_point(entry => entry.switch <= switch)]
}

// Where a switch's entries lie, once one of its ports is taken to lead toward the top of the tree.
pub data Stance {
  uplink: Port?,     // This is none for a port that has no entries.
  above_count: Int,  // The devices on the uplink can't be in the switch's subtree.
  below_count: Int,  // The others must be, and so must the switch, which is counted too.
}

pub fn Tables.stance(self, census: Census, switch: Size, uplink: Port?) -> Stance {
  var stance = Stance { uplink, above_count: 0, below_count: 1 }
  for run in @runs_of(switch) { stance.count(run.port, run.size()) }
  for entry in census.repeats_of(switch) { stance.count(entry.port, -1) }
  stance
}

fn Stance.count(edit self, port: Port, change: Int) {
  if port == @uplink { @above_count += change } else { @below_count += change }
}
