// The entries, sorted out by switch.
import parallel
import ./evidence { Device, Entry, Inventory, Port }

// Some addresses that a switch has on one port. They're a slice of one of the blocks.
pub data Run { switch: Device, port: Port, block: u32, from: u32, to: u32 }

pub fn Run.size(self) -> Int { @to - @from }

// A port may have several runs, and an entry may be repeated. The blocks have the entries in the
// order that they were collected, and may have other numbers between the runs.
pub type Tables {
  pub readonly inventory: Inventory,
  blocks: List<List<Device>>,
  runs: List<Run>,
  starts: List<u32>,  // Each switch's runs are from its start up to the next switch's.
}

// No run may be empty.
pub fn Tables.new(
  inventory: Inventory,
  take blocks: List<List<Device>>,
  take runs: List<Run>,
) -> Tables {
  if not runs.is_sorted_by(run => run.switch) { runs.sort_by_int(run => run.switch) }
  var starts = List.filled(inventory.switch_count + 1, u32(0))
  for run in runs { starts[run.switch + 1] += 1 }
  for switch in 0..inventory.switch_count { starts[switch + 1] += starts[switch] }
  Tables { inventory, blocks, runs, starts }
}

pub fn Tables.of(inventory: Inventory, entries: [Entry]) -> Tables {
  var runs = List<Run>()
  for index, entry in entries {
    if edit runs.last() is some(run) and run.switch == entry.switch and run.port == entry.port {
      run.to += 1
    } else {
      from = u32(index)
      runs.push(Run { switch: entry.switch, port: entry.port, block: 0, from, to: from + 1 })
    }
  }

  Tables.new(inventory, [entries.map(entry => entry.device)], runs)
}

pub inline fn Tables.runs_of(self, switch: Size) -> [Run] {
  @runs[@starts[switch]..@starts[switch + 1]]
}

pub inline fn Tables.devices(self, run: Run) -> [Device] {
  from self

  @blocks[run.block][run.from..run.to]
}

pub fn Tables.port_of(self, switch: Size, device: Device) -> Port? {
  @runs_of(switch).first_where(run => @devices(run).has(device))?.port
}

// The switches from `from` up to, but not including, `to`.
pub data Share { from: Size, to: Size }

const max_shares = 4
const min_entries_per_share = 16_384

// Divides the switches into a few shares with about as many entries, for a core to work on each.
pub fn Tables.shares(self) -> List<Share> {
  total = @blocks.sum(block => block.size)
  target = max(total / max_shares, min_entries_per_share)
  var shares = List<Share>(), from: Size = 0, size = 0
  if total > target {
    for switch in 0..@inventory.switch_count {
      if size >= target * (shares.size + 1) {
        shares.push(Share { from, to: switch })
        from = switch
      }

      size += @runs_of(switch).sum(run => run.size())
    }
  }

  shares.push(Share { from, to: @inventory.switch_count })
  shares
}

// This switch's table has an address on two ports, or the switch's own.
pub data ImpossibleTable { switch: Device }

// What it takes to count entries without their repeats.
pub type Census {
  pub readonly table_counts: List<u32>,  // How many tables each device is in.
  repeats: List<Entry>,                  // These are in order of switch.
}

// Fails with the first switch whose table is impossible.
pub fn Census.new(tables: Tables) -> Census {
  var parts = parallel.map(tables.shares(), share => census_of(tables, share))
  var whole = parts.remove(0)
  for part in parts {
    for device, count in part.table_counts { whole.table_counts[device] += count }
    whole.repeats.extend(part.repeats)
  }

  whole
}

fn census_of(tables: Tables, share: Share) -> Census {
  device_count = tables.inventory.device_count
  var table_counts = List.filled(device_count, u32(0)), repeats = List<Entry>()

  // For each device, one more than the index of the latest run that had it.
  var seen_in = List.filled(device_count, u32(0))
  for switch in u32(share.from)..u32(share.to) {
    start = tables.starts[switch]
    for index in start..tables.starts[switch + 1] {
      run = tables.runs[index]
      for device in tables.devices(run) {
        earlier = replace(edit seen_in[device], index + 1)
        if earlier <= start {
          table_counts[device] += 1
        } else if tables.runs[earlier - 1].port == run.port {
          repeats.push(Entry { switch, port: run.port, device })
        } else {
          fail ImpossibleTable { switch }
        }
      }
    }

    if seen_in[switch] > start { fail ImpossibleTable { switch } }
  }

  Census { table_counts, repeats }
}

pub fn Census.repeats_of(self, switch: Size) -> [Entry] {
  start = @repeats.partition_point(entry => entry.switch < switch)
  @repeats[start..@repeats.partition_point(entry => entry.switch <= switch)]
}

// Returns the device that the most switches know. A switch counts as knowing itself.
pub fn Census.anchor(self, inventory: Inventory) -> Device {
  var anchor = 0, most = 0
  for device, count in @table_counts {
    knowers = Int(count) + Int(device < inventory.switch_count)
    if knowers > most { (anchor, most) = (device, knowers) }
  }

  u32(anchor)
}

// Where a switch's entries lie, once one of its ports is taken to lead toward the top of the tree.
pub data Stance {
  uplink: Port?,     // This is none for a port that has no entries.
  above_count: Int,  // The devices on the uplink can't be in the switch's subtree.
  below_count: Int,  // The others must be, and so must the switch, which is counted too.
}

pub fn Tables.stance(self, census: Census, switch: Size, uplink: Port?) -> Stance {
  var stance = Stance { uplink, above_count: 0, below_count: 1 }
  for run in @runs_of(switch) { stance.count(run.port, run.size()) }
  for entry in census.repeats_of(switch) { stance.count(entry.port, -1) }
  stance
}

fn Stance.count(edit self, port: Port, change: Int) {
  if port == @uplink { @above_count += change } else { @below_count += change }
}
