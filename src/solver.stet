// Finds a tree that agrees with the tables, or shows that there's none.
//
// The address that the most switches know, the anchor, is put at the top. That gives those switches
// their uplinks, and if it's all of them, one layout settles the matter. For the others the problem
// is NP-hard, so their uplinks are guessed, and a guess that gets a layout stuck is replaced.
import parallel
import ./evidence { Device, Port }
import ./layout { Layout, Stuck }
import ./tables { Census, Stance, Tables }
import ./wiring { Wiring }

pub type Outcome =
  | solved(Wiring)
  | contradictory(List<Device>)  // These switches' tables are enough to rule out every tree.
  | undecided

// How many more wrong guesses may be replaced.
pub data Retries { left: Size }

// A switch whose uplink has to be guessed.
type Guess {
  switch: Device,
  options: List<Port?>,
  chosen: Size = 0,
  blamed: Set<Size> = Set(),       // The earlier guesses that rule out the options before `chosen`.
  witnesses: Set<Device> = Set(),  // The switches whose tables show that.
}

type Search {
  tables: read Tables,
  census: read Census,
  stances: List<Stance>,
  guesses: List<Guess>,
  guess_of: Map<Device, Size>,
}

pub fn solve(tables: Tables, edit retries: Retries) -> Outcome {
  census = Census.new(tables) catch impossible { return :contradictory([impossible.switch]) }
  search_for_tree(tables, census, edit retries)
}

pub fn search_for_tree(tables: Tables, census: Census, edit retries: Retries) -> Outcome {
  var search = Search.new(tables, census)
  switches = tables.inventory.switches()
  loop {
    order = layout.likely_order(search.stances, switches)
    map = Layout.new(tables, search.stances, order).wiring() catch stuck {
      if search.get_past(stuck, edit retries) is some(outcome) { return outcome }
      continue
    }

    return :solved(map)
  }
}

fn Search.new(tables: Tables, census: Census) -> Search {
  var uplinks = List<Port?>(), anchored = List<Device>(), unsure = List<Device>()
  for switch in 0..u32(tables.inventory.switch_count) {
    runs = tables.runs_of(switch)
    var uplink = tables.port_of(switch, census.anchor)
    if uplink is not none or switch == census.anchor {
      anchored.push(switch)
    } else if runs.any(run => run.port != runs[0].port) {
      unsure.push(switch)
    } else {
      uplink = runs.first()?.port  // A switch that has used at most one port can always be a leaf.
    }

    uplinks.push(uplink)
  }

  guesses = plan_guesses(tables, census, anchored, unsure)
  var guess_of = Map<Device, Size>()
  for index, guess in guesses {
    guess_of[guess.switch] = index
    uplinks[guess.switch] = guess.options[0]
  }

  stances = List.filled_by(uplinks.size, switch => tables.stance(census, switch, uplinks[switch]))
  Search { tables, census, stances, guesses, guess_of }
}

// Later guesses are replaced first, so they go outward from the anchor, and a wrong one is soon
// stuck with those before it. A device is *met* once an earlier switch knows it, and the next guess
// is for the switch that knows the most of those.
fn plan_guesses(
  tables: Tables,
  census: Census,
  anchored: [Device],
  take unsure: List<Device>,
) -> List<Guess> {
  if unsure.is_empty() { return [] }
  var is_met = List.filled(tables.inventory.device_count, false)
  for switch in anchored {
    for_each_known(tables, switch, device => is_met[device] = true)
  }

  var met_counts = List.filled(tables.inventory.switch_count, 0)
  var knowers_of_unmet = Map<Device, Set<Device>>()
  for switch in unsure {
    for_each_known(tables, switch, device => {
      if is_met[device] {
        met_counts[switch] += 1
      } else {
        _ = knowers_of_unmet.get_or_insert(device, Set()).add(switch)
      }
    })

    met_counts[switch] -= census.repeats_of(switch).count(entry => is_met[entry.device])
  }

  var guesses = List<Guess>()
  while unsure.find_max_by(switch => met_counts[switch]) is some(next) {
    switch = unsure.remove(next)
    guesses.push(Guess { switch, options: uplink_options(tables, census, switch, is_met) })
    for_each_known(tables, switch, device => {
      if replace(edit is_met[device], true) { return }
      for knower in knowers_of_unmet[device] { met_counts[knower] += 1 }
    })
  }

  guesses
}

// Passes on the switch itself, and each address in its table.
inline fn for_each_known(tables: Tables, switch: Device, visit: fn(Device)) {
  visit(switch)
  for run in tables.runs_of(switch) {
    for device in tables.devices(run) { visit(device) }
  }
}

// Returns the likeliest first. Devices that have been met tend to lie toward the anchor.
fn uplink_options(tables: Tables, census: Census, switch: Device, is_met: [Bool]) -> List<Port?> {
  var weights = Map<Port, Int>()
  for run in tables.runs_of(switch) {
    total = tables.devices(run).sum(device => weight(tables, is_met, device))
    weights.get_or_insert(run.port, 0) += total
  }

  for entry in census.repeats_of(switch) {
    weights[entry.port] -= weight(tables, is_met, entry.device)
  }

  ports = weights.entry_list().sorted_by(port => -port.value)
  var options: List<Port?> = ports.map(port => some(port.key))
  options.insert(ports.count(port => port.value > 1), none)
  options
}

// A port with one host probably leads to just that, so an unused port is likelier to be the uplink.
// One with a switch may lead anywhere.
inline fn weight(tables: Tables, is_met: [Bool], device: Device) -> Int {
  if not is_met[device] { return 0 }
  if tables.inventory.is_switch(device) { 2 } else { 1 }
}

// Replaces guesses until the ones that caused this dead end fit. Returns an outcome if the search
// is over.
fn Search.get_past(edit self, stuck: Stuck, edit retries: Retries) -> Outcome? {
  if stuck.switches.all(switch => not @guess_of.has(switch)) {
    return :contradictory(stuck.switches)
  }

  if retries.left == 0 { return :undecided }

  // Blaming the earliest guesses that will do keeps the most work.
  var culprits = stuck.switches.sorted_by(switch => @guess_of.get(switch) else -1)
  loop {
    // Each option gets its own narrowing, or every mix of the culprits' options might be tried.
    culprits = @narrow(culprits)
    if @replace_one_of(culprits) is some(witnesses) { return :contradictory(witnesses) }
    retries.left -= 1
    if retries.left == 0 or not @is_stuck(culprits) { return none }
  }
}

// The suspects must be stuck together. Returns what `shrink` would, with far less laying out: the
// last switch of the shortest start that's stuck is needed, and so on for those before it.
fn Search.narrow(self, take suspects: List<Device>) -> List<Device> {
  // The last one that's needed is most often among the first guesses, and the others come early.
  var needed = List<Device>(), is_stuck = List.filled(@stances.size, false)
  var least = min(suspects.count(switch => not @guess_of.has(switch)), suspects.size - 1)
  while suspects.last() is some(last) {
    var too_few = -1, stride = 1
    while too_few + 1 < suspects.size {
      counts = counts_to_try(least, suspects.size, stride)
      results = parallel.map(counts, count => {
        var kept = suspects[..count].list()
        kept.extend(needed)
        layout.stuck_among(@tables, @stances, kept)
      })

      first_stuck = results.find_where(stuck => not stuck.is_empty()) else results.size
      if first_stuck > 0 { too_few = counts[first_stuck - 1] }
      if results.get(first_stuck) is some(stuck) {
        is_stuck.fill(false)
        for switch in stuck { is_stuck[switch] = true }
        if too_few > 0 {
          too_few = suspects[..too_few].count(switch => is_stuck[switch])
        }

        suspects = suspects[..counts[first_stuck]].filter(switch => is_stuck[switch])
      }

      least = too_few + 1
      stride = min(stride * 16, suspects.size)
    }

    found = suspects.pop() else break
    needed.insert(0, found)

    // In a long run of needed switches, such as a ring, each then takes one test.
    least = if found == last { suspects.size - 1 } else { 0 }
  }

  needed
}

// How many strides ahead each of the four layouts that run together looks. The answer is most often
// at the very start, so the first two are next to each other and the gaps then grow. The last
// one's reach is the next try's stride. These only affect how long narrowing takes.
const reaches = [1, 2, 6, 16]

// Picks a few numbers from `least` up to `limit`. They're spread evenly once the stride is long.
fn counts_to_try(least: Int, limit: Int, stride: Int) -> List<Int> {
  var counts = List.filled_by(4, index => {
    least + min(stride * reaches[index] - 1, (limit - least) * (index + 1) / 5)
  })

  counts.dedup()
  counts
}

fn Search.is_stuck(self, switches: [Device]) -> Bool {
  not layout.stuck_among(@tables, @stances, switches).is_empty()
}

// These switches' uplinks can't all be right. Moves the last guess among them to its next option,
// or if it has none, the last of those that ruled its options out. If nothing can be moved, returns
// the switches whose tables showed that.
fn Search.replace_one_of(edit self, culprits: [Device]) -> List<Device>? {
  var blamed = Set.of(culprits.filter_map(switch => @guess_of.get(switch)))
  var witnesses = Set.of(culprits)
  while blamed.keys().max() is some(last) {
    _ = blamed.swap_remove(last)
    edit guess = @guesses[last]
    guess.blamed.add_all(blamed)
    guess.witnesses.add_all(witnesses)
    if guess.chosen + 1 < guess.options.size {
      @choose(last, guess.chosen + 1)
      @reopen_after(last)
      return none
    }

    blamed = copy guess.blamed
    witnesses = copy guess.witnesses
  }

  witnesses.keys()
}

// Starts again on each guess whose options were ruled out by one that has changed.
fn Search.reopen_after(edit self, first_changed: Size) {
  var changed = Set.of([first_changed])
  for index in first_changed + 1..@guesses.size {
    if not @guesses[index].blamed.has_any(changed) { continue }
    @guesses[index].blamed = Set()
    @guesses[index].witnesses = Set()
    @choose(index, 0)
    _ = changed.add(index)
  }
}

fn Search.choose(edit self, index: Size, option: Size) {
  edit guess = @guesses[index]
  guess.chosen = option
  @stances[guess.switch] = @tables.stance(@census, guess.switch, guess.options[option])
}
