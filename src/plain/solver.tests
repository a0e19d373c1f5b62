// Finds a tree that agrees with the tables, or shows that there's none.
//
// The address that the most switches know, the anchor, is put at the top. That gives those switches
// their uplinks, and if it's all of them, one layout settles the matter. For the others the problem
// is NP-hard, so their uplinks are guessed, and a guess that gets a layout stuck is replaced.
import ./evidence { Device, Entry, Inventory, Port }
import ./layout { Layout, Stuck }
import ./shrink { shrink }
import ./tables { Stance, Table, Tables }
import ./wiring { Wiring }

pub type Outcome =
  | solved(Wiring)
  | contradictory(List<Device>)  // These switches' tables are enough to rule out every tree.
  | undecided

// How many more wrong guesses may be replaced.
pub data Retries { left: Size }

// A switch whose uplink has to be guessed.
type Guess {
  switch: Device,
  options: List<Port?>,
  chosen: Size = 0,
  blamed: Set<Size> = Set(),       // The earlier guesses that rule out the options before `chosen`.
  witnesses: Set<Device> = Set(),  // The switches whose tables show that.
}

type Search {
  tables: read Tables,
  stances: List<Stance>,
  guesses: List<Guess>,
  guess_of: Map<Device, Size>,
}

pub fn solve(inventory: Inventory, entries: [Entry], edit retries: Retries) -> Outcome {
  tables = Tables.new(inventory, entries) catch conflict {
    return :contradictory([conflict.entries[0].switch])
  }

  var search = Search.new(tables)
  switches = List.filled_by(inventory.switch_count, switch => u32(switch))
  loop {
    layout = Layout.new(tables, search.stances, switches) catch stuck {
      if search.get_past(stuck, edit retries) is some(outcome) { return outcome }
      continue
    }

    return :solved(layout.wiring(tables, search.stances))
  }
}

fn Search.new(tables: Tables) -> Search {
  anchor = tables.anchor()
  var stances = List<Stance>(), unsure = List<Device>(), met = Set<Device>()
  for index, table in tables.by_switch {
    switch = u32(index)
    var uplink = table.keys().first_where(port => table[port].has(anchor))
    if known_to(tables, switch).has(anchor) {
      met.extend(known_to(tables, switch))
    } else if table.size > 1 {
      unsure.push(switch)
    } else {
      // A switch that has used at most one port can always be a leaf.
      uplink = table.keys().first()
    }

    stances.push(tables.stance(switch, uplink))
  }

  // Later guesses are replaced first, so they go outward from the anchor.
  var guesses = List<Guess>(), guess_of = Map<Device, Size>()
  while unsure.find_max_by(switch => known_to(tables, switch).count(device => met.has(device)))
      is some(next) {
    switch = unsure.remove(next)
    options = uplink_options(tables, switch, met)
    stances[switch] = tables.stance(switch, options[0])
    guess_of[switch] = guesses.size
    guesses.push(Guess { switch, options })
    met.extend(known_to(tables, switch))
  }

  Search { tables, stances, guesses, guess_of }
}

fn known_to(tables: Tables, switch: Device) -> List<Device> {
  tables.by_switch[switch].values().flatten() + [switch]
}

// Returns the likeliest first, going by the devices that earlier switches know.
fn uplink_options(tables: Tables, switch: Device, met: Set<Device>) -> List<Port?> {
  var weights = tables.by_switch[switch].map((port, devices) => {
    shared = devices.filter(device => met.has(device))
    (port, shared.size + shared.count(device => tables.inventory.is_switch(device)))
  })

  // A port with one host probably leads to just that, so an unused port is likelier.
  weights.sort_by(((_, weight)) => -weight)
  var options: List<Port?> = weights.map(((port, _)) => some(port))
  options.insert(weights.count(((_, weight)) => weight > 1), none)
  options
}

// Replaces guesses until the ones that caused this dead end fit. Returns an outcome if the search
// is over.
fn Search.get_past(edit self, stuck: Stuck, edit retries: Retries) -> Outcome? {
  if stuck.switches.all(switch => not @guess_of.has(switch)) {
    return :contradictory(stuck.switches)
  }

  if retries.left == 0 { return :undecided }

  // Blaming the earliest guesses that will do keeps the most work.
  var culprits = stuck.switches.sorted_by(switch => @guess_of.get(switch) else -1)
  loop {
    // Each option gets its own narrowing, or every mix of the culprits' options might be tried.
    culprits = shrink(culprits, kept => @is_stuck(kept))
    if @replace_one_of(culprits) is some(witnesses) { return :contradictory(witnesses) }
    retries.left -= 1
    if retries.left == 0 or not @is_stuck(culprits) { return none }
  }
}

fn Search.is_stuck(self, switches: [Device]) -> Bool {
  _ = Layout.new(@tables, @stances, switches) catch _ { return true }
  false
}

// These switches' uplinks can't all be right. Moves the last guess among them to its next option,
// or if it has none, the last of those that ruled its options out. If nothing can be moved, returns
// the switches whose tables showed that.
fn Search.replace_one_of(edit self, culprits: [Device]) -> List<Device>? {
  var blamed = Set.of(culprits.filter_map(switch => @guess_of.get(switch)))
  var witnesses = Set.of(culprits)
  while blamed.keys().max() is some(last) {
    _ = blamed.swap_remove(last)
    edit guess = @guesses[last]
    guess.blamed.add_all(blamed)
    guess.witnesses.add_all(witnesses)
    if guess.chosen + 1 < guess.options.size {
      @choose(last, guess.chosen + 1)
      @reopen_after(last)
      return none
    }

    blamed = copy guess.blamed
    witnesses = copy guess.witnesses
  }

  witnesses.keys()
}

// Starts again on each guess whose options were ruled out by one that has changed.
fn Search.reopen_after(edit self, first_changed: Size) {
  var changed = Set.of([first_changed])
  for index in first_changed + 1..@guesses.size {
    if not @guesses[index].blamed.has_any(changed) { continue }
    @guesses[index].blamed = Set()
    @guesses[index].witnesses = Set()
    @choose(index, 0)
    _ = changed.add(index)
  }
}

fn Search.choose(edit self, index: Size, option: Size) {
  edit guess = @guesses[index]
  guess.chosen = option
  @stances[guess.switch] = @tables.stance(guess.switch, guess.options[option])
}
