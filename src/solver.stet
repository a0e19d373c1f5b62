// Finds a tree that agrees with the tables, or shows that there's none.
//
// The address that the most switches know, the anchor, is put at the top. That gives those switches
// their uplinks, and if it's all of them, one layout settles the matter. For the others the problem
// is NP-hard, so their uplinks are guessed, and a guess that gets a layout stuck is replaced.
import ./evidence { Device, Entry, Inventory, Port }
import ./layout { Layout, Stuck }
import ./shrink { shrink }
import ./tables { Stance, Table, Tables }
import ./wiring { Wiring }

pub type Outcome = solved(Wiring) | contradictory | undecided

// How many more wrong guesses may be replaced.
pub data Retries { left: Size }

// A switch whose uplink has to be guessed.
type Guess {
  switch: Device,
  options: List<Port?>,
  chosen: Size = 0,
  blamed: Set<Size> = Set(),  // The earlier guesses that rule out the options before `chosen`.
}

type Search { tables: read Tables, stances: List<Stance>, guesses: List<Guess> }

pub fn solve(inventory: Inventory, entries: [Entry], edit retries: Retries) -> Outcome {
  tables = Tables.new(inventory, entries) catch _ { return :contradictory }
  var search = Search.new(tables)
  switches = List.filled_by(inventory.switch_count, switch => u32(switch))
  loop {
    layout = Layout.new(tables, search.stances, switches) catch stuck {
      if search.get_past(stuck, edit retries) is some(outcome) { return outcome }
      continue
    }

    return :solved(layout.wiring(tables, search.stances))
  }
}

fn Search.new(tables: Tables) -> Search {
  anchor = tables.anchor()
  var stances = List<Stance>(), guesses = List<Guess>()
  for index, table in tables.by_switch {
    switch = u32(index)
    options: List<Port?> = if switch == anchor { [none] } else { uplink_options(table, anchor) }
    stances.push(tables.stance(switch, options[0]))
    if options.size > 1 { guesses.push(Guess { switch, options }) }
  }

  // Later guesses are replaced first, so the ones with the least to go on come last.
  guesses.sort_by(guess => -tables.by_switch[guess.switch].values().sum(devices => devices.size))
  Search { tables, stances, guesses }
}

// Returns the likeliest first.
fn uplink_options(table: Table, anchor: Device) -> List<Port?> {
  for port, devices in table {
    if devices.has(anchor) { return [port] }
  }

  // A switch that has used at most one port can always be a leaf.
  var ports = table.keys()
  if ports.size <= 1 { return [ports.first()] }

  // A port with one address probably leads to just that device, so an unused port is likelier.
  ports.sort_by(port => -table[port].size)
  var options: List<Port?> = ports.map(port => some(port))
  options.insert(ports.count(port => table[port].size > 1), none)
  options
}

// Replaces guesses until the ones that caused this dead end fit. Returns an outcome if the search
// is over.
fn Search.get_past(edit self, stuck: Stuck, edit retries: Retries) -> Outcome? {
  var settled = Set.of(stuck.switches), suspects = List<Size>()
  for index, guess in @guesses {
    if settled.swap_remove(guess.switch) { suspects.push(index) }
  }

  if suspects.is_empty() { return :contradictory }
  if retries.left == 0 { return :undecided }
  others = settled.keys()
  culprits = shrink(suspects, kept => @is_stuck(others, kept))
  loop {
    if not @replace_one_of(culprits) { return :contradictory }
    retries.left -= 1
    if retries.left == 0 or not @is_stuck(others, culprits) { return none }
  }
}

fn Search.is_stuck(self, settled: [Device], guessed: [Size]) -> Bool {
  switches = settled.list() + guessed.map(index => @guesses[index].switch)
  _ = Layout.new(@tables, @stances, switches) catch _ { return true }
  false
}

// These guesses can't all be right. Moves the last of them to its next option, or if it has none,
// the last of those that ruled its options out. Returns false if every option is ruled out.
fn Search.replace_one_of(edit self, culprits: [Size]) -> Bool {
  var blamed = Set.of(culprits)
  while blamed.keys().max() is some(last) {
    _ = blamed.swap_remove(last)
    edit guess = @guesses[last]
    guess.blamed.add_all(blamed)
    if guess.chosen + 1 < guess.options.size {
      @choose(last, guess.chosen + 1)
      @reopen_after(last)
      return true
    }

    blamed = copy guess.blamed
  }

  false
}

// Starts again on each guess whose options were ruled out by one that has changed.
fn Search.reopen_after(edit self, first_changed: Size) {
  var changed = Set.of([first_changed])
  for index in first_changed + 1..@guesses.size {
    if not @guesses[index].blamed.has_any(changed) { continue }
    @guesses[index].blamed = Set()
    @choose(index, 0)
    _ = changed.add(index)
  }
}

fn Search.choose(edit self, index: Size, option: Size) {
  edit guess = @guesses[index]
  guess.chosen = option
  @stances[guess.switch] = @tables.stance(guess.switch, guess.options[option])
}
