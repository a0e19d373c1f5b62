// Makes up a branch file, with random cables and the tables that ordinary traffic would leave.
import cli
import random { Rng }

pub type Percent = Int where 0 <= it <= 100

pub data Recipe {
  switches: Int = 4,           // how many switches
  hosts: Int = 16,             // how many hosts
  hub_percent: Percent = 5,    // the chance that a port leads to a hub
  kept_percent: Percent = 80,  // the chance that a switch still has an address that it learned
  seed: Int = 1,               // the same seed gives the same branch
}
  where switches >= 1, "--switches must be at least 1",
    hosts >= 0, "--hosts can't be negative",
    hosts <= max_devices - switches, "there can't be more than 2^31 devices"

pub Recipe is cli.Cli

// Every device and hub needs a u32.
const max_devices = 1 << 31

// Every switch but the first uses this port for its uplink.
const uplink = 1

// The switch that a device hangs from, perhaps through a hub. Its number is always the lower one.
data Seat { switch: Size, port: Int }

type Site { recipe: Recipe, rng: Rng, seats: List<Seat>, text: Text = "" }

pub fn branch_file(recipe: Recipe) -> Text {
  seats = List.filled(recipe.switches + recipe.hosts, Seat { switch: 0, port: 0 })
  var site = Site { recipe, rng: random.new(recipe.seed), seats }
  site.lay_cables()
  site.fill_tables()
  site.text
}

fn Site.name(self, device: Size) -> Text {
  if device < @recipe.switches { "sw{device + 1}" } else { "pc{device - @recipe.switches + 1}" }
}

fn Site.lower_end(self, device: Size) -> Text {
  if device < @recipe.switches { "{@name(device)} {uplink}" } else { @name(device) }
}

fn Site.lay_cables(edit self) {
  var children = List.filled(@recipe.switches, List<Size>()), hub_count = 0
  for device in 1..@seats.size {
    children[@rng.below(min(device, @recipe.switches))].push(device)
  }

  for switch, edit waiting in children {
    @text.add("switch {@name(switch)}\n")
    @rng.shuffle(edit waiting)
    var port = uplink
    while not waiting.is_empty() {
      port += 1
      has_hub = waiting.size >= 2 and @rng.below(100) < @recipe.hub_percent
      var upper = "{@name(switch)} {port}", count = 1
      if has_hub {
        hub_count += 1
        @text.add("hub hub{hub_count}\ncable {upper} hub{hub_count}\n")
        upper = "hub{hub_count}"
        count = @rng.between(2, min(4, waiting.size))
      }

      for device in waiting.split_off(waiting.size - count) {
        @seats[device] = Seat { switch, port }
        @text.add("cable {upper} {@lower_end(device)}\n")
      }
    }
  }
}

// Each host talks to the first, which is the server, and to one other.
fn Site.fill_tables(edit self) {
  var tables = List.filled(@recipe.switches, Map<Size, Int>())
  server = @recipe.switches
  for host in server..@seats.size {
    @converse(edit tables, host, server)
    @converse(edit tables, host, server + @rng.below(@recipe.hosts))
  }

  for switch, table in tables {
    var by_port = Map<Int, List<Text>>()
    for device, port in table {
      if @rng.below(100) >= @recipe.kept_percent { continue }
      by_port.get_or_insert(port, []).push(@name(device))
    }

    for port in by_port.keys().sorted() {
      @text.add("table {@name(switch)} {port} {by_port[port].join(" ")}\n")
    }
  }
}

// Each switch on the path between two hosts learns both. Climb from both ends until they meet.
fn Site.converse(self, edit tables: [Map<Size, Int>], first: Size, second: Size) {
  var near = first, near_seat = @seats[first], far = second, far_seat = @seats[second]
  while near_seat.switch != far_seat.switch {
    if near_seat.switch < far_seat.switch {
      swap(edit near, edit far)
      swap(edit near_seat, edit far_seat)
    }

    tables[near_seat.switch][near] = near_seat.port
    tables[near_seat.switch][far] = uplink
    near_seat = @seats[near_seat.switch]
  }

  tables[near_seat.switch][near] = near_seat.port
  tables[near_seat.switch][far] = far_seat.port
}
