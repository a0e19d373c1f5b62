// What the switches learned from test frames.
//
// Each frame gives every switch an entry. Only the first frame's are stored in full, and for the
// others, just the few that differ from those.
import parallel
import ./evidence { Device, Entry, Port }
import ./network { Network }
import ./wiring { Turn, Wiring }

// Frames are numbered in the order that they were heard.
pub type Frames {
  pub readonly senders: List<Device> = [],
  pub readonly first_ports: List<Port?> = [],
  turns: List<Turn> = [],
  turn_starts: List<Size> = [0],  // Each frame's turns are from its start up to the next frame's.
  round_ends: List<Size> = [],
}

pub fn Frames.new() -> Frames { Frames {} }

// All that the earlier frames showed is still here, unchanged.
pub spec fn Frames.has_kept(self, earlier: Frames) -> Bool {
  @senders.starts_with(earlier.senders)
    and @turns.starts_with(earlier.turns)
    and @turn_starts.starts_with(earlier.turn_starts)
    and (earlier.senders.is_empty() or @first_ports == earlier.first_ports)
}

// Collects what the switches learned from a round of broadcasts.
pub fn Frames.collect(edit self, senders: [Device]) {
  claim @has_kept(old self)

  var turns = List<Turn>()
  for sender in senders {
    if @senders.first() is some(first) {
      turns.clear()
      if not Network.compare(sender, first, edit turns) { continue }
      @turns.extend(turns)
    } else {
      @first_ports = Network.look_up(sender) else continue
    }

    @senders.push(sender)
    @turn_starts.push(@turns.size)
  }

  @round_ends.push(@senders.size)
}

pub inline fn Frames.turns_of(self, frame: Size) -> [Turn] {
  @turns[@turn_starts[frame]..@turn_starts[frame + 1]]
}

// Returns the port on which each switch has this frame's sender.
pub fn Frames.ports_of(self, frame: Size) -> List<Port?> {
  var ports = copy @first_ports
  for turn in @turns_of(frame) { ports[turn.switch] = turn.port }
  ports
}

// Returns the wanted switches' entries. In each round, they go switch by switch.
pub fn Frames.entries_of(self, is_wanted: fn(Device) -> Bool) -> List<Entry> {
  var entries = List<Entry>(), start: Size = 0
  for end in @round_ends {
    var round = List<Entry>()
    for frame in start..end {
      for index, port in @ports_of(frame) {
        switch = u32(index)
        if is_wanted(switch) and port is some(known) {
          round.push(Entry { switch, port: known, device: @senders[frame] })
        }
      }
    }

    round.sort_by_int(entry => entry.switch)
    entries.append(round)
    start = end
  }

  entries
}

pub fn Frames.entries(self) -> List<Entry> { @entries_of(_ => true) }

const frames_per_batch = 256

// Divides the frames from this one on into batches, and passes each one's bounds to some core.
pub inline fn Frames.map_batches<T>(self, from: Size, work: pure fn(Size, Size) -> T) -> List<T> {
  parallel.filled_by((@senders.size - from).ceil_div(frames_per_batch), batch => {
    start = from + batch * frames_per_batch
    work(start, min(start + frames_per_batch, @senders.size))
  })
}

// Returns true if the map has each sender behind the port on which each switch heard it.
pub fn Frames.agree_with(self, map: Wiring) -> Bool {
  first = @senders.first() else return true
  if map.ports_toward(first) != @first_ports { return false }
  verdicts = @map_batches(0, (start, end) => {
    var ports = copy @first_ports, agrees = true
    for frame in start..end {
      for turn in @turns_of(frame) { ports[turn.switch] = turn.port }

      // The map's turns have to undo just those.
      map.for_each_turn(first, @senders[frame], turn => {
        agrees &= replace(edit ports[turn.switch], @first_ports[turn.switch]) == turn.port
      })

      for turn in @turns_of(frame) { agrees &= ports[turn.switch] == @first_ports[turn.switch] }
    }

    agrees
  })

  not verdicts.has(false)
}
