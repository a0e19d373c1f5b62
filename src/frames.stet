// What the switches learned from test frames.
//
// Each frame gives every switch an entry. Only the first frame's are stored in full, and for the
// others, just the few that differ from those.
import parallel
import ./evidence { Device, Entry, Port }
import ./network { Network }
import ./tables { Tables }
import ./wiring { Turn, Wiring, has_turn }

// Frames are numbered in the order that they were heard.
pub type Frames {
  pub readonly senders: List<Device> = [],  // For each frame. One that was lost isn't here.
  pub readonly first_ports: List<Port?> = [],
  turns: List<Turn> = [],
  turn_starts: List<Size> = [0],  // Each frame's turns are from its start up to the next frame's.
  round_ends: List<Size> = [],
}
  claim @turn_starts.size == @senders.size + 1

  // The first frame has no turns.
  claim if @senders.is_empty() { @turns.is_empty() } else { @turn_starts[1] == 0 }

pub fn Frames.new() -> Frames { Frames {} }

// Once a frame has been heard, every switch knows its sender, and no uplink has to be guessed.
pub fn Frames.any_heard(self) -> Bool { not @senders.is_empty() }

// All that the earlier frames showed is still here, unchanged.
pub spec fn Frames.has_kept(self, earlier: Frames) -> Bool {
  @senders.starts_with(earlier.senders)
    and @turns.starts_with(earlier.turns)
    and @turn_starts.starts_with(earlier.turn_starts)
    and (earlier.senders.is_empty() or @first_ports == earlier.first_ports)
}

// Collects what the switches learned from a round of broadcasts.
pub fn Frames.collect(edit self, senders: [Device]) {
  claim @has_kept(old self)

  var turns = List<Turn>()
  for sender in senders {
    if @senders.first() is some(first) {
      if not Network.compare(sender, first, edit turns) { continue }
      @turns.extend(turns)
    } else {
      @first_ports = Network.look_up(sender) else continue
    }

    @senders.push(sender)
    @turn_starts.push(@turns.size)
  }

  @round_ends.push(@senders.size)
}

// `numbers` has each sender's new number. A switch has to keep its own.
pub fn Frames.with_hosts_renumbered(self, numbers: [Device]) -> Frames {
  Frames { ..self, senders: @senders.map(sender => numbers[sender]) }
}

spec fn Frames.listed_turns(self, frame: Int) -> [Turn] {
  @turns.slice(@turn_starts.get(frame) else 0, @turn_starts.get(frame + 1) else 0) else []
}

// The port that a switch has after these turns.
spec fn port_after(turns: [Turn], switch: Int, before: Port?) -> Port? {
  claim result == before or has_turn(turns, switch)

  last = turns.last() else return before
  if last.switch == switch {
    last.port
  } else {
    port_after(turns[..turns.size - 1], switch, before)
  }
}

// The port on which a switch heard a frame. A switch has none for its own.
pub spec fn Frames.heard_on(self, frame: Int, switch: Int) -> Port? {
  port_after(@listed_turns(frame), switch, try @first_ports.get(switch))
}

pub inline fn Frames.turns_of(self, frame: Size) -> [Turn] {
  claim result == @listed_turns(frame)

  @turns[@turn_starts[frame]..@turn_starts[frame + 1]]
}

// Returns the port on which each switch has this frame's sender.
pub fn Frames.ports_of(self, frame: Size) -> List<Port?> {
  claim result.size == @first_ports.size
  claim every switch, port in result { port == @heard_on(frame, switch) }

  var ports = copy @first_ports
  apply(@turns_of(frame), edit ports)
  ports
}

pub fn Frames.port_of(self, frame: Size, switch: Device) -> Port? {
  turn =
    @turns_of(frame).first_where(turn => turn.switch == switch) else return @first_ports[switch]
  turn.port
}

inline fn apply(turns: [Turn], edit ports: [Port?]) {
  claim every switch, port in ports { port == port_after(turns, switch, (old ports)[switch]) }

  for turn in turns { ports[turn.switch] = turn.port }
}

// A switch heard this frame on another port than the first, or sent it.
pub data Change { frame: u32, port: Port? }

// Returns each switch's turns in the frames from this one on, or none if it isn't wanted.
pub inline fn Frames.changes(
  self,
  from: Size,
  is_wanted: fn(Device) -> Bool,
) -> List<List<Change>> {
  var changes = List.filled(@first_ports.size, List<Change>())
  for frame in from..@senders.size {
    for Turn { switch, port } in @turns_of(frame) {
      if is_wanted(switch) { changes[switch].push(Change { frame: u32(frame), port }) }
    }
  }

  changes
}

// Returns the entries that have a sender on another port than the one that heard it, in order of
// switch.
pub fn Frames.contradicted(self, tables: Tables) -> List<Entry> {
  var frame_of: List<u32?> = List.filled(tables.inventory.device_count, none)
  for frame, sender in @senders { frame_of[sender] = u32(frame) }

  // For each frame, the latest switch that it turned, and that one's port.
  var latest: List<Turn?> = List.filled(@senders.size, none), found = List<Entry>()
  for switch, changes in @changes(0, _ => true) {
    for Change { frame, port } in changes { latest[frame] = Turn { switch: u32(switch), port } }
    for run in tables.runs_of(switch) {
      for device in tables.devices(run) {
        frame = frame_of[device] else continue
        has_turned = latest[frame]?.switch == u32(switch)
        heard = if has_turned { latest[frame]?.port } else { @first_ports[switch] }
        if heard is some(port) and port != run.port {
          found.push(Entry { switch: u32(switch), port: run.port, device })
        }
      }
    }
  }

  found
}

// Returns the wanted switches' entries. In each round, they go switch by switch.
pub fn Frames.entries_of(self, is_wanted: fn(Device) -> Bool) -> List<Entry> {
  wanted = List.filled_by(@first_ports.size, switch => u32(switch)).filter(is_wanted)
  var entries = List<Entry>(), start: Size = 0, ports = copy @first_ports
  for end in @round_ends {
    var round = List<Entry>()
    for frame in start..end {
      apply(@turns_of(frame), edit ports)
      for switch in wanted {
        if ports[switch] is some(port) {
          round.push(Entry { switch, port, device: @senders[frame] })
        }
      }

      for turn in @turns_of(frame) { ports[turn.switch] = @first_ports[turn.switch] }
    }

    round.sort_by_int(entry => entry.switch)
    entries.append(round)
    start = end
  }

  entries
}

pub fn Frames.entries(self) -> List<Entry> { @entries_of(_ => true) }

const frames_per_batch = 256

// Divides the frames from this one on into batches, and passes each one's bounds to some core.
pub inline fn Frames.map_batches<T>(self, from: Size, work: pure fn(Size, Size) -> T) -> List<T> {
  parallel.filled_by((@senders.size - from).ceil_div(frames_per_batch), batch => {
    start = from + batch * frames_per_batch
    work(start, min(start + frames_per_batch, @senders.size))
  })
}

spec fn Frames.is_explained(self, frame: Int, map: Wiring) -> Bool {
  @senders.get(frame) is some(sender) and every switch in 0..map.inventory.switch_count {
    map.port_between(switch, sender) == @heard_on(frame, switch)
  }
}

// Following the cables from each switch to each sender leaves by the port that heard its frame.
pub spec fn Frames.are_explained_by(self, map: Wiring) -> Bool {
  (@senders.is_empty() or @first_ports.size == map.inventory.switch_count)
    and every frame in 0..@senders.size { @is_explained(frame, map) }
}

pub fn Frames.agree_with(self, map: Wiring) -> Bool {
  claim result == @are_explained_by(map)

  first = @senders.first() else return true
  first_ports = map.ports_toward(first)
  if first_ports != @first_ports { return false }

  verdicts = @map_batches(0, (start, end) => @batch_agrees_with(map, start, end))
  prove every frame in 0..@senders.size {
    verdicts[frame / frames_per_batch] == false or @is_explained(frame, map)
  }

  not verdicts.has(false)
}

fn Frames.batch_agrees_with(self, map: Wiring, start: Size, end: Size) -> Bool {
  claim if @first_is_explained(map) {
    result == every frame in start..end { @is_explained(frame, map) }
  }

  var ports = copy @first_ports, expected = List<Turn>()
  for frame in start..end {
    map.find_turns(@senders[0], @senders[frame], edit expected)
    if not @has_turns(frame, expected, edit ports) { return false }
  }

  true
}

spec fn Frames.first_is_explained(self, map: Wiring) -> Bool {
  @senders.first() is some(first)
    and @first_ports.size == map.inventory.switch_count
    and every switch, port in @first_ports { port == map.port_between(switch, first) }
}

// Returns true if the frame differs from the first by just these turns. `ports` has to be a copy of
// the first frame's, and is again if this returns true.
inline fn Frames.has_turns(self, frame: Size, expected: [Turn], edit ports: [Port?]) -> Bool {
  proved require ports == @first_ports
  claim if result { ports == @first_ports }
  claim result
    == (every turn in expected { @heard_on(frame, turn.switch) == turn.port }
      and every switch, port in @first_ports {
        has_turn(expected, switch) or @heard_on(frame, switch) == port
      })

  turns = @turns_of(frame)
  apply(turns, edit ports)
  if not expected.all(turn => ports[turn.switch] == turn.port) { return false }

  // Undoing those has to leave no others.
  for index, turn in expected {
    invariant every switch, port in ports {
      port
        == if has_turn(expected[..index], switch) {
          @first_ports[switch]
        } else {
          @heard_on(frame, switch)
        }
    }

    ports[turn.switch] = @first_ports[turn.switch]
  }

  turns.all(turn => ports[turn.switch] == @first_ports[turn.switch])
}
