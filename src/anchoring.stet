// Finds the switches' stances once a frame has been heard, when none of them has to be guessed.
//
// Each `uplink` and `below_count` is what the solver would find if the frames' entries were all in
// the tables, since those two decide the map. `above_count` has just the file's entries. It's only
// a hint to `layout.likely_order`, which can change a layout's time but not its result.
import ./evidence { Port }
import ./frames { Frames }
import ./tables { Census, Stance, Tables }
import ./teaching

// The tables have the file's entries and the frames' key ones, which imply all that was collected.
pub data Anchored { tables: Tables, stances: List<Stance> }

pub fn Anchored.new(file: Tables, census: Census, frames: Frames) -> Anchored {
  proved require frames.any_heard()

  var anchoring = Anchoring.new(file, census)
  stances = anchoring.stances(frames)
  Anchored { tables: file.plus(teaching.key_entries(frames, stances)), stances }
}

pub type Anchoring {
  tables: read Tables,
  census: read Census,
  is_sender: List<Bool>,
  counted: List<Stance?>,  // Each switch's last stance, by its entries that aren't about a sender.
}

pub fn Anchoring.new(tables: Tables, census: Census) -> Anchoring {
  is_sender = List.filled(tables.inventory.device_count, false)
  Anchoring { tables, census, is_sender, counted: List.filled(tables.inventory.switch_count, none) }
}

// The frames have to begin with those of any earlier call.
pub fn Anchoring.stances(edit self, frames: Frames) -> List<Stance> {
  proved require frames.any_heard()

  // A new sender's entries in the file have to come out of the saved counts.
  var needs_recount = false
  for sender in frames.senders {
    needs_recount |= not replace(edit @is_sender[sender], true) and @census.is_in_a_table[sender]
  }

  uplinks = find_uplinks(@tables, @census, frames)
  var counted = @counted.take()
  counted.parallel_each((switch, edit stance) => {
    if not needs_recount and stance is some(known) and known.uplink == uplinks[switch] { return }
    stance = @stance_without_senders(switch, uplinks[switch])
  })

  var found = List.filled_by(counted.size, switch => {
    var stance = counted[switch] else panic("they were all counted")
    stance.below_count += frames.senders.size * count_below(frames.first_ports[switch], stance)
    stance
  })

  @counted = counted
  for frame in 0..frames.senders.size {
    for turn in frames.turns_of(frame) {
      edit stance = found[turn.switch]
      before = count_below(frames.first_ports[turn.switch], stance)
      stance.below_count += count_below(turn.port, stance) - before
    }
  }

  found
}

fn Anchoring.stance_without_senders(self, switch: Size, uplink: Port?) -> Stance {
  var stance = @tables.stance(@census, switch, uplink)
  for run in @tables.runs_of(switch) {
    if run.port == uplink { continue }
    stance.below_count -= @tables.devices(run).count(device => @is_sender[device])
  }

  for entry in @census.repeats_of(switch) {
    stance.below_count += Int(entry.port != uplink and @is_sender[entry.device])
  }

  stance
}

inline fn count_below(port: Port?, stance: Stance) -> Int {
  Int(port is not none and port != stance.uplink)
}

// The anchor is the first device that every switch knows.
fn find_uplinks(tables: Tables, census: Census, frames: Frames) -> List<Port?> {
  frame = frames.senders.find_min_by(sender => sender) else panic("a frame was heard")
  if census.is_anchor_in_every_table and census.anchor < frames.senders[frame] {
    return List.filled_by(
      tables.inventory.switch_count,
      switch => tables.port_of(switch, census.anchor),
    )
  }

  frames.ports_of(frame)
}
