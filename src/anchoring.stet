// Finds the switches' stances once a frame has been heard, when none of them has to be guessed.
// They're the ones that the solver would find if the frames' entries were all in the tables.
import parallel
import ./evidence { Port }
import ./frames { Frames }
import ./tables { Census, Stance, Tables }

pub fn stances(tables: Tables, census: Census, frames: Frames) -> List<Stance> {
  require not frames.senders.is_empty()

  var is_sender = List.filled(tables.inventory.device_count, false)
  for sender in frames.senders { is_sender[sender] = true }
  uplinks = find_uplinks(tables, census, frames)
  var found = parallel.filled_by(uplinks.size, switch => {
    var stance = tables.stance(census, switch, uplinks[switch])

    // A sender is counted below, with the frames, whether or not it was in the table.
    for run in tables.runs_of(switch) {
      if run.port == stance.uplink { continue }
      stance.below_count -= tables.devices(run).sum(device => Int(is_sender[device]))
    }

    for entry in census.repeats_of(switch) {
      stance.below_count += Int(entry.port != stance.uplink and is_sender[entry.device])
    }

    stance.below_count += frames.senders.size * count_below(frames.first_ports[switch], stance)
    stance
  })

  for frame in 0..frames.senders.size {
    for turn in frames.turns_of(frame) {
      edit stance = found[turn.switch]
      before = count_below(frames.first_ports[turn.switch], stance)
      stance.below_count += count_below(turn.port, stance) - before
    }
  }

  found
}

inline fn count_below(port: Port?, stance: Stance) -> Int {
  Int(port is not none and port != stance.uplink)
}

// The anchor is the first device that every switch knows.
fn find_uplinks(tables: Tables, census: Census, frames: Frames) -> List<Port?> {
  frame = frames.senders.find_min_by(sender => sender) else panic("a frame was heard")
  if census.is_anchor_in_every_table and census.anchor < frames.senders[frame] {
    return List.filled_by(
      tables.inventory.switch_count,
      switch => tables.port_of(switch, census.anchor),
    )
  }

  frames.ports_of(frame)
}
