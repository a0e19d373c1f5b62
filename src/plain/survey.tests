// Maps a branch in rounds: deduce what's possible, send the frames that will teach the most, and
// collect what the switches learned.
import ./chart { Chart }
import ./evidence { Device, Entry, Evidence }
import ./network { Network }
import ./tables { Tables }

// A run only ever adds entries. If a frame shows that one was stale, the two are a conflict.
pub type Survey {
  pub readonly known: Evidence,
  pub readonly senders: List<Device> = [],
  pub readonly heard: List<Entry> = [],  // Every entry from a frame, even if it was known before.
}

pub fn Survey.new(take known: Evidence) -> Survey { Survey { known } }

// Makes it as if the file had had just these entries.
pub fn Survey.replace_file(edit self, entries: [Entry]) {
  in_file = Set.of(entries)
  @known.entries = entries.list() + @heard.filter(entry => not in_file.has(entry))
}

pub fn Survey.run(edit self, max_frames: Size, max_retries: Size, checks: [Device]) -> Chart {
  if @senders.is_empty() { @test(checks) }
  while @senders.size < max_frames {
    // One frame from the anchor makes guessing needless, so don't search while one can be sent.
    chart = Chart.new(@known, max_retries: 0) catch :undecided {
      anchor = @anchor()
      if @senders.has(anchor) { break }
      @test([anchor])
      continue
    }

    asked = Set.of(@senders)
    senders = chart.next_senders.filter(sender => not asked.has(sender))
    if senders.is_empty() { return chart }
    @test(senders.first_items(max_frames - @senders.size))
  }

  Chart.new(@known, max_retries)
}

fn Survey.anchor(self) -> Device {
  tables = Tables.new(@known.inventory, @known.entries) catch _ {
    panic("the solver would have called these contradictory")
  }

  tables.anchor()
}

pub fn Survey.test(edit self, senders: [Device]) {
  for sender in senders { Network.broadcast(sender) }
  @senders.extend(senders)

  is_sender = Set.of(senders)
  collected = Set.of(@known.entries.filter(entry => is_sender.has(entry.device)))
  for index in 0..@known.inventory.switch_count {
    switch = u32(index)
    for device in senders {
      port = Network.look_up(switch, device) else continue
      entry = Entry { switch, port, device }
      @heard.push(entry)
      if not collected.has(entry) { @known.entries.push(entry) }
    }
  }
}
