// Maps a branch in rounds: deduce what's possible, send the frames that will teach the most, and
// collect what the switches learned.
import ./chart { Chart }
import ./evidence { Device, Entry }
import ./frames { Frames }
import ./network { Network }
import ./tables { Census, Tables }

// Entries are only ever added. If a frame shows that one was stale, the two are a conflict.
pub type Survey {
  pub readonly tables: read Tables,
  pub readonly frames: Frames = Frames.new(),
  pub readonly senders: List<Device> = [],
}

pub fn Survey.new(tables: Tables) -> Survey { Survey { tables } }

// Returns all that these switches are known to have learned, in the order that it was collected.
pub fn Survey.entries_of(self, switches: [Device]) -> List<Entry> {
  is_wanted = Set.of(switches)
  var entries = @tables.entries_of(switch => is_wanted.has(switch))
  is_sender = Set.of(@frames.senders)
  collected = Set.of(entries.filter(entry => is_sender.has(entry.device)))
  for entry in @frames.entries_of(switch => is_wanted.has(switch)) {
    if not collected.has(entry) { entries.push(entry) }
  }

  entries
}

pub fn Survey.run(edit self, max_frames: Size, max_retries: Size) -> Chart {
  tested claim if succeeds { result.map.explains_all(@tables) }
  tested claim if succeeds {
    every entry in @frames.entries() { result.map.explains(entry) }
  }

  tested claim @senders.size <= max(max_frames, (old @senders).size)
  tested claim Network.broadcast.calls.size == @senders.size - (old @senders).size
  tested claim @frames.senders.starts_with(old @frames.senders)

  while @senders.size < max_frames {
    // One frame from the anchor makes guessing needless, so don't search while one can be sent.
    chart = Chart.new(@tables.plus(@frames.entries()), max_retries: 0) catch :undecided {
      anchor = @anchor()
      if @senders.has(anchor) { break }
      @test([anchor])
      continue
    }

    asked = Set.of(@senders)
    senders = chart.next_senders.filter(sender => not asked.has(sender))
    if senders.is_empty() { return chart }
    @test(senders.first_items(max_frames - @senders.size))
  }

  Chart.new(@tables.plus(@frames.entries()), max_retries)
}

fn Survey.anchor(self) -> Device {
  census = Census.new(@tables.plus(@frames.entries())) catch _ {
    panic("the solver would have called these contradictory")
  }

  census.anchor(@tables.inventory)
}

fn Survey.test(edit self, senders: [Device]) {
  tested claim @senders == old @senders + senders
  tested claim Network.broadcast.calls.size == senders.size
  tested claim @frames.senders.starts_with(old @frames.senders)

  for sender in senders { Network.broadcast(sender) }
  @senders.extend(senders)
  @frames.collect(senders)
}
