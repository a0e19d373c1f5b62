// Sends a run's test frames, and keeps what they showed.
import ./evidence { Device }
import ./frames { Frames }
import ./network { Network }

// A device that was asked is among the frames' senders only if its frame was heard.
pub type Tester { pub readonly asked: List<Device> = [], pub readonly frames: Frames }
  // No device is asked twice.
  claim @asked.all_distinct(device => device)

// The devices that have been asked to broadcast during the call that a claim is about, in order.
pub spec fn broadcasters() -> [Device] { Network.broadcast.calls.map(call => call.args.sender) }

// A run that begins with these checks has room for them all.
pub spec fn can_all_be_sent(checks: [Device], max_frames: Int) -> Bool {
  checks.all_distinct(device => device) and checks.size <= max_frames
}

// It has asked nobody yet, but may be given frames that were heard before.
pub fn Tester.new(take frames: Frames = Frames.new()) -> Tester { Tester { frames } }

// Returns the wanted devices that haven't been asked, as far as the limit has room for them.
pub fn Tester.not_yet_asked(self, wanted: [Device], max_frames: Size) -> List<Device> {
  claim (@asked + result).all_distinct(device => device)
  claim @asked.size + result.size <= max(max_frames, @asked.size)

  // Only the limit keeps a wanted device from being asked.
  claim @asked.size + result.size >= max_frames
    or every device in wanted { @asked.has(device) or result.has(device) }

  claim if @asked.is_empty() and can_all_be_sent(wanted, max_frames) { result == wanted }

  var taken = Set.of(@asked), round = List<Device>()
  for device in wanted {
    if @asked.size + round.size >= max_frames { break }
    if taken.add(device) { round.push(device) }
  }

  round
}

// Has these devices broadcast together, and collects what the switches learned.
pub fn Tester.ask(edit self, round: [Device]) {
  proved require (@asked + round).all_distinct(device => device)
  claim @asked == old @asked + round
  claim broadcasters() == round
  claim @frames.has_kept(old @frames)

  if round.is_empty() { return }
  for device in round { Network.broadcast(device) }
  @asked.extend(round)
  @frames.collect(round)
}
