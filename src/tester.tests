import ./network { Deaf, Simulator }
import ./wiring { Wiring }

// Returns what the switches of a simulated branch learn from these senders, in this many rounds.
pub fn frames_from(real: Wiring, senders: [Device], round_count: Size = 1) -> Frames {
  var tester = Tester.new()
  round_size = max(senders.size.ceil_div(round_count), 1)
  with Network = Simulator.new(real) {
    for round in senders.chunks(round_size) { tester.ask(round) }
  }

  tester.frames
}

test "a device that's wanted twice is asked once" with Network = Deaf {} {
  var tester = Tester.new()
  tester.ask([2])
  expect tester.not_yet_asked([1, 2, 1, 0, 3], max_frames: 3) == [1, 0]
}
