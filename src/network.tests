import ./model

test "a broadcast teaches every switch the way to its sender, and nothing else" (
  seed: u32,
  pick: u8,
) {
  world = model.random_world(seed)
  real = world.real_wiring()
  device_count = u32(real.inventory.device_count)
  sender = u32(pick) % device_count
  with Network = Simulator.new(real) {
    Network.broadcast(sender)
    for device in 0..device_count {
      ports = world.real.toward.map(exits => u32.of(exits[device]))
      expect Network.look_up(device) == (if device == sender { some(ports) } else { none })
    }
  }
}

test "comparing two senders gives each switch that has them on different ports, once" (seed: u32) {
  world = model.random_world(seed)
  real = world.real_wiring()
  with Network = Simulator.new(real) {
    for sender in 0..u32(real.inventory.device_count) {
      var turns = List<Turn>()
      expect not Network.compare(sender, earlier: 0, edit turns)
      Network.broadcast(sender)
      for earlier in 0..=sender {
        var expected = List<Turn>()
        for switch, exits in world.real.toward {
          if exits[sender] == exits[earlier] { continue }
          expected.push(Turn { switch: u32(switch), port: u32.of(exits[sender]) })
        }

        expect Network.compare(sender, earlier, edit turns)
        expect turns.take().sorted_by(turn => turn.switch) == expected
      }
    }
  }
}
