import ./model

test "a broadcast teaches every switch the way to its sender, and nothing else" (
  seed: u32,
  pick: u8,
) {
  world = model.random_world(seed, stale_count: 2)
  known = world.evidence
  sender = u32(Int(pick) % known.inventory.device_count)
  with Network = Simulator.new(world.real_wiring(), known.entries) {
    Network.broadcast(sender)
    for switch, exits in world.real.toward {
      for device, exit in exits {
        before =
          known.entries.first_where(entry => entry.switch == switch and entry.device == device)
        expected = if device == sender { u32.of(exit) } else { before?.port }
        expect Network.look_up(u32(switch), u32(device)) == expected
      }
    }
  }
}
