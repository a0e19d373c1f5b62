// Finds the devices that `--check` names, and makes sure that each can send its frame.
import ./branch { Branch }
import ./evidence { Device }

pub type Refusal = unknown_name(Text) | no_cables | too_few_frames(needed: Size)

pub fn Refusal.message(self) -> Text {
  match self {
    :unknown_name(name) => "can't check {name}: the file has no switch or host of that name"
    :no_cables => "--check needs cable lines, since without them there's nowhere to send a frame"
    :too_few_frames(needed) =>
      "--check needs {needed.with_noun("test frame", "test frames")}, so raise --max-frames"
  }
}

// Returns each device once, in the order that they're first named.
pub fn find_devices(office: Branch, names: [Text], max_frames: Size?) -> List<Device> {
  if names.is_empty() { return [] }
  var numbers = Map<Text, Device>()
  for device in 0..u32(office.devices.size()) { numbers[office.devices.text(device)] = device }

  var seen = Set<Device>(), devices = List<Device>()
  for name in names {
    device = numbers.get(name) else fail Refusal.unknown_name(name)
    if seen.add(device) { devices.push(device) }
  }

  if office.real_wiring is none { fail Refusal.no_cables }
  if max_frames is some(limit) and limit < devices.size {
    fail Refusal.too_few_frames(devices.size)
  }

  devices
}
