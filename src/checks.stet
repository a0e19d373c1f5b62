// Finds the devices that `--check` names, and makes sure that each can send its frame.
import ./branch { Branch }
import ./evidence { Device }
import ./names { Names }
import ./tester { can_all_be_sent }

pub type Refusal = unknown_name(Text) | no_cables | too_few_frames(needed: Size)

pub fn Refusal.message(self) -> Text {
  match self {
    :unknown_name(name) => "can't check {name}: the file has no switch or host of that name"
    :no_cables => "--check needs cable lines, since without them there's nowhere to send a frame"
    :too_few_frames(needed) =>
      "--check needs {needed.with_noun("test frame", "test frames")}, so raise --max-frames"
  }
}

// These are the devices that have these names, and no others.
spec fn are_named_by(devices: [Device], known: Names, names: [Text]) -> Bool {
  every name in names {
    any device in devices { known.text(device) == name }
  } and every device in devices { names.has(known.text(device)) }
}

// Returns each device once, in the order that they're first named.
pub fn find_devices(office: Branch, names: [Text], max_frames: Size?) -> List<Device> {
  claim if succeeds { are_named_by(result, office.devices, names) }

  // No check is accepted that would then be skipped.
  claim if succeeds {
    can_all_be_sent(result, max_frames else office.devices.size())
  }

  claim if succeeds and not names.is_empty() { office.real_wiring is not none }

  if names.is_empty() { return [] }
  devices = look_up(office.devices, names)
  if office.real_wiring is none { fail Refusal.no_cables }
  if max_frames is some(limit) and limit < devices.size {
    fail Refusal.too_few_frames(devices.size)
  }

  devices
}

fn look_up(known: Names, names: [Text]) -> List<Device> {
  claim if succeeds {
    are_named_by(result, known, names) and can_all_be_sent(result, known.size())
  }

  numbers = numbers_by_name(known)
  var seen = Set<Device>(), devices = List<Device>()
  for index, name in names {
    invariant are_named_by(devices, known, names[..index])
    invariant every other: Device { seen.has(other) == devices.has(other) }

    device = numbers.get(name) else fail Refusal.unknown_name(name)
    if seen.add(device) { devices.push(device) }
  }

  proof pigeonhole_in_range(devices, device => Int(device), 0, known.size())
  devices
}

fn numbers_by_name(known: Names) -> Map<Text, Device> {
  claim every name, device in result { device < known.size() and known.text(device) == name }

  var numbers = Map<Text, Device>()
  for device in 0..u32(known.size()) { numbers[known.text(device)] = device }
  numbers
}
