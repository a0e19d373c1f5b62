// What is known about a branch: its devices, and what its switches have learned.

// Devices are numbered from 0, and the switches come first.
pub type Device = u32

// Ports are numbered by their names, so "1" is the same Port on every switch.
pub type Port = u32

// The switch has learned the device's address on the port.
pub data Entry { switch: Device, port: Port, device: Device }

// No tree agrees with all of these. Each one is needed for that, unless the retries ran out.
pub data Conflict { entries: List<Entry>, ran_out_of_retries: Bool = false }

pub data Inventory { switch_count: Size, device_count: Size } where switch_count <= device_count

pub fn Inventory.is_switch(self, device: Device) -> Bool { device < @switch_count }

pub fn Inventory.switches(self) -> List<Device> {
  List.filled_by(@switch_count, switch => u32(switch))
}

pub fn Inventory.is_host(self, node: u32) -> Bool { @switch_count <= node < @device_count }
