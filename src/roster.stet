// What one device has heard of the devices.
import ./records { DeviceId }

pub type Roster {
  founder_count: Size,  // The devices that were registered at the start, which all know each other.
}

pub fn Roster.new(founder_count: Size) -> Roster { Roster { founder_count } }

pub fn Roster.knows(self, device: DeviceId) -> Bool { device < @founder_count }

// Returns the devices in the order in which they were registered.
pub fn Roster.devices(self) -> List<DeviceId> {
  claim every device: DeviceId { result.has(device) == @knows(device) }

  List.filled_by(@founder_count, device => device)
}
