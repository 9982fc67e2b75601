// What one device has heard of the devices. It only ever grows, so rosters can be merged in any
// order and any number of times. Every packet carries one, so it stores just what has changed since
// the start.
import ./records { DeviceId }

// A device is wiped once it has heard that it's retired. It only moves down this list.
pub table Standing | label: Str {
  in_service       | "in service"
  retired          | "retired"
  wiped            | "wiped"
}

fn Standing.is_before(self, other: Standing) -> Bool { Int(self) < Int(other) }

fn later_of(a: Standing, b: Standing) -> Standing {
  if a.is_before(b) { b } else { a }
}

pub type Roster {
  founder_count: Size,  // The devices that were registered at the start, which all know each other.
  sponsors: List<DeviceId?> = [],  // For each later device that it has heard of, who set that up.
  standings: List<Standing> = [],  // Any device past the end is in service.
}
  claim @standings.size <= max(@founder_count, @sponsors.size)

  // The standings only reach as far as the last device that's out of service.
  claim if @standings.last() is some(last) { last != :in_service }

  // No device is heard of before the one that set it up.
  claim every device, sponsor in @sponsors {
    if sponsor is some(earlier) {
      earlier < device and (earlier < @founder_count or @sponsors[earlier] is not none)
    }
  }

pub fn Roster.new(founder_count: Size) -> Roster { Roster { founder_count } }

// Every device on the roster has a smaller id than this. Some that do may not be on it yet.
pub fn Roster.id_limit(self) -> Size { max(@founder_count, @sponsors.size) }

pub fn Roster.sponsor_of(self, device: DeviceId) -> DeviceId? {
  if device < @sponsors.size { @sponsors[device] } else { none }
}

pub fn Roster.knows(self, device: DeviceId) -> Bool {
  device < @founder_count or @sponsor_of(device) is not none
}

pub fn Roster.standing_of(self, device: DeviceId) -> Standing {
  if device < @standings.size { @standings[device] } else { :in_service }
}

pub fn Roster.has_retirements(self) -> Bool {
  claim result == any device: DeviceId { @standing_of(device) != :in_service }

  // There's no need to search, since the last standing is always a retired or a wiped device's.
  prove @standings.is_empty() or @standing_of(@standings.size - 1) != :in_service
  not @standings.is_empty()
}

// Returns the devices in the order in which they were registered.
pub fn Roster.devices(self) -> List<DeviceId> {
  claim every device: DeviceId { result.has(device) == @knows(device) }

  var devices: List<DeviceId> = List.filled_by(@id_limit(), device => device)
  if @id_limit() > @founder_count { devices.retain(device => @knows(device)) }
  devices
}

// Whether this roster has all the news that the other has.
pub spec fn Roster.includes(self, other: Roster) -> Bool {
  every device: DeviceId {
    (not other.knows(device) or @knows(device))
      and Int(@standing_of(device)) >= Int(other.standing_of(device))
  }
}

pub fn Roster.is_up_to_date_with(self, other: Roster) -> Bool {
  claim result == @includes(other)

  for device in min(@founder_count, other.id_limit())..other.id_limit() {
    if other.knows(device) and not @knows(device) { return false }
  }

  for device in 0..other.standings.size {
    if @standing_of(device).is_before(other.standing_of(device)) { return false }
  }

  true
}

pub fn Roster.merged(self, other: Roster) -> Roster {
  claim result.id_limit() == max(@id_limit(), other.id_limit())
  claim every device: DeviceId {
    result.knows(device) == (@knows(device) or other.knows(device))
      and result.sponsor_of(device) == (@sponsor_of(device) else other.sponsor_of(device))
      and result.standing_of(device) == later_of(@standing_of(device), other.standing_of(device))
  }

  size = max(@sponsors.size, other.sponsors.size)
  Roster {
    founder_count: max(@founder_count, other.founder_count),
    sponsors: List.filled_by(size, device => @sponsor_of(device) else other.sponsor_of(device)),
    standings: List.filled_by(max(@standings.size, other.standings.size), device => {
      later_of(@standing_of(device), other.standing_of(device))
    }),
  }
}

pub fn Roster.with_newcomer(self, newcomer: DeviceId, sponsor: DeviceId) -> Roster {
  require @knows(sponsor) and newcomer >= @id_limit()

  claim result.id_limit() == newcomer + 1 and result.standing_of(newcomer) == :in_service
  claim every device: DeviceId {
    result.knows(device) == (@knows(device) or device == newcomer)
      and result.sponsor_of(device)
        == (if device == newcomer { some(sponsor) } else { @sponsor_of(device) })
      and result.standing_of(device) == @standing_of(device)
  }

  var sponsors = @sponsors
  sponsors.grow_to(newcomer, none)
  sponsors.push(sponsor)
  Roster { ..self, sponsors }
}

pub fn Roster.with_standing(self, device: DeviceId, standing: Standing) -> Roster {
  require @knows(device) and @standing_of(device).is_before(standing)

  claim result.id_limit() == @id_limit()
  claim every other: DeviceId {
    result.knows(other) == @knows(other)
      and result.sponsor_of(other) == @sponsor_of(other)
      and result.standing_of(other) == if other == device { standing } else { @standing_of(other) }
  }

  var standings = @standings
  standings.grow_to(device + 1, :in_service)
  standings[device] = standing
  Roster { ..self, standings }
}
