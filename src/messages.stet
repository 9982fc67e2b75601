// The form of all that devices send to each other.
import ./records { CandidateId, DeviceId, Record, RecordId }
import ./roster { Roster }

// All that an erasure puts on the network. It has no room for anything but opaque ids.
pub data Marker { candidate: CandidateId, confirmed_by: List<DeviceId> }

// This can't be proved of a marker that has any other field.
pub proof fn marker_holds_only_ids(a: Marker, b: Marker) {
  require a.candidate == b.candidate and a.confirmed_by == b.confirmed_by

  claim a == b
}

pub data Confirmation { candidate: CandidateId, device: DeviceId }

// Every message travels with its sender's roster, so the last two need nothing of their own.
pub type Message =
  | record(Record, requests: List<CandidateId>)  // With those that its empty slots stand for.
  | record_stored(RecordId)
  | marker(Marker)
  | marker_stored(Marker)
  | roster
  | roster_stored

pub spec fn Message.marks(self, candidate: CandidateId) -> Bool {
  match self {
    :marker(marker) | :marker_stored(marker) => marker.candidate == candidate
    :record(_, _) | :record_stored(_) | :roster | :roster_stored => false
  }
}

pub spec fn Message.reports(self, confirmation: Confirmation) -> Bool {
  match self {
    :marker(marker) | :marker_stored(marker) => {
      marker.candidate == confirmation.candidate and marker.confirmed_by.has(confirmation.device)
    }
    :record(_, _) | :record_stored(_) | :roster | :roster_stored => false
  }
}

// Whether the message shows that the candidate asked, by a marker or by an empty slot.
pub spec fn Message.tells_of(self, candidate: CandidateId) -> Bool {
  @marks(candidate) or (self is :record(_, requests) and requests.has(candidate))
}

pub data Packet { from: DeviceId, to: DeviceId, roster: Frozen<Roster>, message: Message }
