// Who set up whom, for proofs. No device knows all of this, and the lemmas here show that what each
// does know is enough: any device that it's missing started with the marker, and so started clean.
import ./messages { Confirmation }
import ./node { has_inherited, is_inherited }
import ./records { CandidateId, DeviceId }
import ./roster { Roster }

// How a device began. One that was registered at the start has no sponsor and no markers.
pub spec data Origin { sponsor: DeviceId?, markers: Set<CandidateId> }

// Whether each device came after its sponsor, and started with every marker that its sponsor did.
pub spec fn are_in_order(origins: [Origin]) -> Bool {
  opaque

  every device, origin in origins {
    if origin.sponsor is some(sponsor) {
      sponsor < device
        and every candidate in origins[sponsor].markers { origin.markers.has(candidate) }
    }
  }
}

// Whether the roster has all the first devices and no made-up one, gives the right sponsors, and
// has all that were set up by any device that it shows as wiped.
pub spec fn matches_origins(roster: Roster, origins: [Origin]) -> Bool {
  roster.id_limit() <= origins.size and every device, origin in origins {
    if roster.knows(device) {
      roster.sponsor_of(device) == origin.sponsor
    } else {
      origin.sponsor is some(sponsor) and roster.standing_of(sponsor) != :wiped
    }
  }
}

// Whether the roster has the device that confirmed, and all that it set up without the marker.
pub spec fn accounts_for(roster: Roster, confirmation: Confirmation, origins: [Origin]) -> Bool {
  roster.knows(confirmation.device) and every device, origin in origins {
    if origin.sponsor == confirmation.device {
      roster.knows(device) or origin.markers.has(confirmation.candidate)
    }
  }
}

pub spec fn started_clean(confirmation: Confirmation, origins: [Origin]) -> Bool {
  origins.get(confirmation.device) is some(origin) and origin.markers.has(confirmation.candidate)
}

pub spec fn is_confirmed_by_all(
  roster: Roster,
  confirmations: Set<Confirmation>,
  candidate: CandidateId,
) -> Bool {
  every device: DeviceId {
    not roster.knows(device)
      or roster.standing_of(device) == :wiped
      or confirmations.has(Confirmation { candidate, device })
  }
}

pub proof fn newcomer_keeps_order(origins: [Origin], sponsor: DeviceId, markers: Set<CandidateId>) {
  require are_in_order(origins) and sponsor < origins.size
  require every candidate in origins[sponsor].markers { markers.has(candidate) }

  claim are_in_order(origins + [Origin { sponsor, markers }])
}

pub proof fn unheard_started_clean(
  device: DeviceId,
  candidate: CandidateId,
  roster: Roster,
  confirmations: Set<Confirmation>,
  origins: [Origin],
) {
  require are_in_order(origins) and matches_origins(roster, origins) and device < origins.size
  require every confirmation in confirmations { accounts_for(roster, confirmation, origins) }
  require is_confirmed_by_all(roster, confirmations, candidate)
  decreases device

  claim roster.knows(device) or origins[device].markers.has(candidate)

  if origins[device].sponsor is some(sponsor) {
    unheard_started_clean(sponsor, candidate, roster, confirmations, origins)
  }
}

// A confirmation that's worked out from a sponsor's was really given.
pub proof fn inherited_started_clean(
  confirmation: Confirmation,
  confirmations: Set<Confirmation>,
  old_confirmations: Set<Confirmation>,
  roster: Roster,
  old_roster: Roster,
  origins: [Origin],
) {
  require are_in_order(origins) and matches_origins(roster, origins)
  require every earlier in old_confirmations { accounts_for(old_roster, earlier, origins) }
  require has_inherited(confirmations, old_confirmations, roster, old_roster)
  require confirmations.has(confirmation)
  decreases confirmation.device

  claim old_confirmations.has(confirmation) or started_clean(confirmation, origins)

  if not old_confirmations.has(confirmation)
      and roster.sponsor_of(confirmation.device) is some(sponsor) {
    given = Confirmation { ..confirmation, device: sponsor }
    inherited_started_clean(given, confirmations, old_confirmations, roster, old_roster, origins)
  }
}

pub proof fn clean_start_is_accounted_for(
  confirmation: Confirmation,
  roster: Roster,
  origins: [Origin],
) {
  require are_in_order(origins) and started_clean(confirmation, origins)
  require roster.knows(confirmation.device)

  claim accounts_for(roster, confirmation, origins)
}

// If an erasure was complete, then each device that's newly heard of inherits a confirmation.
pub proof fn newly_heard_has_confirmed(
  device: DeviceId,
  candidate: CandidateId,
  confirmations: Set<Confirmation>,
  old_confirmations: Set<Confirmation>,
  roster: Roster,
  old_roster: Roster,
  origins: [Origin],
) {
  require matches_origins(roster, origins) and matches_origins(old_roster, origins)
  require has_inherited(confirmations, old_confirmations, roster, old_roster)
  require is_confirmed_by_all(old_roster, old_confirmations, candidate)
  decreases device

  claim old_roster.knows(device)
    or not roster.knows(device)
    or confirmations.has(Confirmation { candidate, device })

  if roster.sponsor_of(device) is some(sponsor) {
    newly_heard_has_confirmed(
      sponsor, candidate, confirmations, old_confirmations, roster, old_roster, origins,
    )
  }
}
