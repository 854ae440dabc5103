// Replacements that a specialist has found, and that the traveler hasn't accepted.
import time
import ./access { Name }
import ./changes { Alteration }
import ./money { Amount }

// In a checked dossier, `what` is a substitution or new times.
pub data OfferedChange { service: Name, what: Alteration }

pub data Offer {
  id: Name,
  changes: List<OfferedChange> = [],  // An offer with none is refused, by its id.
  open_until: time.Date? = none,      // The last day on which it can be taken.
  goodwill: Amount = 0,
}
