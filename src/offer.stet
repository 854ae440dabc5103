// Replacements that a specialist has found, and that the traveler hasn't accepted.
import time
import ./access { Name, Need }
import ./changes { Alteration, Change }
import ./money { Amount }

// In a checked dossier, `what` is a substitution or new times.
pub data OfferedChange { service: Name, what: Alteration }

pub data Offer {
  id: Name,
  changes: List<OfferedChange> = [],  // An offer with none is refused, by its id.
  open_until: time.Date? = none,      // The last day on which it can be taken.
  goodwill: Amount = 0,
}

// Returns the offer's changes as if they'd been notified on this day.
internal fn Offer.notices(self, day: time.Date) -> List<Change> {
  @changes.map(change => Change { service: change.service, notified: day, what: change.what })
}

// Says whether the offer has a substitute for the service that's unknown for this need.
internal fn Offer.is_unknown_for(self, service: Str, need: Need) -> Bool {
  @changes.any(
    change => change.service == service
      and change.what is :substitution(substitute)
      and substitute.survey.fit(need) is :unknown
  )
}
