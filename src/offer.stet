// Replacements that a specialist has found, and that the traveler hasn't accepted.
import time
import ./access { Name, Need }
import ./booking { Period }
import ./changes { Alteration, Change, notified_times }
import ./money { Amount }

// In a checked dossier, `what` is a substitution or new times.
pub data OfferedChange { service: Name, what: Alteration }

pub data Offer {
  id: Name,
  changes: List<OfferedChange> = [],  // An offer with none is refused, by its id.
  open_until: time.Date? = none,      // The last day on which it can be taken.
  goodwill: Amount = 0,
}

// Returns the offer's changes as if they'd been notified on this day.
internal fn Offer.notices(self, day: time.Date) -> List<Change> {
  @changes.map(change => Change { service: change.service, notified: day, what: change.what })
}

// Returns the times that the offer's substitute for a service takes from one of the dossier's
// `notices`. It's none if the substitute has the booked times, or the offer gives its own.
pub fn Offer.inherited_times(self, service: Str, notices: [Change]) -> Period? {
  is_moved = @changes.any(change => change.service == service and change.what is :new_times(_))
  if is_moved { none } else { notified_times(notices, service) }
}

// Says whether the offer has a substitute for the service that's unknown for this need.
internal fn Offer.is_unknown_for(self, service: Str, need: Need) -> Bool {
  @changes.any(
    change => change.service == service
      and change.what is :substitution(substitute)
      and substitute.survey.fit(need) is :unknown
  )
}
