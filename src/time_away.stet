// When a changed journey keeps the traveler away from a service. ruled_out.stet uses that to decide
// which services are lost, and time_left.stet to decide how much of a stay is left.
import ./arrangement { Arrangement, period_now, supply_now }
import ./booking { Period, Service }
import ./changes { Change }

// A service's times as they were booked, and as they're being judged.
pub data Times { booked: Period, now: Period }

pub fn times_of(arrangement: Arrangement) -> Times {
  Times { booked: arrangement.booked.period, now: arrangement.period }
}

pub fn Times.unmoved(self) -> Times { Times { booked: @booked, now: @booked } }

// How much of the period lies between two times. It's nothing if `until` isn't after `from`.
pub spec fn micros_between(period: Period, from: Int, until: Int) -> Int {
  max(min(period.ends.micros(), until) - max(period.starts.micros(), from), 0)
}

pub spec fn is_running(journey: Service, changes: [Change]) -> Bool {
  journey.kind is :travel and supply_now(journey, changes) is not :withdrawn
}

// If both ends of `to` are later than those of `from`, this is the smaller move.
spec fn micros_later(from: Period, to: Period) -> Int {
  max(min(to.starts.micros() - from.starts.micros(), to.ends.micros() - from.ends.micros()), 0)
}

// For this service, the journey's late end keeps the traveler away from this time until it ends.
pub spec fn late_from(service: Service, journey: Service, changes: [Change]) -> Int {
  if service.period.ends <= journey.period.ends {
    return period_now(journey, changes).ends.micros()
  }

  journey.period.ends.micros() + micros_later(service.period, period_now(service, changes))
}

// And its early start keeps them away from when it starts until this time.
pub spec fn early_until(service: Service, journey: Service, changes: [Change]) -> Int {
  if service.period.starts >= journey.period.starts {
    return period_now(journey, changes).starts.micros()
  }

  journey.period.starts.micros() - micros_later(period_now(service, changes), service.period)
}

// How much of the service's current times this one journey leaves the traveler.
pub spec fn micros_left_by(journey: Service, service: Service, changes: [Change]) -> Int {
  period = period_now(service, changes)
  length = period.ends.micros() - period.starts.micros()
  if not is_running(journey, changes) { return length }

  now = period_now(journey, changes)
  length
    - micros_between(period, late_from(service, journey, changes), now.ends.micros())
    - micros_between(period, now.starts.micros(), early_until(service, journey, changes))
}

// Both ends of the service are this much later than as booked, or earlier if it's negative.
pub spec fn is_moved_by(micros: Int, service: Service, changes: [Change]) -> Bool {
  now = period_now(service, changes)
  now.starts.micros() == service.period.starts.micros() + micros
    and now.ends.micros() == service.period.ends.micros() + micros
}

// Returns the smaller move if both ends of `to` are later than those of `from`, and otherwise 0.
fn later_by(from: Period, to: Period) -> Duration {
  max(min(to.starts - from.starts, to.ends - from.ends), 0s)
}

// Returns the time for which the journey's late end keeps the traveler from a service. As far as
// that service has moved later too, it isn't missed.
pub fn late_end(journey: Times, own: Times) -> Period? {
  if own.booked.ends <= journey.booked.ends { return none }

  moved_by = later_by(own.booked, own.now)
  if journey.now.ends - journey.booked.ends <= moved_by { return none }
  Period { starts: journey.booked.ends + moved_by, ends: journey.now.ends }
}

// Returns the same for an early start, and a service that may have moved earlier.
pub fn early_start(journey: Times, own: Times) -> Period? {
  if own.booked.starts >= journey.booked.starts { return none }

  moved_by = later_by(own.now, own.booked)
  if journey.booked.starts - journey.now.starts <= moved_by { return none }
  Period { starts: journey.now.starts, ends: journey.booked.starts - moved_by }
}

fn is_still_before(first: Arrangement, second: Arrangement) -> Bool {
  first.booked.period.ends <= second.booked.period.starts
    and first.period.ends <= second.period.starts
}

// A journey takes nothing from a service that's still wholly on its booked side of it. That's so of
// most pairs, and is quick to see.
pub fn may_affect(journey: Arrangement, own: Arrangement) -> Bool {
  journey.is_running_journey()
    and not is_still_before(journey, own)
    and not is_still_before(own, journey)
}
