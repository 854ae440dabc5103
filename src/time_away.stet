// When a changed journey keeps the traveler away from a service. ruled_out.stet uses that to decide
// which services are lost, and time_left.stet to decide how much of a stay is left.
//
// In all three files, the service comes first and the journey second, and `f_spec` specifies `f`
// in terms of the notices.
import ./arrangement { Arrangement, period_now, supply_now }
import ./booking { Period, Service }
import ./changes { Change }

// A stretch of time in microseconds, which is empty unless `until` is after `from`.
pub spec data Span { from: Int, until: Int }

pub spec fn micros_shared(period: Period, span: Span) -> Int {
  max(min(period.ends.micros(), span.until) - max(period.starts.micros(), span.from), 0)
}

pub spec fn is_running_journey_spec(journey: Service, changes: [Change]) -> Bool {
  journey.kind is :travel and supply_now(journey, changes) is not :withdrawn
}

// If both ends of `to` are later than those of `from`, this is the smaller move.
spec fn later_by_spec(from: Period, to: Period) -> Int {
  max(min(to.starts.micros() - from.starts.micros(), to.ends.micros() - from.ends.micros()), 0)
}

// The time for which the journey's late end keeps the traveler from this service.
pub spec fn late_end_spec(service: Service, journey: Service, changes: [Change]) -> Span {
  until = period_now(journey, changes).ends.micros()
  if service.period.ends <= journey.period.ends { return Span { from: until, until } }

  excused = later_by_spec(service.period, period_now(service, changes))
  Span { from: journey.period.ends.micros() + excused, until }
}

// The time for which the journey's early start keeps the traveler from this service.
pub spec fn early_start_spec(service: Service, journey: Service, changes: [Change]) -> Span {
  from = period_now(journey, changes).starts.micros()
  if service.period.starts >= journey.period.starts { return Span { from, until: from } }

  excused = later_by_spec(period_now(service, changes), service.period)
  Span { from, until: journey.period.starts.micros() - excused }
}

// How much of the service's current times this one journey leaves the traveler.
pub spec fn micros_left_by(service: Service, journey: Service, changes: [Change]) -> Int {
  period = period_now(service, changes)
  length = period.ends.micros() - period.starts.micros()
  if not is_running_journey_spec(journey, changes) { return length }

  length
    - micros_shared(period, late_end_spec(service, journey, changes))
    - micros_shared(period, early_start_spec(service, journey, changes))
}

// Both ends of the service are this much later than as booked, or earlier if it's negative.
pub spec fn is_moved_by(micros: Int, service: Service, changes: [Change]) -> Bool {
  now = period_now(service, changes)
  now.starts.micros() == service.period.starts.micros() + micros
    and now.ends.micros() == service.period.ends.micros() + micros
}

// A service's times as they were booked, and as they're being judged.
pub data Times { booked: Period, now: Period }

pub fn times_of(arrangement: Arrangement) -> Times {
  Times { booked: arrangement.booked.period, now: arrangement.period }
}

pub fn Times.unmoved(self) -> Times { Times { booked: @booked, now: @booked } }

// Returns the smaller move if both ends of `to` are later than those of `from`, and otherwise 0.
fn later_by(from: Period, to: Period) -> Duration {
  max(min(to.starts - from.starts, to.ends - from.ends), 0s)
}

// Returns the time for which the journey's late end keeps the traveler from a service. As far as
// that service has moved later too, it isn't missed.
pub fn late_end(own: Times, journey: Times) -> Period? {
  if own.booked.ends <= journey.booked.ends { return none }

  moved_by = later_by(own.booked, own.now)
  if journey.now.ends - journey.booked.ends <= moved_by { return none }
  Period { starts: journey.booked.ends + moved_by, ends: journey.now.ends }
}

// Returns the same for an early start, and a service that may have moved earlier.
pub fn early_start(own: Times, journey: Times) -> Period? {
  if own.booked.starts >= journey.booked.starts { return none }

  moved_by = later_by(own.now, own.booked)
  if journey.booked.starts - journey.now.starts <= moved_by { return none }
  Period { starts: journey.now.starts, ends: journey.booked.starts - moved_by }
}

fn is_still_before(first: Arrangement, second: Arrangement) -> Bool {
  first.booked.period.ends <= second.booked.period.starts
    and first.period.ends <= second.period.starts
}

// Says whether it's plain that `journey` takes nothing from the service, because it isn't a running
// journey, or the service is still wholly on its booked side of it. That's so of most pairs.
pub fn is_plainly_clear(own: Arrangement, journey: Arrangement) -> Bool {
  not journey.is_running_journey() or is_still_before(journey, own) or is_still_before(own, journey)
}
