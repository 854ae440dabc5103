// The times when a changed journey keeps the traveler away, and what those take from other services.
import ./arrangement { period_now, supply_now }
import ./booking { Period, Service }
import ./changes { Change }

// How much of the period lies between two moments. It's nothing if `until` isn't after `from`.
spec fn micros_between(period: Period, from: Moment, until: Moment) -> Int {
  max(min(period.ends.micros(), until.micros()) - max(period.starts.micros(), from.micros()), 0)
}

spec fn is_running(journey: Service, changes: [Change]) -> Bool {
  journey.kind is :travel and supply_now(journey, changes) is not :withdrawn
}

spec fn taken_by_late_end(period: Period, journey: Service, changes: [Change]) -> Int {
  if not is_running(journey, changes) { return 0 }
  micros_between(period, journey.period.ends, period_now(journey, changes).ends)
}

spec fn taken_by_early_start(period: Period, journey: Service, changes: [Change]) -> Int {
  if not is_running(journey, changes) { return 0 }
  micros_between(period, period_now(journey, changes).starts, journey.period.starts)
}

// How much of the service's current times this one journey leaves the traveler.
pub spec fn micros_left_by(journey: Service, service: Service, changes: [Change]) -> Int {
  period = period_now(service, changes)
  period.ends.micros() - period.starts.micros()
    - taken_by_late_end(period, journey, changes)
    - taken_by_early_start(period, journey, changes)
}

// The journey keeps the traveler from some of an excursion, or from all of a stay.
pub spec fn is_kept_from(service: Service, journey: Service, changes: [Change]) -> Bool {
  period = period_now(service, changes)
  left = micros_left_by(journey, service, changes)
  match service.kind {
    :excursion => left < period.ends.micros() - period.starts.micros()
    :stay => left == 0
    :travel | :transfer => false
  }
}
