// The times when a changed journey keeps the traveler away, and what those take from other
// services.
import ./arrangement { Arrangement, cents_worth, is_current, period_now, supply_now }
import ./booking { Period, Service }
import ./changes { Change }
import ./terms { Kind }

// How much of the period lies between two moments. It's nothing if `until` isn't after `from`.
spec fn micros_between(period: Period, from: Moment, until: Moment) -> Int {
  max(min(period.ends.micros(), until.micros()) - max(period.starts.micros(), from.micros()), 0)
}

spec fn is_running(journey: Service, changes: [Change]) -> Bool {
  journey.kind is :travel and supply_now(journey, changes) is not :withdrawn
}

spec fn taken_by_late_end(period: Period, journey: Service, changes: [Change]) -> Int {
  if not is_running(journey, changes) { return 0 }
  micros_between(period, journey.period.ends, period_now(journey, changes).ends)
}

spec fn taken_by_early_start(period: Period, journey: Service, changes: [Change]) -> Int {
  if not is_running(journey, changes) { return 0 }
  micros_between(period, period_now(journey, changes).starts, journey.period.starts)
}

// How much of the service's current times this one journey leaves the traveler.
spec fn micros_left_by(journey: Service, service: Service, changes: [Change]) -> Int {
  period = period_now(service, changes)
  period.ends.micros()
    - period.starts.micros()
    - taken_by_late_end(period, journey, changes)
    - taken_by_early_start(period, journey, changes)
}

// The journey keeps the traveler from some of an excursion, or from all of a stay.
pub spec fn is_kept_from(service: Service, journey: Service, changes: [Change]) -> Bool {
  opaque

  period = period_now(service, changes)
  left = micros_left_by(journey, service, changes)
  match service.kind {
    :excursion => left < period.ends.micros() - period.starts.micros()
    :stay => left == 0
    :travel | :transfer => false
  }
}

// Some journey keeps the traveler away for the microsecond that starts at `micro`.
spec fn is_away(micro: Int, services: [Service], changes: [Change]) -> Bool {
  any journey in services {
    now = period_now(journey, changes)
    is_running(journey, changes)
      and (journey.period.ends.micros() <= micro < now.ends.micros()
        or now.starts.micros() <= micro < journey.period.starts.micros())
  }
}

spec fn micros_present(from: Int, until: Int, services: [Service], changes: [Change]) -> Int {
  range_list(from, until).count(micro => not is_away(micro, services, changes))
}

// All the journeys together leave no more of a period than any one of them does.
proof fn presence_is_limited(
  from: Int,
  until: Int,
  journey: Service,
  services: [Service],
  changes: [Change],
) {
  require from <= until and any each in services { identical(each, journey) }
  require is_running(journey, changes)

  decreases until - from

  spec now = period_now(journey, changes)
  claim micros_present(from, until, services, changes)
    <= until
      - from
      - max(min(until, now.ends.micros()) - max(from, journey.period.ends.micros()), 0)
      - max(min(until, journey.period.starts.micros()) - max(from, now.starts.micros()), 0)

  if from < until {
    presence_is_limited(from, until - 1, journey, services, changes)
  }
}

// The length that the service is priced by. Of a stay, that's each microsecond for which no journey
// keeps the traveler away.
pub spec fn micros_left(service: Service, services: [Service], changes: [Change]) -> Int {
  opaque

  claim result >= 0
  claim service.kind is not :stay
    or every journey in services { result <= micros_left_by(journey, service, changes) }

  period = period_now(service, changes)
  if service.kind is not :stay { return period.ends.micros() - period.starts.micros() }

  prove every journey in services {
    if is_running(journey, changes) {
      micros_present(period.starts.micros(), period.ends.micros(), services, changes)
        <= micros_left_by(journey, service, changes)
    }
  } by {
    presence_is_limited(period.starts.micros(), period.ends.micros(), journey, services, changes)
  }

  micros_present(period.starts.micros(), period.ends.micros(), services, changes)
}

// As a share of the stay's price, `cents` is no more than any journey leaves of its booked length.
pub spec fn pays_for_no_time_away(
  cents: Int,
  stay: Service,
  services: [Service],
  changes: [Change],
) -> Bool {
  opaque

  booked_length = stay.period.ends.micros() - stay.period.starts.micros()
  every journey in services {
    cents * booked_length <= stay.price.units * micros_left_by(journey, stay, changes)
  }
}

pub proof fn worth_leaves_out_time_away(stay: Service, services: [Service], changes: [Change]) {
  spec cents = cents_worth(stay, supply_now(stay, changes), micros_left(stay, services, changes))

  claim if stay.kind is :stay { pays_for_no_time_away(cents, stay, services, changes) }
  claim pays_for_no_time_away(0, stay, services, changes)
}

// Returns the time from the journey's booked end to its new one, if it now ends later.
fn late_end(journey: Arrangement) -> Period? {
  if not journey.is_running_journey() or journey.period.ends <= journey.booked.period.ends {
    return none
  }

  Period { starts: journey.booked.period.ends, ends: journey.period.ends }
}

// Returns the time from the journey's new start to its booked one, if it now starts earlier.
fn early_start(journey: Arrangement) -> Period? {
  if not journey.is_running_journey() or journey.period.starts >= journey.booked.period.starts {
    return none
  }

  Period { starts: journey.period.starts, ends: journey.booked.period.starts }
}

fn overlap(period: Period, away: Period?) -> Duration {
  some(Period { starts, ends }) = away else return 0s
  max(min(period.ends, ends) - max(period.starts, starts), 0s)
}

// Says whether the journey would lose a service of this kind at these times.
pub fn rules_out(journey: Arrangement, kind: Kind, period: Period) -> Bool {
  if not journey.is_running_journey() { return false }

  taken = max(overlap(period, late_end(journey)), overlap(period, early_start(journey)))
  match kind {
    :excursion => taken > 0s
    :stay => taken == period.length()
    :travel | :transfer => false
  }
}

// A withdrawn service has no times, so no journey keeps the traveler from it.
pub fn keeps_from(journey: Arrangement, own: Arrangement) -> Bool {
  claim every changes: List<Change> {
    if is_current(journey, journey.booked, changes) and is_current(own, own.booked, changes) {
      result == (is_kept_from(own.booked, journey.booked, changes) and own.supply is not :withdrawn)
    }
  }

  rules_out(journey, own.booked.kind, own.period) and own.supply is not :withdrawn
}

spec fn covers(absences: [Period], micro: Int) -> Bool {
  any away in absences { away.starts.micros() <= micro < away.ends.micros() }
}

spec fn is_in_order(absences: [Period]) -> Bool {
  every later in 0..absences.size {
    every earlier in 0..later { absences[earlier].starts <= absences[later].starts }
  }
}

spec fn micros_uncovered(from: Int, until: Int, absences: [Period]) -> Int {
  range_list(from, until).count(micro => not covers(absences, micro))
}

// Nothing is covered before the first absence, and only the others matter after it.
proof fn pass_first_absence(from: Int, until: Int, absences: [Period]) {
  require absences.size > 0 and is_in_order(absences)

  decreases until - from

  claim micros_uncovered(from, until, absences)
    == max(min(absences[0].starts.micros(), until) - from, 0)
      + micros_uncovered(max(from, absences[0].ends.micros()), until, absences[1..])

  if from < until { pass_first_absence(from, until - 1, absences) }
}

// Lists the times away in the order that they start. They may overlap.
fn times_away(arrangements: [Arrangement]) -> List<Period> {
  claim never panics
  claim is_in_order(result)
  claim every changes: List<Change> {
    if every each in arrangements { is_current(each, each.booked, changes) } {
      every micro: Int {
        covers(result, micro) == is_away(micro, arrangements.map(each => each.booked), changes)
      }
    }
  }

  (arrangements.filter_map(late_end) + arrangements.filter_map(early_start)).sorted_by(
    away => away.starts
  )
}

fn time_outside(period: Period, absences: [Period]) -> Duration {
  proved require is_in_order(absences)

  claim never panics
  claim result.micros() == micros_uncovered(period.starts.micros(), period.ends.micros(), absences)

  var left = 0s, back = period.starts
  for at, away in absences {
    invariant left.micros() + micros_uncovered(back.micros(), period.ends.micros(), absences[at..])
      == micros_uncovered(period.starts.micros(), period.ends.micros(), absences)

    proof pass_first_absence(back.micros(), period.ends.micros(), absences[at..])
    left += max(min(away.starts, period.ends) - back, 0s)
    back = max(back, away.ends)
  }

  left + max(period.ends - back, 0s)
}

// Returns the length that each service is priced by. Only a stay can be used in part.
pub fn times_left(arrangements: [Arrangement]) -> List<Duration> {
  claim never panics
  claim result.size == arrangements.size and every left in result { left >= 0s }
  claim every changes: List<Change> {
    if every each in arrangements { is_current(each, each.booked, changes) } {
      every at, own in arrangements {
        result[at].micros()
          == micros_left(own.booked, arrangements.map(each => each.booked), changes)
      }
    }
  }

  absences = times_away(arrangements)
  arrangements.map(own => if own.booked.kind is :stay {
    time_outside(own.period, absences)
  } else {
    own.period.length()
  })
}
