// What journeys take from other services: the times when a changed one keeps the traveler away, and
// the services that no longer fit around one.
import ./arrangement { Arrangement, cents_worth, is_current, period_now, supply_now }
import ./booking { Period, Service }
import ./changes { Change }
import ./terms { Kind }

// A journey that's booked farther than this inside a stay, at both ends, leads neither to nor from
// it.
const mid_stay_margin = 24h

// A service's times as they were booked, and as they're being judged.
pub data Times { booked: Period, now: Period }

// How much of the period lies between two times. It's nothing if `until` isn't after `from`.
spec fn micros_between(period: Period, from: Int, until: Int) -> Int {
  max(min(period.ends.micros(), until) - max(period.starts.micros(), from), 0)
}

spec fn is_running(journey: Service, changes: [Change]) -> Bool {
  journey.kind is :travel and supply_now(journey, changes) is not :withdrawn
}

// If both ends of `to` are later than those of `from`, this is the smaller move.
spec fn micros_later(from: Period, to: Period) -> Int {
  max(min(to.starts.micros() - from.starts.micros(), to.ends.micros() - from.ends.micros()), 0)
}

// For this service, the journey's late end keeps the traveler away from this time until it ends.
spec fn late_from(service: Service, journey: Service, changes: [Change]) -> Int {
  if service.period.ends <= journey.period.ends {
    return period_now(journey, changes).ends.micros()
  }

  journey.period.ends.micros() + micros_later(service.period, period_now(service, changes))
}

// And its early start keeps them away from when it starts until this time.
spec fn early_until(service: Service, journey: Service, changes: [Change]) -> Int {
  if service.period.starts >= journey.period.starts {
    return period_now(journey, changes).starts.micros()
  }

  journey.period.starts.micros() - micros_later(period_now(service, changes), service.period)
}

// How much of the service's current times this one journey leaves the traveler.
spec fn micros_left_by(journey: Service, service: Service, changes: [Change]) -> Int {
  period = period_now(service, changes)
  length = period.ends.micros() - period.starts.micros()
  if not is_running(journey, changes) { return length }

  now = period_now(journey, changes)
  length
    - micros_between(period, late_from(service, journey, changes), now.ends.micros())
    - micros_between(period, now.starts.micros(), early_until(service, journey, changes))
}

spec fn share_time(one: Period, other: Period) -> Bool {
  micros_between(one, other.starts.micros(), other.ends.micros()) > 0
}

// The service overlaps the journey itself, and didn't as they were booked.
spec fn clashes(service: Service, journey: Service, changes: [Change]) -> Bool {
  is_running(journey, changes)
    and share_time(period_now(service, changes), period_now(journey, changes))
    and not share_time(service.period, journey.period)
}

// The journey leads to the stay and now ends too late for any of it, or leads from it and now
// starts too soon. That wasn't so as they were booked.
spec fn bypasses(journey: Service, stay: Service, changes: [Change]) -> Bool {
  (starts, ends) = (journey.period.starts.micros(), journey.period.ends.micros())
  (check_in, check_out) = (stay.period.starts.micros(), stay.period.ends.micros())
  day = 86_400_000_000
  if not is_running(journey, changes) or (check_in + day < starts and ends + day < check_out) {
    return false
  }

  if starts + ends < check_in + check_out {
    period_now(journey, changes).ends >= period_now(stay, changes).ends and ends < check_out
  } else {
    period_now(journey, changes).starts <= period_now(stay, changes).starts and starts > check_in
  }
}

// The journey keeps the traveler from all of a stay, or from some of any other service.
pub spec fn is_kept_from(service: Service, journey: Service, changes: [Change]) -> Bool {
  opaque

  period = period_now(service, changes)
  left = micros_left_by(journey, service, changes)
  is_cut = left < period.ends.micros() - period.starts.micros()
  match service.kind {
    :stay => left == 0 or bypasses(journey, service, changes)
    :travel => is_cut
    :transfer | :excursion => is_cut or clashes(service, journey, changes)
  }
}

// The journey keeps the traveler from the stay for the microsecond that starts at `micro`.
spec fn keeps_away(micro: Int, stay: Service, journey: Service, changes: [Change]) -> Bool {
  now = period_now(journey, changes)
  is_running(journey, changes)
    and (late_from(stay, journey, changes) <= micro < now.ends.micros()
      or now.starts.micros() <= micro < early_until(stay, journey, changes))
}

spec fn is_away(micro: Int, stay: Service, services: [Service], changes: [Change]) -> Bool {
  any journey in services { keeps_away(micro, stay, journey, changes) }
}

spec fn micros_present(
  from: Int,
  until: Int,
  stay: Service,
  services: [Service],
  changes: [Change],
) -> Int {
  range_list(from, until).count(micro => not is_away(micro, stay, services, changes))
}

// All the journeys together leave no more of a period than any one of them does.
proof fn presence_is_limited(
  from: Int,
  until: Int,
  stay: Service,
  journey: Service,
  services: [Service],
  changes: [Change],
) {
  require from <= until and any each in services { identical(each, journey) }
  require is_running(journey, changes)

  decreases until - from

  spec now = period_now(journey, changes)
  claim micros_present(from, until, stay, services, changes)
    <= until
      - from
      - max(min(until, now.ends.micros()) - max(from, late_from(stay, journey, changes)), 0)
      - max(min(until, early_until(stay, journey, changes)) - max(from, now.starts.micros()), 0)

  if from < until {
    presence_is_limited(from, until - 1, stay, journey, services, changes)
  }
}

// The length that the service is priced by. Of a stay, that's each microsecond for which no journey
// keeps the traveler away.
pub spec fn micros_left(service: Service, services: [Service], changes: [Change]) -> Int {
  opaque

  claim result >= 0
  claim service.kind is not :stay
    or every journey in services { result <= micros_left_by(journey, service, changes) }

  period = period_now(service, changes)
  if service.kind is not :stay { return period.ends.micros() - period.starts.micros() }

  prove every journey in services {
    if is_running(journey, changes) {
      micros_present(period.starts.micros(), period.ends.micros(), service, services, changes)
        <= micros_left_by(journey, service, changes)
    }
  } by {
    presence_is_limited(
      period.starts.micros(),
      period.ends.micros(),
      service,
      journey,
      services,
      changes,
    )
  }

  micros_present(period.starts.micros(), period.ends.micros(), service, services, changes)
}

// As a share of the stay's price, `cents` is no more than any journey leaves of its booked length.
pub spec fn pays_for_no_time_away(
  cents: Int,
  stay: Service,
  services: [Service],
  changes: [Change],
) -> Bool {
  opaque

  booked_length = stay.period.ends.micros() - stay.period.starts.micros()
  every journey in services {
    cents * booked_length <= stay.price.units * micros_left_by(journey, stay, changes)
  }
}

pub proof fn worth_leaves_out_time_away(stay: Service, services: [Service], changes: [Change]) {
  spec cents = cents_worth(stay, supply_now(stay, changes), micros_left(stay, services, changes))

  claim if stay.kind is :stay { pays_for_no_time_away(cents, stay, services, changes) }
  claim pays_for_no_time_away(0, stay, services, changes)
}

// Both ends of the service are this much later than as booked, or earlier if it's negative.
pub spec fn is_moved_by(micros: Int, service: Service, changes: [Change]) -> Bool {
  now = period_now(service, changes)
  now.starts.micros() == service.period.starts.micros() + micros
    and now.ends.micros() == service.period.ends.micros() + micros
}

pub proof fn moving_together_takes_no_time(
  micros: Int,
  service: Service,
  services: [Service],
  changes: [Change],
) {
  require is_moved_by(micros, service, changes)
  require every journey in services { is_moved_by(micros, journey, changes) }

  claim micros_left(service, services, changes)
    == service.period.ends.micros() - service.period.starts.micros()
}

pub fn times_of(arrangement: Arrangement) -> Times {
  Times { booked: arrangement.booked.period, now: arrangement.period }
}

pub fn Times.unmoved(self) -> Times { Times { booked: @booked, now: @booked } }

// Returns the smaller move if both ends of `to` are later than those of `from`, and otherwise 0.
fn later_by(from: Period, to: Period) -> Duration {
  max(min(to.starts - from.starts, to.ends - from.ends), 0s)
}

// Returns the time for which the journey's late end keeps the traveler from a service. As far as
// that service has moved later too, it isn't missed.
fn late_end(journey: Times, own: Times) -> Period? {
  if own.booked.ends <= journey.booked.ends { return none }

  moved_by = later_by(own.booked, own.now)
  if journey.now.ends - journey.booked.ends <= moved_by { return none }
  Period { starts: journey.booked.ends + moved_by, ends: journey.now.ends }
}

// Returns the same for an early start, and a service that may have moved earlier.
fn early_start(journey: Times, own: Times) -> Period? {
  if own.booked.starts >= journey.booked.starts { return none }

  moved_by = later_by(own.now, own.booked)
  if journey.booked.starts - journey.now.starts <= moved_by { return none }
  Period { starts: journey.now.starts, ends: journey.booked.starts - moved_by }
}

fn overlap(period: Period, away: Period?) -> Duration {
  some(Period { starts, ends }) = away else return 0s
  max(min(period.ends, ends) - max(period.starts, starts), 0s)
}

// Says whether the journey leads to the stay and now ends after it, or leads from it and now starts
// before it. Which way it leads is settled by how they were booked.
fn skips(journey: Times, stay: Times) -> Bool {
  before = journey.booked.starts - stay.booked.starts
  after = stay.booked.ends - journey.booked.ends
  if min(before, after) > mid_stay_margin { return false }

  // With less of the stay before the journey than after it, the journey's middle is the earlier.
  if before < after {
    after > 0s and journey.now.ends >= stay.now.ends
  } else {
    before > 0s and journey.now.starts <= stay.now.starts
  }
}

// Says whether a journey at these times would lose a service of this kind at its `own`. A journey
// never loses itself, since it wasn't booked to end after its own end, or start before its start.
pub fn rules_out(journey: Times, kind: Kind, own: Times) -> Bool {
  taken = max(overlap(own.now, late_end(journey, own)), overlap(own.now, early_start(journey, own)))
  match kind {
    :stay => taken == own.now.length() or skips(journey, own)
    :travel => taken > 0s
    :transfer | :excursion => taken > 0s
      or (overlap(own.now, journey.now) > 0s and overlap(own.booked, journey.booked) == 0s)
  }
}

fn is_still_before(first: Arrangement, second: Arrangement) -> Bool {
  first.booked.period.ends <= second.booked.period.starts
    and first.period.ends <= second.period.starts
}

// A journey takes nothing from a service that's still wholly on its booked side of it. That's so of
// most pairs, and is quick to see.
fn may_affect(journey: Arrangement, own: Arrangement) -> Bool {
  journey.is_running_journey()
    and not is_still_before(journey, own)
    and not is_still_before(own, journey)
}

// A withdrawn service has no times, so no journey keeps the traveler from it.
pub fn keeps_from(journey: Arrangement, own: Arrangement) -> Bool {
  claim every changes: List<Change> {
    if is_current(journey, journey.booked, changes) and is_current(own, own.booked, changes) {
      result == (is_kept_from(own.booked, journey.booked, changes) and own.supply is not :withdrawn)
    }
  }

  may_affect(journey, own)
    and own.supply is not :withdrawn
    and rules_out(times_of(journey), own.booked.kind, times_of(own))
}

spec fn covers(absences: [Period], micro: Int) -> Bool {
  any away in absences { away.starts.micros() <= micro < away.ends.micros() }
}

spec fn is_in_order(absences: [Period]) -> Bool {
  every later in 0..absences.size {
    every earlier in 0..later { absences[earlier].starts <= absences[later].starts }
  }
}

spec fn micros_uncovered(from: Int, until: Int, absences: [Period]) -> Int {
  range_list(from, until).count(micro => not covers(absences, micro))
}

// Nothing is covered before the first absence, and only the others matter after it.
proof fn pass_first_absence(from: Int, until: Int, absences: [Period]) {
  require absences.size > 0 and is_in_order(absences)

  decreases until - from

  claim micros_uncovered(from, until, absences)
    == max(min(absences[0].starts.micros(), until) - from, 0)
      + micros_uncovered(max(from, absences[0].ends.micros()), until, absences[1..])

  if from < until { pass_first_absence(from, until - 1, absences) }
}

// Lists the times away from a stay in the order that they start. They may overlap.
fn times_away(stay: Arrangement, arrangements: [Arrangement]) -> List<Period> {
  claim never panics
  claim is_in_order(result)
  claim every changes: List<Change> {
    if is_current(stay, stay.booked, changes)
        and every each in arrangements { is_current(each, each.booked, changes) } {
      every micro in stay.period.starts.micros()..stay.period.ends.micros() {
        covers(result, micro)
          == is_away(micro, stay.booked, arrangements.map(each => each.booked), changes)
      }
    }
  }

  own = times_of(stay)
  var absences = List<Period>()
  for at, journey in arrangements {
    invariant every changes: List<Change> {
      if is_current(stay, stay.booked, changes)
          and every each in arrangements { is_current(each, each.booked, changes) } {
        every micro in stay.period.starts.micros()..stay.period.ends.micros() {
          covers(absences, micro) == any each in arrangements[..at] {
            keeps_away(micro, stay.booked, each.booked, changes)
          }
        }
      }
    }

    if not may_affect(journey, stay) { continue }
    if late_end(times_of(journey), own) is some(away) { absences.push(away) }
    if early_start(times_of(journey), own) is some(away) { absences.push(away) }
  }

  absences.sorted_by(away => away.starts)
}

fn time_outside(period: Period, absences: [Period]) -> Duration {
  proved require is_in_order(absences)

  claim never panics
  claim result.micros() == micros_uncovered(period.starts.micros(), period.ends.micros(), absences)

  var left = 0s, back = period.starts
  for at, away in absences {
    invariant left.micros() + micros_uncovered(back.micros(), period.ends.micros(), absences[at..])
      == micros_uncovered(period.starts.micros(), period.ends.micros(), absences)

    proof pass_first_absence(back.micros(), period.ends.micros(), absences[at..])
    left += max(min(away.starts, period.ends) - back, 0s)
    back = max(back, away.ends)
  }

  left + max(period.ends - back, 0s)
}

// Returns the length that each service is priced by. Only a stay can be used in part.
pub fn times_left(arrangements: [Arrangement]) -> List<Duration> {
  claim never panics
  claim result.size == arrangements.size and every left in result { left >= 0s }
  claim every changes: List<Change> {
    if every each in arrangements { is_current(each, each.booked, changes) } {
      every at, own in arrangements {
        result[at].micros()
          == micros_left(own.booked, arrangements.map(each => each.booked), changes)
      }
    }
  }

  arrangements.map(own => if own.booked.kind is :stay {
    time_outside(own.period, times_away(own, arrangements))
  } else {
    own.period.length()
  })
}
