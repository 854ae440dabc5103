// How much of a stay is left, once all the journeys have taken their times away from it.
part time_left_lemmas

import ./arrangement { Arrangement, cents_worth, is_current, period_now, supply_now }
import ./booking { Period, Service }
import ./changes { Change }
import ./time_away {
  early_start, early_start_spec, is_moved_by, is_plainly_clear, is_running_journey_spec, late_end,
  late_end_spec, micros_left_by, times_of,
}

// This journey keeps the traveler from the stay for the microsecond that starts at `micro`.
spec fn is_away_on(micro: Int, stay: Service, journey: Service, changes: [Change]) -> Bool {
  late = late_end_spec(stay, journey, changes)
  early = early_start_spec(stay, journey, changes)
  is_running_journey_spec(journey, changes)
    and (late.from <= micro < late.until or early.from <= micro < early.until)
}

// Some journey keeps the traveler from the stay for that microsecond.
spec fn is_away(micro: Int, stay: Service, services: [Service], changes: [Change]) -> Bool {
  any journey in services { is_away_on(micro, stay, journey, changes) }
}

// How many of the microseconds between two times no journey takes from the stay.
spec fn micros_present(
  from: Int,
  until: Int,
  stay: Service,
  services: [Service],
  changes: [Change],
) -> Int {
  range_list(from, until).count(micro => not is_away(micro, stay, services, changes))
}

// The length that the service is priced by. Of a stay, that's each microsecond for which no journey
// keeps the traveler away.
pub spec fn micros_left(service: Service, services: [Service], changes: [Change]) -> Int {
  opaque

  claim result >= 0
  claim service.kind is not :stay
    or every journey in services { result <= micros_left_by(service, journey, changes) }

  period = period_now(service, changes)
  if service.kind is not :stay { return period.ends.micros() - period.starts.micros() }

  prove every journey in services {
    if is_running_journey_spec(journey, changes) {
      micros_present(period.starts.micros(), period.ends.micros(), service, services, changes)
        <= micros_left_by(service, journey, changes)
    }
  } by {
    presence_is_limited(
      period.starts.micros(),
      period.ends.micros(),
      service,
      journey,
      services,
      changes,
    )
  }

  micros_present(period.starts.micros(), period.ends.micros(), service, services, changes)
}

// As a share of the stay's price, `cents` is no more than any journey leaves of its booked length.
pub spec fn pays_for_no_time_away(
  cents: Int,
  stay: Service,
  services: [Service],
  changes: [Change],
) -> Bool {
  opaque

  booked_length = stay.period.ends.micros() - stay.period.starts.micros()
  every journey in services {
    cents * booked_length <= stay.price.units * micros_left_by(stay, journey, changes)
  }
}

spec fn covers(absences: [Period], micro: Int) -> Bool {
  any away in absences { away.starts.micros() <= micro < away.ends.micros() }
}

spec fn is_in_order(absences: [Period]) -> Bool {
  every later in 0..absences.size {
    every earlier in 0..later { absences[earlier].starts <= absences[later].starts }
  }
}

spec fn micros_uncovered(from: Int, until: Int, absences: [Period]) -> Int {
  range_list(from, until).count(micro => not covers(absences, micro))
}

// Lists the times away from a stay in the order that they start. They may overlap.
fn times_away(stay: Arrangement, arrangements: [Arrangement]) -> List<Period> {
  claim never panics
  claim is_in_order(result)
  claim every changes: List<Change> {
    if is_current(stay, stay.booked, changes)
        and every each in arrangements { is_current(each, each.booked, changes) } {
      every micro in stay.period.starts.micros()..stay.period.ends.micros() {
        covers(result, micro)
          == is_away(micro, stay.booked, arrangements.map(each => each.booked), changes)
      }
    }
  }

  own = times_of(stay)
  var absences = List<Period>()
  for at, journey in arrangements {
    invariant every changes: List<Change> {
      if is_current(stay, stay.booked, changes)
          and every each in arrangements { is_current(each, each.booked, changes) } {
        every micro in stay.period.starts.micros()..stay.period.ends.micros() {
          covers(absences, micro) == any each in arrangements[..at] {
            is_away_on(micro, stay.booked, each.booked, changes)
          }
        }
      }
    }

    if is_plainly_clear(stay, journey) { continue }
    if late_end(own, times_of(journey)) is some(away) { absences.push(away) }
    if early_start(own, times_of(journey)) is some(away) { absences.push(away) }
  }

  absences.sorted_by(away => away.starts)
}

fn time_outside(period: Period, absences: [Period]) -> Duration {
  proved require is_in_order(absences)

  claim never panics
  claim result.micros() == micros_uncovered(period.starts.micros(), period.ends.micros(), absences)

  var left = 0s, back = period.starts
  for at, away in absences {
    invariant left.micros() + micros_uncovered(back.micros(), period.ends.micros(), absences[at..])
      == micros_uncovered(period.starts.micros(), period.ends.micros(), absences)

    proof pass_first_absence(back.micros(), period.ends.micros(), absences[at..])
    left += max(min(away.starts, period.ends) - back, 0s)
    back = max(back, away.ends)
  }

  left + max(period.ends - back, 0s)
}

// Returns the length that each service is priced by. Only a stay can be used in part.
pub fn times_left(arrangements: [Arrangement]) -> List<Duration> {
  claim never panics
  claim result.size == arrangements.size and every left in result { left >= 0s }
  claim every changes: List<Change> {
    if every each in arrangements { is_current(each, each.booked, changes) } {
      every at, own in arrangements {
        result[at].micros()
          == micros_left(own.booked, arrangements.map(each => each.booked), changes)
      }
    }
  }

  arrangements.map(own => if own.booked.kind is :stay {
    time_outside(own.period, times_away(own, arrangements))
  } else {
    own.period.length()
  })
}
