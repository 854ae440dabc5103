// Which services are lost because a journey keeps the traveler from them.
import ./arrangement { Arrangement, is_current, period_now }
import ./booking { Period, Service }
import ./changes { Change }
import ./terms { Kind }
import ./time_away {
  Times, early_start, is_running, late_end, may_affect, micros_between, micros_left_by, times_of,
}

// A journey that's booked farther than this inside a stay, at both ends, leads neither to nor from
// it.
const mid_stay_margin = 24h

spec fn share_time(one: Period, other: Period) -> Bool {
  micros_between(one, other.starts.micros(), other.ends.micros()) > 0
}

// The service overlaps the journey itself, and didn't as they were booked.
spec fn clashes(service: Service, journey: Service, changes: [Change]) -> Bool {
  is_running(journey, changes)
    and share_time(period_now(service, changes), period_now(journey, changes))
    and not share_time(service.period, journey.period)
}

// The journey leads to the stay and now ends too late for any of it, or leads from it and now
// starts too soon. That wasn't so as they were booked.
spec fn bypasses(journey: Service, stay: Service, changes: [Change]) -> Bool {
  (starts, ends) = (journey.period.starts.micros(), journey.period.ends.micros())
  (check_in, check_out) = (stay.period.starts.micros(), stay.period.ends.micros())
  day = 86_400_000_000
  if not is_running(journey, changes) or (check_in + day < starts and ends + day < check_out) {
    return false
  }

  if starts + ends < check_in + check_out {
    period_now(journey, changes).ends >= period_now(stay, changes).ends and ends < check_out
  } else {
    period_now(journey, changes).starts <= period_now(stay, changes).starts and starts > check_in
  }
}

// The journey keeps the traveler from all of a stay, or from some of any other service.
pub spec fn is_kept_from(service: Service, journey: Service, changes: [Change]) -> Bool {
  opaque

  period = period_now(service, changes)
  left = micros_left_by(journey, service, changes)
  is_cut = left < period.ends.micros() - period.starts.micros()
  match service.kind {
    :stay => left == 0 or bypasses(journey, service, changes)
    :travel => is_cut
    :transfer | :excursion => is_cut or clashes(service, journey, changes)
  }
}

fn overlap(period: Period, away: Period?) -> Duration {
  some(Period { starts, ends }) = away else return 0s
  max(min(period.ends, ends) - max(period.starts, starts), 0s)
}

// Says whether the journey leads to the stay and now ends after it, or leads from it and now starts
// before it. Which way it leads is settled by how they were booked.
fn skips(journey: Times, stay: Times) -> Bool {
  before = journey.booked.starts - stay.booked.starts
  after = stay.booked.ends - journey.booked.ends
  if min(before, after) > mid_stay_margin { return false }

  // With less of the stay before the journey than after it, the journey's middle is the earlier.
  if before < after {
    after > 0s and journey.now.ends >= stay.now.ends
  } else {
    before > 0s and journey.now.starts <= stay.now.starts
  }
}

// Says whether a journey at these times would lose a service of this kind at its `own`. A journey
// never loses itself, since it wasn't booked to end after its own end, or start before its start.
pub fn rules_out(journey: Times, kind: Kind, own: Times) -> Bool {
  taken = max(overlap(own.now, late_end(journey, own)), overlap(own.now, early_start(journey, own)))
  match kind {
    :stay => taken == own.now.length() or skips(journey, own)
    :travel => taken > 0s
    :transfer | :excursion => taken > 0s
      or (overlap(own.now, journey.now) > 0s and overlap(own.booked, journey.booked) == 0s)
  }
}

// A withdrawn service has no times, so no journey keeps the traveler from it.
pub fn keeps_from(journey: Arrangement, own: Arrangement) -> Bool {
  claim every changes: List<Change> {
    if is_current(journey, journey.booked, changes) and is_current(own, own.booked, changes) {
      result == (is_kept_from(own.booked, journey.booked, changes) and own.supply is not :withdrawn)
    }
  }

  may_affect(journey, own)
    and own.supply is not :withdrawn
    and rules_out(times_of(journey), own.booked.kind, times_of(own))
}
