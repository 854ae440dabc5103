// Which services are lost because a journey keeps the traveler from them. Such a service is "ruled
// out" by that journey.
import ./arrangement { Arrangement, is_current, period_now }
import ./booking { Period, Service }
import ./changes { Change }
import ./terms { Kind }
import ./time_away {
  Span, Times, early_start, is_plainly_clear, is_running_journey_spec, late_end, micros_left_by,
  micros_shared, times_of,
}

// The journey keeps the traveler from all of a stay, or from some of any other service. This is so
// even of a service that's withdrawn.
pub spec fn is_ruled_out_spec(service: Service, journey: Service, changes: [Change]) -> Bool {
  opaque

  period = period_now(service, changes)
  left = micros_left_by(service, journey, changes)
  is_cut = left < period.ends.micros() - period.starts.micros()
  match service.kind {
    :stay => left == 0 or is_bypassed_spec(service, journey, changes)
    :travel => is_cut
    :transfer | :excursion => is_cut or newly_overlaps_spec(service, journey, changes)
  }
}

// The journey leads to the stay and now ends too late for any of it, or leads from it and now
// starts too soon. That wasn't so as they were booked.
spec fn is_bypassed_spec(stay: Service, journey: Service, changes: [Change]) -> Bool {
  (starts, ends) = (journey.period.starts.micros(), journey.period.ends.micros())
  (check_in, check_out) = (stay.period.starts.micros(), stay.period.ends.micros())
  day = 86_400_000_000
  is_mid_stay = check_in + day < starts and ends + day < check_out
  if not is_running_journey_spec(journey, changes) or is_mid_stay { return false }

  if starts + ends < check_in + check_out {
    period_now(journey, changes).ends >= period_now(stay, changes).ends and ends < check_out
  } else {
    period_now(journey, changes).starts <= period_now(stay, changes).starts and starts > check_in
  }
}

// The service overlaps the journey itself, and didn't as they were booked.
spec fn newly_overlaps_spec(service: Service, journey: Service, changes: [Change]) -> Bool {
  is_running_journey_spec(journey, changes)
    and share_time(period_now(service, changes), period_now(journey, changes))
    and not share_time(service.period, journey.period)
}

spec fn share_time(one: Period, other: Period) -> Bool {
  micros_shared(one, Span { from: other.starts.micros(), until: other.ends.micros() }) > 0
}

// A withdrawn service has no times, so no journey rules it out.
pub fn is_ruled_out(own: Arrangement, journey: Arrangement) -> Bool {
  claim every changes: List<Change> {
    if is_current(journey, journey.booked, changes) and is_current(own, own.booked, changes) {
      result
        == (is_ruled_out_spec(own.booked, journey.booked, changes) and own.supply is not :withdrawn)
    }
  }

  not is_plainly_clear(own, journey)
    and own.supply is not :withdrawn
    and times_clash(own.booked.kind, times_of(own), times_of(journey))
}

// Says whether a service of this kind would be lost if it and a journey had these times. A journey
// never loses itself, since it wasn't booked to end after its own end, or start before its start.
pub fn times_clash(kind: Kind, own: Times, journey: Times) -> Bool {
  taken = max(overlap(own.now, late_end(own, journey)), overlap(own.now, early_start(own, journey)))
  match kind {
    :stay => taken == own.now.length() or is_bypassed(own, journey)
    :travel => taken > 0s
    :transfer | :excursion => taken > 0s or newly_overlaps(own, journey)
  }
}

// A journey that's booked farther than this inside a stay, at both ends, leads neither to nor from
// it.
const mid_stay_margin = 24h

// Says whether the journey leads to the stay and now ends after it, or leads from it and now starts
// before it. Which way it leads is settled by how they were booked.
fn is_bypassed(stay: Times, journey: Times) -> Bool {
  before = journey.booked.starts - stay.booked.starts
  after = stay.booked.ends - journey.booked.ends
  if min(before, after) > mid_stay_margin { return false }

  // With less of the stay before the journey than after it, the journey's middle is the earlier.
  if before < after {
    after > 0s and journey.now.ends >= stay.now.ends
  } else {
    before > 0s and journey.now.starts <= stay.now.starts
  }
}

fn newly_overlaps(own: Times, journey: Times) -> Bool {
  overlap(own.now, journey.now) > 0s and overlap(own.booked, journey.booked) == 0s
}

fn overlap(one: Period, other: Period?) -> Duration {
  some(Period { starts, ends }) = other else return 0s
  max(min(one.ends, ends) - max(one.starts, starts), 0s)
}
