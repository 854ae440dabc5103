// What it takes for two services still to connect, which depends on how they were booked.
import ./access { Name }
import ./booking { Dependency, Period, Places, Service, Slot, meets_in_time, micros_waited }

// A transfer whose dependency gives no longest wait may wait this much longer than as booked.
const extra_transfer_wait = 180m

// `own` is the service that has the dependency. Both are as they were booked.
pub data Connection { dependency: read Dependency, own: read Service, other: read Service }

// At these times, the wait is longer than the dependency allows. If that gives no limit, a transfer
// may wait 180 minutes longer than as booked for anything but a stay.
pub spec fn waits_too_long(
  dependency: Dependency,
  own: Service,
  other: Service,
  own_period: Period,
  other_period: Period,
) -> Bool {
  wait = micros_waited(dependency, own_period, other_period) else return false
  if dependency.max_wait_minutes is some(minutes) { return wait > minutes * 60_000_000 }

  own.kind is :transfer
    and other.kind is not :stay
    and micros_waited(dependency, own.period, other.period) is some(booked_wait)
    and wait - booked_wait > 180 * 60_000_000
}

// The places are a set, so one that's listed twice counts once.
fn in_common(own: [Name], other: [Name]) -> Set<Name> {
  claim every place: Name { result.has(place) == (own.has(place) and other.has(place)) }

  Set.of(own).intersection(Set.of(other))
}

// The services need the same place, and these lists have fewer in common than the booked ones.
pub spec fn shares_too_few(
  dependency: Dependency,
  own: Service,
  other: Service,
  own_places: Places,
  other_places: Places,
) -> Bool {
  dependency.same_place
    and in_common(own_places, other_places).size < in_common(own.places, other.places).size
}

// Returns none if there's no limit.
fn Connection.longest_wait(self) -> Duration? {
  if @dependency.max_wait_minutes is some(minutes) { return 1m * minutes }
  if @own.kind is not :transfer or @other.kind is :stay { return none }
  @dependency.wait(@own.period, @other.period).map(booked => booked + extra_transfer_wait)
}

pub fn Connection.is_on_time(self, own: Period, other: Period) -> Bool {
  claim result
    == (meets_in_time(@dependency, own, other)
      and not waits_too_long(@dependency, @own, @other, own, other))

  is_too_long =
    @dependency.wait(own, other) is some(wait) and @longest_wait() is some(limit) and wait > limit
  @dependency.is_on_time(own, other) and not is_too_long
}

pub fn Connection.is_in_place(self, own: Places, other: Places) -> Bool {
  has_fewer = @dependency.same_place
    and in_common(own, other).size < in_common(@own.places, @other.places).size
  @dependency.is_in_place(own, other) and not has_fewer
}

pub fn Connection.holds(self, own: Slot, other: Slot) -> Bool {
  @is_on_time(own.period, other.period) and @is_in_place(own.places, other.places)
}
