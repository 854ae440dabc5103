// What it takes for two services still to connect, which depends on how they were booked.
import ./access { Name }
import ./booking {
  Dependency, Period, Places, Service, Slot, meets_in_place, meets_in_time, micros_waited,
}

// A transfer whose dependency gives no longest wait may wait this much longer than as booked.
const extra_transfer_wait = 180m

// `own` is the service that has the dependency. Both are as they were booked.
pub data Connection { dependency: read Dependency, own: read Service, other: read Service }

// At these times, the wait is longer than the dependency allows. If that gives no limit, a transfer
// may wait 180 minutes longer than as booked for anything but a stay.
pub spec fn waits_too_long(
  dependency: Dependency,
  own: Service,
  other: Service,
  own_period: Period,
  other_period: Period,
) -> Bool {
  wait = micros_waited(dependency, own_period, other_period) else return false
  if dependency.max_wait_minutes is some(minutes) { return wait > minutes * 60_000_000 }

  own.kind is :transfer
    and other.kind is not :stay
    and micros_waited(dependency, own.period, other.period) is some(booked_wait)
    and wait - booked_wait > 180 * 60_000_000
}

// A place that's listed twice counts once.
spec fn places_in_common(own: [Name], other: [Name]) -> Int {
  range_list(0, own.size).count(at => other.has(own[at]) and not own[..at].has(own[at]))
}

// The services need the same place, and these lists have fewer in common than the booked ones.
pub spec fn shares_too_few(
  dependency: Dependency,
  own: Service,
  other: Service,
  own_places: Places,
  other_places: Places,
) -> Bool {
  dependency.same_place
    and places_in_common(own_places, other_places) < places_in_common(own.places, other.places)
}

// Returns none if there's no limit.
fn Connection.longest_wait(self) -> Duration? {
  if @dependency.max_wait_minutes is some(minutes) { return 1m * minutes }
  if @own.kind is not :transfer or @other.kind is :stay { return none }
  @dependency.wait(@own.period, @other.period).map(booked => booked + extra_transfer_wait)
}

pub fn Connection.is_on_time(self, own: Period, other: Period) -> Bool {
  claim result
    == (meets_in_time(@dependency, own, other)
      and not waits_too_long(@dependency, @own, @other, own, other))

  is_too_long =
    @dependency.wait(own, other) is some(wait) and @longest_wait() is some(limit) and wait > limit
  @dependency.has_time_to_spare(own, other) and not is_too_long
}

fn count_in_common(own: [Name], other: [Name]) -> Int {
  claim never panics
  claim result == places_in_common(own, other)

  var count = 0
  for at, place in own {
    if other.has(place) and not own[..at].has(place) { count += 1 }
  }

  count
}

pub fn Connection.is_in_place(self, own: Places, other: Places) -> Bool {
  claim result
    == (meets_in_place(@dependency, own, other)
      and not shares_too_few(@dependency, @own, @other, own, other))

  has_fewer = @dependency.same_place
    and (own != @own.places or other != @other.places)
    and count_in_common(own, other) < count_in_common(@own.places, @other.places)
  @dependency.has_meeting_place(own, other) and not has_fewer
}

pub fn Connection.holds(self, own: Slot, other: Slot) -> Bool {
  @is_on_time(own.period, other.period) and @is_in_place(own.places, other.places)
}
