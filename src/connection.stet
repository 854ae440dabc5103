// What it takes for two services still to connect, which depends on how they were booked.
import ./booking { Dependency, Period, Service, micros_waited }

// At these times, the wait is longer than the dependency allows. If that gives no limit, a transfer
// may wait 180 minutes longer than as booked for anything but a stay.
pub spec fn waits_too_long(
  dependency: Dependency,
  own: Service,
  other: Service,
  own_period: Period,
  other_period: Period,
) -> Bool {
  wait = micros_waited(dependency, own_period, other_period) else return false
  if dependency.max_wait_minutes is some(minutes) { return wait > minutes * 60_000_000 }

  own.kind is :transfer
    and other.kind is not :stay
    and micros_waited(dependency, own.period, other.period) is some(booked_wait)
    and wait - booked_wait > 180 * 60_000_000
}
