// The holiday as it was sold: its services, the needs confirmed for each, and how they connect.
import json { Json }
import time
import ./access { Name, Need }
import ./money { Amount }
import ./terms { Kind, Minutes }

pub data Period { starts: Moment, ends: Moment } where starts < ends, "has to end after it starts"

pub type Places = List<Name> where not it.is_empty(), "needs at least one place"

// Where and when a service happens. A journey lists both of its ends.
pub data Slot { places: Places, period: Period }

// When a service has to happen, compared with the one that it depends on.
pub type Timing = after | before | during | any_time

pub data Dependency {
  service: Name,
  timing: Timing,
  gap_minutes: Minutes = 0,           // The least time to spare, which for `during` is at each end.
  same_place: Bool,                   // Whether the two services have to have a place in common.
  max_wait_minutes: Minutes? = none,  // The longest wait, for `after` or `before`.
}

pub data Service {
  id: Name,
  kind: Kind,
  price: Amount,
  places: Places,
  period: Period,
  needs: List<Need> = [],
  depends_on: List<Dependency> = [],
}

pub type Services = List<Service> where not it.is_empty(), "needs at least one service"

pub data Booking {
  reference: Name,
  currency: Name,
  departure: time.Date,
  paid: Amount,
  services: Services,
}

pub Booking is Json

internal fn Period.length(self) -> Duration { @ends - @starts }

// Returns how far the start or the end has moved, whichever is farther, in either direction.
internal fn Period.shift_from(self, booked: Period) -> Duration {
  max((@starts - booked.starts).abs(), (@ends - booked.ends).abs())
}

internal fn Service.slot(self) -> Slot { Slot { places: @places, period: @period } }

spec fn leaves_gap(minutes: Int, earlier: Moment, later: Moment) -> Bool {
  earlier.micros() + minutes * 60_000_000 <= later.micros()
}

pub spec fn meets_in_time(dependency: Dependency, own: Period, other: Period) -> Bool {
  gap = dependency.gap_minutes
  match dependency.timing {
    :after => leaves_gap(gap, other.ends, own.starts)
    :before => leaves_gap(gap, own.ends, other.starts)
    :during => leaves_gap(gap, other.starts, own.starts) and leaves_gap(gap, own.ends, other.ends)
    :any_time => true
  }
}

// The time from the end of the first service to the start of the second, if one follows the other.
pub spec fn micros_waited(dependency: Dependency, own: Period, other: Period) -> Int? {
  match dependency.timing {
    :after => own.starts.micros() - other.ends.micros()
    :before => other.starts.micros() - own.ends.micros()
    :during | :any_time => none
  }
}

pub spec fn meets_in_place(dependency: Dependency, own: [Name], other: [Name]) -> Bool {
  not dependency.same_place or any place in own { other.has(place) }
}

pub spec fn has_unique_ids(services: [Service]) -> Bool {
  every at in 0..services.size {
    every earlier in 0..at { services[earlier].id != services[at].id }
  }
}

pub spec fn is_booked(id: Str, services: [Service]) -> Bool {
  any service in services { service.id == id }
}

// This and `has_meeting_place` ask only what the dependency itself says. A `Connection` also
// compares the wait and the places with the booked ones.
internal fn Dependency.has_time_to_spare(self, own: Period, other: Period) -> Bool {
  claim result == meets_in_time(self, own, other)

  gap = 1m * @gap_minutes
  match @timing {
    :after => own.starts - other.ends >= gap
    :before => other.starts - own.ends >= gap
    :during => own.starts - other.starts >= gap and other.ends - own.ends >= gap
    :any_time => true
  }
}

internal fn Dependency.has_meeting_place(self, own: [Name], other: [Name]) -> Bool {
  claim result == meets_in_place(self, own, other)

  not @same_place or own.any(place => other.has(place))
}

internal fn Dependency.wait(self, own: Period, other: Period) -> Duration? {
  match @timing {
    :after => own.starts - other.ends
    :before => other.starts - own.ends
    :during | :any_time => none
  }
}

// `own` is the slot of the service that has this dependency.
internal fn Dependency.connects(self, own: Slot, other: Slot) -> Bool {
  @has_time_to_spare(own.period, other.period) and @has_meeting_place(own.places, other.places)
}

internal fn Booking.service(self, id: Str) -> read Service? {
  @services.first_where(service => service.id == id)
}

internal fn Booking.original_price(self) -> Amount {
  proved require @services.sum(service => service.price.units) <= Int.max_value()

  claim never panics

  @services.sum(service => service.price)
}
