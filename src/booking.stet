// The holiday as it was sold: its services, the needs confirmed for each, and how they connect.
import json { Json }
import time
import ./access { Name, Need }
import ./money { Amount }
import ./terms { Kind, Minutes }

pub data Period { starts: Moment, ends: Moment } where starts < ends, "has to end after it starts"

pub type Places = List<Name> where not it.is_empty(), "needs at least one place"

// Where and when a service happens. A journey lists both of its ends.
pub data Slot { places: Places, period: Period }

// When a service has to happen, compared with the one that it depends on.
pub type Timing = after | before | during | any_time

pub data Dependency {
  service: Name,
  timing: Timing,
  gap_minutes: Minutes = 0,  // The least time to spare, which for `during` is at each end.
  same_place: Bool,          // Whether the two services have to have a place in common.
}

pub data Service {
  id: Name,
  kind: Kind,
  price: Amount,
  places: Places,
  period: Period,
  needs: List<Need> = [],
  depends_on: List<Dependency> = [],
}

pub type Services = List<Service> where not it.is_empty(), "needs at least one service"

pub data Booking {
  reference: Name,
  currency: Name,
  departure: time.Date,
  paid: Amount,
  services: Services,
}

pub Booking is Json

pub fn Period.length(self) -> Duration { @ends - @starts }

// Returns how far the start or the end has moved, whichever is farther, in either direction.
pub fn Period.shift_from(self, booked: Period) -> Duration {
  max((@starts - booked.starts).abs(), (@ends - booked.ends).abs())
}

pub fn Service.slot(self) -> Slot { Slot { places: @places, period: @period } }

pub fn Dependency.is_on_time(self, own: Period, other: Period) -> Bool {
  gap = 1m * @gap_minutes
  match @timing {
    :after => own.starts - other.ends >= gap
    :before => other.starts - own.ends >= gap
    :during => own.starts - other.starts >= gap and other.ends - own.ends >= gap
    :any_time => true
  }
}

pub fn Dependency.is_in_place(self, own: [Name], other: [Name]) -> Bool {
  not @same_place or own.any(place => other.has(place))
}

// `own` is the slot of the service that has this dependency.
pub fn Dependency.connects(self, own: Slot, other: Slot) -> Bool {
  @is_on_time(own.period, other.period) and @is_in_place(own.places, other.places)
}

pub fn Booking.service(self, id: Str) -> read Service? {
  @services.first_where(service => service.id == id)
}

pub fn Booking.original_price(self) -> Amount { @services.sum(service => service.price) }
