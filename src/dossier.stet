// All that a holiday specialist enters, and the mistakes in it that would give a wrong answer.
import json { Json }
import time
import ./booking {
  Booking, Service, has_unique_ids, is_booked, meets_in_place, meets_in_time, micros_waited,
}
import ./changes { Change }
import ./money { Money }
import ./terms { Terms }

pub data Dossier {
  assessed_on: time.Date,  // The day on which the traveler would cancel.
  booking: Booking,
  terms: Terms,
  changes: List<Change>,
}

pub Dossier is Json

// Changes are numbered from 1.
pub type Mistake =
  | repeated_id(service: Text)
  | unknown_dependency(service: Text, other: Text)
  | depends_on_itself(service: Text)
  | never_connected(service: Text, other: Text)
  | unknown_service(change: Int, service: Text)
  | notified_later(change: Int)
  | too_much_money
  | no_wait_to_limit(service: Text, other: Text)
  | booked_wait_too_long(service: Text, other: Text)
  | wrong_departure(departure: time.Date, first_start: Moment)

pub Mistake is Shown {
  fn text(self) -> Text {
    match self {
      :repeated_id(service) => "two services have the id '{service}'"
      :unknown_dependency(service, other) => "'{service}' depends on '{other}', which isn't booked"
      :depends_on_itself(service) => "'{service}' depends on itself"
      :never_connected(service, other) =>
        "as booked, the times or places of '{service}' don't connect with '{other}'"
      :unknown_service(change, service) => "change {change} is to '{service}', which isn't booked"
      :notified_later(change) => "change {change} was notified after the day of the assessment"
      :too_much_money => "the prices and increases are too large to add up"
      :no_wait_to_limit(service, other) =>
        "'{service}' isn't after or before '{other}', so it can't have max_wait_minutes"
      :booked_wait_too_long(service, other) =>
        "as booked, the wait between '{service}' and '{other}' is longer than max_wait_minutes"
      :wrong_departure(departure, first_start) => {
        // A start can be outside the years that a Date holds, so its date is cut from its text.
        start = "{first_start}"
        "the departure, {departure}, is more than a day from the earliest service's start, {start.cut('T').0} (UTC)"
      }
    }
  }
}

// Each of the service's dependencies is on another booked service, and worked as it was booked.
pub spec fn was_connected(service: Service, services: [Service]) -> Bool {
  every dependency in service.depends_on {
    dependency.service != service.id and any other in services {
      other.id == dependency.service
        and meets_in_time(dependency, service.period, other.period)
        and meets_in_place(dependency, service.places, other.places)
        and if dependency.max_wait_minutes is some(minutes) {
          micros_waited(dependency, service.period, other.period) is some(wait)
            and wait <= minutes * 60_000_000
        }
    }
  }
}

spec fn can_be_added_up(dossier: Dossier) -> Bool {
  prices = dossier.booking.services.sum(service => service.price.units)
  prices + dossier.changes.sum(change => change.increase().units) <= Int.max_value()
}

// In UTC, nothing starts before the eve of departure, and something starts by the day after it.
spec fn departs_with_services(booking: Booking) -> Bool {
  day = 86_400_000_000
  departure = booking.departure.day_number()
  booking.services.all(service => service.period.starts.micros() >= (departure - 1) * day)
    and booking.services.any(service => service.period.starts.micros() < (departure + 2) * day)
}

pub spec fn has_no_mistake(dossier: Dossier) -> Bool {
  services = dossier.booking.services
  has_unique_ids(services)
    and services.all(service => was_connected(service, services))
    and dossier.changes.all(change => is_booked(change.service, services))
    and dossier.changes.all(change => change.notified <= dossier.assessed_on)
    and can_be_added_up(dossier)
    and departs_with_services(dossier.booking)
}

// A connection that never worked would be blamed on a supplier.
fn check_dependencies(booking: Booking, service: Service) {
  claim if has_unique_ids(booking.services) { succeeds == was_connected(service, booking.services) }

  for dependency in service.depends_on {
    if dependency.service == service.id { fail Mistake.depends_on_itself(service.id) }
    other = booking.service(dependency.service)
      else fail Mistake.unknown_dependency(service.id, dependency.service)
    if not dependency.connects(service.slot(), other.slot()) {
      fail Mistake.never_connected(service.id, other.id)
    }

    if dependency.max_wait_minutes is some(minutes) {
      wait = dependency.wait(service.period, other.period)
        else fail Mistake.no_wait_to_limit(service.id, other.id)
      if wait > 1m * minutes { fail Mistake.booked_wait_too_long(service.id, other.id) }
    }
  }
}

// Every total in an assessment is at most this one, so none of them can overflow.
fn Dossier.check_total(self) {
  claim succeeds == can_be_added_up(self)

  amounts =
    @booking.services.map(service => service.price) + @changes.map(change => change.increase())
  var total: Money = 0
  prove amounts.sum(amount => amount.units)
    == @booking.services.sum(service => service.price.units)
      + @changes.sum(change => change.increase().units)
  for amount in amounts {
    total = total.checked_add(amount) else fail Mistake.too_much_money
  }
}

// The departure sets the fee. A day either way allows for its being a local date.
fn check_departure(booking: Booking) {
  claim succeeds == departs_with_services(booking)

  first_start = booking.services.map(service => service.period.starts).min() else never
  midnight = booking.departure.start_of_day()
  if first_start < midnight - 24h or first_start >= midnight + 48h {
    fail Mistake.wrong_departure(booking.departure, first_start)
  }
}

// Fails with the first mistake.
internal fn Dossier.check(self) {
  claim succeeds == has_no_mistake(self)

  var ids = Set<Text>()
  for at, service in @booking.services {
    invariant every id: Text { ids.has(id) == is_booked(id, @booking.services[..at]) }
    invariant has_unique_ids(@booking.services[..at])

    if ids.has(service.id) { fail Mistake.repeated_id(service.id) }
    ids.add(service.id)
  }

  for service in @booking.services { check_dependencies(@booking, service) }

  for at, change in @changes {
    if not ids.has(change.service) { fail Mistake.unknown_service(at + 1, change.service) }
    if change.notified > @assessed_on { fail Mistake.notified_later(at + 1) }
  }

  @check_total()
  check_departure(@booking)
}
