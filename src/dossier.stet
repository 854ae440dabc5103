// All that a holiday specialist enters, and the mistakes in it that would give a wrong answer.
import json { Json }
import time
import ./booking {
  Booking, Service, has_unique_ids, is_booked, meets_in_place, meets_in_time, micros_waited,
}
import ./changes { Change }
import ./money { Money }
import ./offer { Offer }
import ./terms { Terms }

pub data Dossier {
  assessed_on: time.Date,  // The day on which the traveler would cancel.
  booking: Booking,
  terms: Terms,
  changes: List<Change>,
  offers: List<Offer> = [],
}

pub Dossier is Json

// Changes are numbered from 1.
pub type Mistake =
  | repeated_id(service: Text)
  | unknown_dependency(service: Text, other: Text)
  | depends_on_itself(service: Text)
  | never_connected(service: Text, other: Text)
  | unknown_service(change: Int, service: Text)
  | notified_later(change: Int)
  | too_much_money
  | no_wait_to_limit(service: Text, other: Text)
  | booked_wait_too_long(service: Text, other: Text)
  | wrong_departure(departure: time.Date, first_start: Moment)
  | repeated_offer(offer: Text)
  | empty_offer(offer: Text)
  | unknown_offered_service(offer: Text, service: Text)
  | offered_withdrawal(offer: Text, service: Text)
  | offered_increase(offer: Text, service: Text)
  | substituted_twice(offer: Text, service: Text)
  | retimed_twice(offer: Text, service: Text)

pub Mistake is Shown {
  fn text(self) -> Text {
    match self {
      :repeated_id(service) => "two services have the id '{service}'"
      :unknown_dependency(service, other) => "'{service}' depends on '{other}', which isn't booked"
      :depends_on_itself(service) => "'{service}' depends on itself"
      :never_connected(service, other) =>
        "as booked, the times or places of '{service}' don't connect with '{other}'"
      :unknown_service(change, service) => "change {change} is to '{service}', which isn't booked"
      :notified_later(change) => "change {change} was notified after the day of the assessment"
      :too_much_money => "the prices and increases are too large to add up"
      :no_wait_to_limit(service, other) =>
        "'{service}' isn't after or before '{other}', so it can't have max_wait_minutes"
      :booked_wait_too_long(service, other) =>
        "as booked, the wait between '{service}' and '{other}' is longer than max_wait_minutes"
      :wrong_departure(departure, first_start) => {
        // A start can be outside the years that a Date holds, so its date is cut from its text.
        start = "{first_start}"
        "the departure, {departure}, is more than a day from the earliest service's start, {start.cut('T').0} (UTC)"
      }
      :repeated_offer(offer) => "two offers have the id '{offer}'"
      :empty_offer(offer) => "offer '{offer}' has no changes"
      :unknown_offered_service(offer, service) =>
        "offer '{offer}' changes '{service}', which isn't booked"
      :offered_withdrawal(offer, service) => "offer '{offer}' can't withdraw '{service}'"
      :offered_increase(offer, service) => "offer '{offer}' can't raise the price of '{service}'"
      :substituted_twice(offer, service) => "offer '{offer}' has two substitutions for '{service}'"
      :retimed_twice(offer, service) => "offer '{offer}' gives '{service}' new times twice"
    }
  }
}

// Each of the service's dependencies is on another booked service, and worked as it was booked.
pub spec fn was_connected(service: Service, services: [Service]) -> Bool {
  every dependency in service.depends_on {
    dependency.service != service.id and any other in services {
      other.id == dependency.service
        and meets_in_time(dependency, service.period, other.period)
        and meets_in_place(dependency, service.places, other.places)
        and if dependency.max_wait_minutes is some(minutes) {
          micros_waited(dependency, service.period, other.period) is some(wait)
            and wait <= minutes * 60_000_000
        }
    }
  }
}

spec fn can_be_added_up(dossier: Dossier) -> Bool {
  prices = dossier.booking.services.sum(service => service.price.units)
  prices + dossier.changes.sum(change => change.increase().units) <= Int.max_value()
}

// In UTC, nothing starts before the eve of departure, and something starts by the day after it.
spec fn departs_with_services(booking: Booking) -> Bool {
  day = 86_400_000_000
  departure = booking.departure.day_number()
  booking.services.all(service => service.period.starts.micros() >= (departure - 1) * day)
    and booking.services.any(service => service.period.starts.micros() < (departure + 2) * day)
}

// The offer has changes, and only substitutes or moves booked services, each at most once.
pub spec fn is_well_formed(offer: Offer, services: [Service]) -> Bool {
  opaque

  offer.changes.size > 0 and every at, change in offer.changes {
    is_booked(change.service, services)
      and change.what is :substitution(_) | :new_times(_)
      and every earlier in offer.changes[..at] {
        earlier.service != change.service
          or (earlier.what is :new_times(_)) != (change.what is :new_times(_))
      }
  }
}

pub spec fn has_sound_offers(offers: [Offer], services: [Service]) -> Bool {
  every at, offer in offers {
    is_well_formed(offer, services) and every earlier in 0..at { offers[earlier].id != offer.id }
  }
}

pub spec fn has_no_mistake(dossier: Dossier) -> Bool {
  services = dossier.booking.services
  has_unique_ids(services)
    and services.all(service => was_connected(service, services))
    and dossier.changes.all(change => is_booked(change.service, services))
    and dossier.changes.all(change => change.notified <= dossier.assessed_on)
    and can_be_added_up(dossier)
    and departs_with_services(dossier.booking)
    and has_sound_offers(dossier.offers, services)
}

// A connection that never worked would be blamed on a supplier.
fn check_dependencies(booking: Booking, service: Service) {
  claim if has_unique_ids(booking.services) { succeeds == was_connected(service, booking.services) }

  for dependency in service.depends_on {
    if dependency.service == service.id { fail Mistake.depends_on_itself(service.id) }
    other = booking.service(dependency.service)
      else fail Mistake.unknown_dependency(service.id, dependency.service)
    if not dependency.connects(service.slot(), other.slot()) {
      fail Mistake.never_connected(service.id, other.id)
    }

    if dependency.max_wait_minutes is some(minutes) {
      wait = dependency.wait(service.period, other.period)
        else fail Mistake.no_wait_to_limit(service.id, other.id)
      if wait > 1m * minutes { fail Mistake.booked_wait_too_long(service.id, other.id) }
    }
  }
}

// Every total in an assessment is at most this one, so none of them can overflow.
fn Dossier.check_total(self) {
  claim succeeds == can_be_added_up(self)

  amounts =
    @booking.services.map(service => service.price) + @changes.map(change => change.increase())
  var total: Money = 0
  prove amounts.sum(amount => amount.units)
    == @booking.services.sum(service => service.price.units)
      + @changes.sum(change => change.increase().units)
  for amount in amounts {
    total = total.checked_add(amount) else fail Mistake.too_much_money
  }
}

// The departure sets the fee. A day either way allows for its being a local date.
fn check_departure(booking: Booking) {
  claim succeeds == departs_with_services(booking)

  first_start = booking.services.map(service => service.period.starts).min() else never
  midnight = booking.departure.start_of_day()
  if first_start < midnight - 24h or first_start >= midnight + 48h {
    fail Mistake.wrong_departure(booking.departure, first_start)
  }
}

// An offer's second notice on one subject would silently supersede its first.
fn check_offer(booking: Booking, offer: Offer) {
  claim succeeds == is_well_formed(offer, booking.services)

  if offer.changes.is_empty() { fail Mistake.empty_offer(offer.id) }

  for at, change in offer.changes {
    service = change.service
    if booking.service(service) is none { fail Mistake.unknown_offered_service(offer.id, service) }

    earlier = offer.changes[..at]
    match change.what {
      :withdrawal => fail Mistake.offered_withdrawal(offer.id, service)
      :price_increase(_) => fail Mistake.offered_increase(offer.id, service)
      :substitution(_) => if earlier.any(
        each => each.service == service and each.what is :substitution(_)
      ) {
        fail Mistake.substituted_twice(offer.id, service)
      }
      :new_times(_) => if earlier.any(
        each => each.service == service and each.what is :new_times(_)
      ) {
        fail Mistake.retimed_twice(offer.id, service)
      }
    }
  }
}

fn Dossier.check_offers(self) {
  claim succeeds == has_sound_offers(@offers, @booking.services)

  var ids = Set<Text>()
  for at, offer in @offers {
    invariant every id: Text {
      ids.has(id) == any earlier in @offers[..at] { earlier.id == id }
    }

    if ids.has(offer.id) { fail Mistake.repeated_offer(offer.id) }
    ids.add(offer.id)
    check_offer(@booking, offer)
  }
}

// Fails with the first mistake.
internal fn Dossier.check(self) {
  claim succeeds == has_no_mistake(self)

  var ids = Set<Text>()
  for at, service in @booking.services {
    invariant every id: Text { ids.has(id) == is_booked(id, @booking.services[..at]) }
    invariant has_unique_ids(@booking.services[..at])

    if ids.has(service.id) { fail Mistake.repeated_id(service.id) }
    ids.add(service.id)
  }

  for service in @booking.services { check_dependencies(@booking, service) }

  for at, change in @changes {
    if not ids.has(change.service) { fail Mistake.unknown_service(at + 1, change.service) }
    if change.notified > @assessed_on { fail Mistake.notified_later(at + 1) }
  }

  @check_total()
  check_departure(@booking)
  @check_offers()
}
