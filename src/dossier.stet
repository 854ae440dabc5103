// All that a holiday specialist enters, and the mistakes in it that would give a wrong answer.
import json { Json }
import time
import ./booking { Booking, Service }
import ./changes { Change }
import ./money { Money }
import ./terms { Terms }

pub data Dossier {
  assessed_on: time.Date,  // The day on which the traveler would cancel.
  booking: Booking,
  terms: Terms,
  changes: List<Change>,
}

pub Dossier is Json

// Changes are numbered from 1.
pub type Mistake =
  | repeated_id(service: Text)
  | unknown_dependency(service: Text, other: Text)
  | depends_on_itself(service: Text)
  | never_connected(service: Text, other: Text)
  | unknown_service(change: Int, service: Text)
  | notified_later(change: Int)
  | too_much_money

pub Mistake is Shown {
  fn text(self) -> Text {
    match self {
      :repeated_id(service) => "two services have the id '{service}'"
      :unknown_dependency(service, other) => "'{service}' depends on '{other}', which isn't booked"
      :depends_on_itself(service) => "'{service}' depends on itself"
      :never_connected(service, other) =>
        "as booked, the times or places of '{service}' don't connect with '{other}'"
      :unknown_service(change, service) => "change {change} is to '{service}', which isn't booked"
      :notified_later(change) => "change {change} was notified after the day of the assessment"
      :too_much_money => "the prices and increases are too large to add up"
    }
  }
}

// A connection that never worked would be blamed on a supplier.
fn check_dependencies(booking: Booking, service: Service) {
  for dependency in service.depends_on {
    if dependency.service == service.id { fail Mistake.depends_on_itself(service.id) }
    other = booking.service(dependency.service)
      else fail Mistake.unknown_dependency(service.id, dependency.service)
    if not dependency.connects(service.slot(), other.slot()) {
      fail Mistake.never_connected(service.id, other.id)
    }
  }
}

// Every total in an assessment is at most this one, so none of them can overflow.
fn Dossier.check_total(self) {
  amounts =
    @booking.services.map(service => service.price) + @changes.map(change => change.increase())
  var total: Money = 0
  for amount in amounts {
    total = total.checked_add(amount) else fail Mistake.too_much_money
  }
}

// Fails with the first mistake.
pub fn Dossier.check(self) {
  var ids = Set<Text>()
  for service in @booking.services {
    if ids.has(service.id) { fail Mistake.repeated_id(service.id) }
    ids.add(service.id)
  }

  for service in @booking.services { check_dependencies(@booking, service) }

  for at, change in @changes {
    if not ids.has(change.service) { fail Mistake.unknown_service(at + 1, change.service) }
    if change.notified > @assessed_on { fail Mistake.notified_later(at + 1) }
  }

  @check_total()
}
