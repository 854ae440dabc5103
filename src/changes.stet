// What the suppliers have changed, and which of their notices still stand.
import json { Json }
import time
import ./access { Name, Survey }
import ./booking { Period, Places }
import ./money { Amount }

// A substitute inherits nothing that was known about the service that it replaces.
pub data Substitute { worth: Amount, places: Places, survey: Survey = Survey {} }

pub type Alteration =
  | substitution(Substitute)
  | withdrawal
  | new_times(Period)
  | price_increase(Amount)

pub data Change { service: Name, notified: time.Date, what: Alteration }

pub Change is Json

pub type Topic = supply | times | price

internal fn Change.topic(self) -> Topic {
  // Only another substitute or a withdrawal can replace a notice about what's supplied.
  claim (result == :supply) == (@what is :substitution(_) | :withdrawal)
  claim (result == :times) == (@what is :new_times(_))

  match @what {
    :substitution(_) | :withdrawal => :supply
    :new_times(_) => :times
    :price_increase(_) => :price
  }
}

internal fn Change.is_about(self, service: Str, topic: Topic) -> Bool {
  @service == service and @topic() == topic
}

internal fn Change.increase(self) -> Amount {
  claim @what == :price_increase(result) or (result == 0 and @what is not :price_increase(_))

  if @what is :price_increase(amount) { amount } else { 0 }
}

// No notice on the same subject has a later date, or the same date and a later place in the list.
pub spec fn is_last_word(changes: [Change], at: Int) -> Bool {
  require 0 <= at < changes.size

  every other in 0..changes.size {
    if changes[other].service == changes[at].service
        and changes[other].topic() == changes[at].topic() {
      (changes[other].notified.day_number(), other) <= (changes[at].notified.day_number(), at)
    }
  }
}

// What the latest notice about a service's supply or its times says, if there's been one.
pub spec fn last_word(changes: [Change], service: Str, topic: Topic) -> Alteration? {
  at = try range_list(0, changes.size).first_where(
    each => changes[each].service == service
      and changes[each].topic() == topic
      and is_last_word(changes, each)
  )
  changes[at].what
}

// Returns the position of the latest notice about a service's supply or its times.
pub fn find_last_word(changes: [Change], service: Str, topic: Topic) -> Size? {
  claim (result is none) == not changes.any(change => change.is_about(service, topic))
  claim if result is some(at) {
    at < changes.size and changes[at].is_about(service, topic) and is_last_word(changes, at)
  }

  claim match result {
    some(at) => identical(last_word(changes, service, topic), some(changes[at].what))
    none => last_word(changes, service, topic) is none
  }

  var latest: Size? = none
  for at, change in changes {
    if not change.is_about(service, topic) { continue }
    if latest is some(best) and changes[best].notified.day_number() > change.notified.day_number() {
      continue
    }

    latest = at
  }

  prove if latest is some(at) { range_list(0, changes.size)[at] == at }
  latest
}

// The increases can be added up without overflow, as those of a checked dossier can.
pub spec fn increases_fit(changes: [Change]) -> Bool {
  changes.sum(change => change.increase().units) <= Int.max_value()
}

// A later increase adds to the earlier ones, and never replaces them.
pub fn total_increase(changes: [Change]) -> Amount { changes.sum(change => change.increase()) }
