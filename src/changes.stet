// What the suppliers have changed, and which of their notices still stand.
import json { Json }
import time
import ./access { Name, Survey }
import ./booking { Period, Places }
import ./money { Amount }

// A substitute inherits nothing that was known about the service that it replaces.
pub data Substitute { worth: Amount, places: Places, survey: Survey = Survey {} }

pub type Alteration =
  | substitution(Substitute)
  | withdrawal
  | new_times(Period)
  | price_increase(Amount)

pub data Change { service: Name, notified: time.Date, what: Alteration }

pub Change is Json

pub type Topic = supply | times | price

internal fn Change.topic(self) -> Topic {
  // Only another substitute or a withdrawal can replace a notice about what's supplied.
  claim (result == :supply) == (@what is :substitution(_) | :withdrawal)
  claim (result == :times) == (@what is :new_times(_))

  match @what {
    :substitution(_) | :withdrawal => :supply
    :new_times(_) => :times
    :price_increase(_) => :price
  }
}

fn Change.is_about(self, service: Str, topic: Topic) -> Bool {
  @service == service and @topic() == topic
}

fn Change.withdraws(self, service: Str) -> Bool { @service == service and @what is :withdrawal }

internal fn Change.increase(self) -> Amount {
  claim @what == :price_increase(result) or (result == 0 and @what is not :price_increase(_))

  if @what is :price_increase(amount) { amount } else { 0 }
}

// No notice on the same subject has a later date, or the same date and a later place in the list.
// For new times, no withdrawal has either.
pub spec fn is_last_word(changes: [Change], at: Int) -> Bool {
  require 0 <= at < changes.size

  every other in 0..changes.size {
    if changes[other].service == changes[at].service
        and (changes[other].topic() == changes[at].topic()
          or (changes[other].what is :withdrawal and changes[at].what is :new_times(_))) {
      (changes[other].notified.day_number(), other) <= (changes[at].notified.day_number(), at)
    }
  }
}

// What the notice that stands about a service's supply or its times says, if one does.
pub spec fn last_word(changes: [Change], service: Str, topic: Topic) -> Alteration? {
  at = try range_list(0, changes.size).first_where(
    each => changes[each].service == service
      and changes[each].topic() == topic
      and is_last_word(changes, each)
  )
  changes[at].what
}

// The notice at `at` has a later date than the one at `other`, or the same date and a later place
// in the list.
fn comes_after(changes: [Change], at: Size, other: Size) -> Bool {
  require at < changes.size and other < changes.size

  (changes[at].notified.day_number(), at) > (changes[other].notified.day_number(), other)
}

fn later_of(changes: [Change], at: Size, other: Size?) -> Size {
  if other is some(rival) and comes_after(changes, rival, at) { rival } else { at }
}

// Returns the position of the notice that stands about a service's supply or its times.
pub fn find_last_word(changes: [Change], service: Str, topic: Topic) -> Size? {
  // None stands only if there are none, or they're new times that a withdrawal has ended.
  claim (result is none) == every at in 0..changes.size {
    if changes[at].is_about(service, topic) {
      topic == :times and any other in 0..changes.size {
        changes[other].withdraws(service) and comes_after(changes, other, at)
      }
    }
  }

  claim if result is some(at) { at < changes.size }
  claim every at, change in changes {
    (result == at)
      == (change.service == service and change.topic() == topic and is_last_word(changes, at))
  }

  claim match result {
    some(at) => identical(last_word(changes, service, topic), some(changes[at].what))
    none => last_word(changes, service, topic) is none
  }

  // The latest notice on the topic and the latest withdrawal are found in one pass, for speed.
  var latest: Size? = none, withdrawal: Size? = none
  for at, change in changes {
    invariant if latest is some(best) { best < at and changes[best].is_about(service, topic) }
    invariant if withdrawal is some(best) { best < at and changes[best].withdraws(service) }
    invariant every other in 0..at {
      if changes[other].is_about(service, topic) {
        latest is some(best) and not comes_after(changes, other, best)
      }
    }

    invariant every other in 0..at {
      if changes[other].withdraws(service) {
        withdrawal is some(best) and not comes_after(changes, other, best)
      }
    }

    if change.service != service { continue }
    if change.topic() == topic { latest = later_of(changes, at, latest) }
    if change.what is :withdrawal { withdrawal = later_of(changes, at, withdrawal) }
  }

  at = try latest
  prove range_list(0, changes.size)[at] == at

  // A withdrawal ends the service's earlier times for good, so a later substitute doesn't get them.
  is_ended = topic == :times and withdrawal is some(ended_at) and comes_after(changes, ended_at, at)
  if is_ended { none } else { at }
}

// Returns the times that a notice gives the service, unless it has none or was withdrawn since.
pub fn notified_times(changes: [Change], service: Str) -> Period? {
  at = try find_last_word(changes, service, :times)
  :new_times(period) = changes[at].what else panic("only new times have that topic")
  period
}

// The increases can be added up without overflow, as those of a checked dossier can.
pub spec fn increases_fit(changes: [Change]) -> Bool {
  changes.sum(change => change.increase().units) <= Int.max_value()
}

// A later increase adds to the earlier ones, and never replaces them.
pub fn total_increase(changes: [Change]) -> Amount { changes.sum(change => change.increase()) }
