// The last day on which the traveler may use a right to cancel that doesn't last.
import time
import ./changes { Change }
import ./terms { Terms }

// The terms set a time to answer, and on this day it has run out for every notice.
pub spec fn is_too_late(day: time.Date, changes: [Change], terms: Terms) -> Bool {
  terms.days_to_answer is some(days)
    and changes.size > 0
    and every change in changes { change.notified.day_number() + days < day.day_number() }
}

// The terms set a time to answer, and for every notice it ends by 9999-12-31.
pub spec fn has_last_day(changes: [Change], terms: Terms) -> Bool {
  end_of_9999 = 2_932_896
  terms.days_to_answer is some(days)
    and changes.size > 0
    and every change in changes { change.notified.day_number() + days <= end_of_9999 }
}

// The day is `days_to_answer` after a notice, and no notice is later than that one.
pub spec fn is_last_day(day: time.Date, changes: [Change], terms: Terms) -> Bool {
  terms.days_to_answer is some(days)
    and changes.any(change => change.notified.day_number() + days == day.day_number())
    and changes.all(change => change.notified.day_number() + days <= day.day_number())
}

// Any notice starts the time again. Returns none if the terms set no time, nothing was notified, or
// the day would be after 9999-12-31, so that no assessment could be later.
pub fn last_day_to_answer(changes: [Change], terms: Terms) -> time.Date? {
  claim never panics
  claim (result is not none) == has_last_day(changes, terms)
  claim if result is some(day) { is_last_day(day, changes, terms) }

  days = try terms.days_to_answer
  latest = try changes.map(change => change.notified).max()
  latest.plus_days(days)
}
