// Whether the traveler may cancel without a fee, and the last day on which they may use a right
// that doesn't last.
import time
import ./changes { Change }
import ./dossier { Dossier }
import ./outcome { Outcome }
import ./terms { Terms }

// `answer_by` is the last day of a right that will lapse, or has.
pub data RightToCancel { is_free: Bool, answer_by: time.Date? = none }

// The terms set a time to answer, and on this day it has run out for every notice.
pub spec fn is_too_late(day: time.Date, changes: [Change], terms: Terms) -> Bool {
  terms.days_to_answer is some(days)
    and changes.size > 0
    and every change in changes { change.notified.day_number() + days < day.day_number() }
}

// The terms set a time to answer, and for every notice it ends by 9999-12-31.
pub spec fn has_last_day(changes: [Change], terms: Terms) -> Bool {
  end_of_9999 = 2_932_896
  terms.days_to_answer is some(days)
    and changes.size > 0
    and every change in changes { change.notified.day_number() + days <= end_of_9999 }
}

// The day is `days_to_answer` after a notice, and no notice is later than that one.
pub spec fn is_last_day(day: time.Date, changes: [Change], terms: Terms) -> Bool {
  terms.days_to_answer is some(days)
    and changes.any(change => change.notified.day_number() + days == day.day_number())
    and changes.all(change => change.notified.day_number() + days <= day.day_number())
}

// Any notice starts the time again. Returns none if the terms set no time, nothing was notified, or
// the day would be after 9999-12-31, so that no assessment could be later.
fn last_day_to_answer(changes: [Change], terms: Terms) -> time.Date? {
  claim never panics
  claim (result is not none) == has_last_day(changes, terms)
  claim if result is some(day) { is_last_day(day, changes, terms) }

  days = try terms.days_to_answer
  latest = try changes.map(change => change.notified).max()
  latest.plus_days(days)
}

// No term takes away the right that a lost need or a lost main service gives.
fn gives_lasting_right(outcome: Outcome) -> Bool {
  outcome.grounds.has(:access_need_lost) or outcome.grounds.has(:main_service_lost)
}

// `is_over_limit` says whether the increases together pass the contract's limit.
pub fn RightToCancel.new(
  dossier: Dossier,
  outcomes: [Outcome],
  is_over_limit: Bool,
) -> RightToCancel {
  if is_over_limit or outcomes.any(gives_lasting_right) { return RightToCancel { is_free: true } }
  if outcomes.all(outcome => outcome.grounds.is_empty()) { return RightToCancel { is_free: false } }

  answer_by = last_day_to_answer(dossier.changes, dossier.terms)
  has_lapsed = answer_by is some(last_day) and dossier.assessed_on > last_day
  RightToCancel { is_free: not has_lapsed, answer_by }
}
