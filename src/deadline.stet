// The last day on which the traveler may use a right to cancel that doesn't last.
import time
import ./changes { Change }
import ./terms { Terms }

// Any notice starts the time again. Returns none if the terms set no time, nothing was notified, or
// the day would be after 9999-12-31, so that no assessment could be later.
pub fn last_day_to_answer(changes: [Change], terms: Terms) -> time.Date? {
  days = try terms.days_to_answer
  latest = try changes.map(change => change.notified).max()
  latest.plus_days(days)
}
