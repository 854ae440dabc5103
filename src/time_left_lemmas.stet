// Why the time that's left of a stay is counted rightly, and what follows for its price.
part of time_left

// All the journeys together leave no more of a period than any one of them does.
proof fn presence_is_limited(
  from: Int,
  until: Int,
  stay: Service,
  journey: Service,
  services: [Service],
  changes: [Change],
) {
  require from <= until and any each in services { identical(each, journey) }
  require is_running_journey_spec(journey, changes)

  decreases until - from

  spec late = late_end_spec(stay, journey, changes)
  spec early = early_start_spec(stay, journey, changes)
  claim micros_present(from, until, stay, services, changes)
    <= until
      - from
      - max(min(until, late.until) - max(from, late.from), 0)
      - max(min(until, early.until) - max(from, early.from), 0)

  if from < until {
    presence_is_limited(from, until - 1, stay, journey, services, changes)
  }
}

// Nothing is covered before the first absence, and only the others matter after it.
proof fn pass_first_absence(from: Int, until: Int, absences: [Period]) {
  require absences.size > 0 and is_in_order(absences)

  decreases until - from

  claim micros_uncovered(from, until, absences)
    == max(min(absences[0].starts.micros(), until) - from, 0)
      + micros_uncovered(max(from, absences[0].ends.micros()), until, absences[1..])

  if from < until { pass_first_absence(from, until - 1, absences) }
}

pub proof fn worth_leaves_out_time_away(stay: Service, services: [Service], changes: [Change]) {
  spec cents = cents_worth(stay, supply_now(stay, changes), micros_left(stay, services, changes))

  claim if stay.kind is :stay { pays_for_no_time_away(cents, stay, services, changes) }
  claim pays_for_no_time_away(0, stay, services, changes)
}

pub proof fn moving_together_takes_no_time(
  micros: Int,
  service: Service,
  services: [Service],
  changes: [Change],
) {
  require is_moved_by(micros, service, changes)
  require every journey in services { is_moved_by(micros, journey, changes) }

  claim micros_left(service, services, changes)
    == service.period.ends.micros() - service.period.starts.micros()
}
