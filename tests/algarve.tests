// Assesses examples/algarve.json with other changes. Dates are in June 2027, and times at +01:00.
import holiday_altered { Alteration, Assessment, Change, Dossier, Period, Severity, Status, assess }
import json
import time

const example_bytes: [u8] = embed "../examples/algarve.json"

fn example() -> Dossier {
  json.decode_strict<Dossier>(example_bytes) catch e { panic("the example can't be read: {e}") }
}

fn moment(day_and_time: Str) -> Moment {
  time.parse("2027-06-{day_and_time}:00+01:00") else panic("not a time in June")
}

// Each end is a day and a time, as in "12T13:00".
fn june(starts: Str, ends: Str) -> Period { Period { starts: moment(starts), ends: moment(ends) } }

fn notice(service: Str, take what: Alteration) -> Change {
  Change { service, notified: time.Date.of(2027, 4, 28) else panic("not a date"), what }
}

fn moved(service: Str, starts: Str, ends: Str) -> Change {
  notice(service, :new_times(june(starts, ends)))
}

fn assessed(take changes: List<Change>, dossier: Dossier = example()) -> Assessment {
  assess(Dossier { ..dossier, changes })
}

fn severities(assessment: Assessment) -> List<Severity> {
  assessment.changes.map(ruling => ruling.severity)
}

// In order, these are the flight, the transfer, the hotel, the boat trip and any that's added.
fn statuses(assessment: Assessment) -> List<Status> {
  assessment.services.map(outcome => outcome.status)
}

test "a transfer that waits over three hours longer than booked is lost" {
  (starts, ends) = each(("25T13:00", "25T14:00"), ("12T16:01", "12T17:01"))
  late = assessed([moved("transfer", starts, ends)])
  expect severities(late) == [:access_lost]
  expect statuses(late) == [:usable, :disconnected("flight"), :usable, :usable]
  expect late.options.travel?.settlement.cost == 1900
  expect late.options.cancel.settlement.refund == 1500
}

test "a transfer that waits just three hours longer still connects" {
  later = assessed([moved("transfer", "12T16:00", "12T17:00")])
  expect severities(later) == [:minor]
  expect later.options.cancel.settlement.cost == 1000
}

// Gives a longest wait to the dependency whose JSON has `field` in it.
fn example_waiting(minutes: Int, field: Str = `"gap_minutes": 90`) -> Dossier {
  text = example_bytes.replace(field, "{field}, \"max_wait_minutes\": {minutes}")
  json.decode_strict<Dossier>(text) catch e { panic("the example can't be read: {e}") }
}

test "a dependency's own longest wait is allowed, and no more" {
  exact = assessed([moved("flight", "12T07:30", "12T10:30")], example_waiting(150))
  expect severities(exact) == [:minor]

  over = assessed([moved("flight", "12T07:30", "12T10:29")], example_waiting(150))
  expect severities(over) == [:access_lost] and over.changes[0].loses == ["transfer"]
}

test "a dependency's own longest wait replaces the three hours, however long it is" {
  patient = example_waiting(each(13 * 24 * 60 + 120, Int.max_value()))
  expect severities(assessed([moved("transfer", "25T13:00", "25T14:00")], patient)) == [:minor]
}

test "a longest wait is refused if the booked one is longer, or there's no wait" {
  expect assessed([], example_waiting(119)) fails :booked_wait_too_long("transfer", "flight")
  expect assessed([], example_waiting(150, `"timing": "any_time"`)) fails :no_wait_to_limit(
    "transfer",
    "hotel",
  )
}
