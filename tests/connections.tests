// When a service still connects with one that it depends on, in time and in place.
import holiday_altered { Amount, Change, Dependency, Dossier, Places, Service, Status, Survey }
import json
import ./algarve {
  assessed, example, example_bytes, example_with_flight_home, june, notice, room, severities,
  statuses, substitute, times, travel_cost,
}

test "a transfer that waits over three hours longer than booked is lost" {
  (starts, ends) = each(("25T13:00", "25T14:00"), ("12T16:01", "12T17:01"))
  late = assessed([notice("transfer", times(starts, ends))])
  expect severities(late) == [:access_lost]
  expect statuses(late) == [:usable, :disconnected("flight"), :usable, :usable]
  expect late.options.travel?.settlement.cost == 1900
  expect late.options.cancel.settlement.refund == 1500
}

test "a transfer that waits just three hours longer still connects" {
  later = assessed([notice("transfer", times("12T16:00", "12T17:00"))])
  expect severities(later) == [:minor]
  expect later.options.cancel.settlement.cost == 1000
}

// Gives a longest wait to the dependency whose JSON has `field` in it.
fn example_waiting(minutes: Int, field: Str = `"gap_minutes": 90`) -> Dossier {
  text = example_bytes.replace(field, "{field}, \"max_wait_minutes\": {minutes}")
  json.decode_strict<Dossier>(text) catch e { panic("the example can't be read: {e}") }
}

test "a dependency's own longest wait is allowed, and no more" {
  exact = assessed([notice("flight", times("12T07:30", "12T10:30"))], example_waiting(150))
  expect severities(exact) == [:minor]

  over = assessed([notice("flight", times("12T07:30", "12T10:29"))], example_waiting(150))
  expect severities(over) == [:access_lost] and over.changes[0].loses == ["transfer"]
}

test "a dependency's own longest wait replaces the three hours, however long it is" {
  patient = example_waiting(each(13 * 24 * 60 + 120, Int.max_value()))
  expect severities(assessed([notice("transfer", times("25T13:00", "25T14:00"))], patient))
    == [:minor]
}

test "a longest wait is refused if the booked one is longer, or there's no wait" {
  expect assessed([], example_waiting(119)) fails :booked_wait_too_long("transfer", "flight")
  expect assessed([], example_waiting(150, `"timing": "any_time"`)) fails :no_wait_to_limit(
    "transfer",
    "hotel",
  )
}

// Adds a step-free van from the marina, after the boat trip.
fn example_with_marina_van() -> Dossier {
  var dossier = example()
  van = Service {
    id: "van",
    kind: :transfer,
    price: 50,
    places: ["Marina", "Hotel Mar"],
    period: june("14T16:00", "14T17:00"),
    needs: dossier.booking.services[1].needs,
    depends_on: [Dependency { service: "boat", timing: :after, same_place: true }],
  }

  dossier.booking.services.push(van)
  dossier
}

test "a van that's left at the wrong port is lost, though both still list the hotel" {
  places: Places = each(["Hotel Mar", "Old Port"], ["Hotel Mar", "Old Port", "Hotel Mar"])
  stranded = assessed([notice("boat", substitute(150, places))], example_with_marina_van())
  expect severities(stranded) == [:access_lost]
  expect statuses(stranded)[4] == :disconnected("boat")
  expect stranded.options.cancel.settlement.refund == 1500
}

test "a van that moves to the new port too still connects" {
  step_free = Survey { facilities: Map.of_pairs([("step_free", some(true))]) }
  changes: List<Change> = [
    notice("boat", substitute(150, ["Hotel Mar", "Old Port"])),
    notice("van", substitute(50, ["Old Port", "Hotel Mar"], step_free)),
  ]
  met = assessed(changes, example_with_marina_van())
  expect severities(met) == [:minor, :minor]
  expect met.options.cancel.settlement.cost == 1025
}

test "a transfer that misses two services names the first, and both changes are blamed" {
  var dossier = example()
  named = each("flight", "hotel")
  if named == "hotel" { dossier.booking.services[1].depends_on.reverse() }

  changes = [
    notice("flight", times("12T09:00", "12T12:00")),
    notice("hotel", room(worth: 900, hotel: "Hotel Sol")),
  ]
  both = assessed(changes, dossier)
  expect severities(both) == [:access_lost, :access_lost]
  expect both.changes.map(ruling => ruling.loses) == [["transfer"], ["transfer", "boat"]]
  expect statuses(both)[1] == :disconnected(named) and travel_cost(both) == 1500
}

test "another airport out loses the flight home only if that needs the same place" {
  (same_place, status, cost): (Bool, Status, Amount) =
    each((true, :disconnected("flight"), 2000), (false, :usable, 2400))
  var dossier = example_with_flight_home()
  dossier.booking.services[4].depends_on = [
    Dependency { service: "flight", timing: :after, gap_minutes: 1, same_place },
  ]

  heathrow = assessed([notice("flight", substitute(600, ["Heathrow", "Faro"]))], dossier)
  expect severities(heathrow) == [:significant] and travel_cost(heathrow) == cost
  expect statuses(heathrow) == [:usable, :usable, :usable, :usable, status]
}
