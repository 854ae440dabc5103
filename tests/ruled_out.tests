// The services that a journey keeps the traveler from, though they needn't depend on it.
import holiday_altered {
  Assessment, Change, Dependency, Dossier, Outcome, Period, Service, Settlement,
}
import ./algarve {
  assessed, example, example_with_flight_home, example_with_one_night, june, notice, offered,
  severities, statuses, times, travel_cost, with_ferry,
}

fn is_free_for_good(assessment: Assessment) -> Bool {
  cancel = assessment.options.cancel
  cancel.is_free
    and cancel.answer_by is none
    and cancel.settlement == Settlement { cost: 0, refund: 1500, still_to_pay: 0 }
}

// Adds a step-free van from the hotel, on the afternoon that Maya arrives.
fn with_hotel_van(take dossier: Dossier) -> Dossier {
  dossier.booking.services.push(Service {
    id: "van",
    kind: :transfer,
    price: 50,
    places: ["Hotel Mar", "Old Town"],
    period: june("12T17:00", "12T18:00"),
    needs: dossier.booking.services[1].needs,
    depends_on: [Dependency { service: "hotel", timing: :during, same_place: true }],
  })

  dossier
}

fn eight_hours_late() -> List<Change> {
  [
    notice("flight", times("12T16:00", "12T19:00")),
    notice("transfer", times("12T21:00", "12T22:00")),
  ]
}

test "a transfer or a journey that runs before the traveler has landed is lost" {
  var dossier = with_hotel_van(example())
  dossier.booking.services[4].kind = each(:transfer, :travel)
  dossier.terms.days_to_answer = each(none, 1)
  late = assessed(eight_hours_late(), dossier)
  expect statuses(late) == [:usable, :usable, :usable, :usable, :disconnected("flight")]
  expect severities(late) == [:access_lost, :minor] and late.changes[0].loses == ["van"]
  expect travel_cost(late) == 1964.93 and is_free_for_good(late)
}

test "two journeys that are moved onto each other are both lost" {
  changes = [
    notice("flight", times("16T08:00", "16T11:00")),
    notice("home", times("16T10:59", "16T14:00")),
  ]
  crossed = statuses(assessed(changes, example_with_flight_home()))
  expect crossed[0] == :disconnected("home") and crossed[4] == :disconnected("flight")
}

test "a van that waits for the landing is kept" {
  late = assessed(
    eight_hours_late() + [notice("van", times("12T19:00", "12T20:00"))],
    with_hotel_van(example()),
  )
  expect severities(late) == [:minor, :minor, :minor]
  expect late.options.cancel.settlement.cost == 1007.46
}

fn example_with_loose_van() -> Dossier {
  var dossier = with_hotel_van(example_with_flight_home())
  dossier.booking.services[5].depends_on.clear()
  dossier
}

test "a transfer or an excursion that's moved onto a journey is lost" {
  var dossier = example_with_loose_van()
  dossier.booking.services[5].kind = each(:transfer, :excursion)
  clash = assessed([notice("van", times("19T14:30", "19T15:30"))], dossier)
  expect severities(clash) == [:access_lost] and statuses(clash)[5] == :disconnected("home")
  expect travel_cost(clash) == 2400 and is_free_for_good(clash)
}

test "a harmless change to a journey isn't blamed for a van that's moved onto it" {
  changes = [
    notice("van", times("19T14:30", "19T15:30")),
    notice("home", times("19T15:00", "19T18:00")),
  ]
  expect severities(assessed(changes, example_with_loose_van())) == [:access_lost, :minor]
}

test "a van is kept if it just touches a journey, overlapped it as booked, or that's withdrawn" {
  onto_home = notice("van", times("19T14:30", "19T15:30"))
  changes: List<Change> = each(
    [notice("van", times("19T13:00", "19T14:00"))],
    [notice("van", times("19T17:00", "19T18:00"))],
    [onto_home, notice("home", :withdrawal)],
  )
  var dossier = example_with_loose_van()
  expect statuses(assessed(changes, dossier))[5] is :usable

  dossier.booking.services[5].period = june("19T13:30", "19T14:30")
  expect statuses(assessed([onto_home], dossier))[5] is :usable
}

test "a stay that's over before the traveler arrives is lost" {
  late = assessed([notice("flight", times("19T08:00", "19T11:00"))])
  expect severities(late) == [:access_lost]
  expect late.changes[0].loses == ["transfer", "hotel", "boat"]
  expect statuses(late)[2] == :disconnected("flight")
}

test "a room is lost if the flight lands at check-out, though check-in was before the landing" {
  var dossier = example_with_one_night()
  dossier.terms.days_to_answer = each(none, 1)
  changes = [
    notice("flight", times("13T07:00", "13T10:00")),
    notice("transfer", times("13T11:30", "13T12:30")),
  ]
  late = assessed(changes, dossier)
  expect statuses(late)[2] == :disconnected("flight")
  expect severities(late) == [:access_lost, :minor]
  expect late.changes[0].loses == ["transfer", "hotel"]
  expect travel_cost(late) == 600 and is_free_for_good(late)
  expect offered(changes, dossier).verdict is :unsuitable
}

test "a room is only reduced if the flight lands an hour before check-out" {
  changes = [
    notice("flight", times("13T06:00", "13T09:00")),
    notice("transfer", times("13T10:30", "13T11:30")),
  ]
  late = assessed(changes, example_with_one_night())
  expect severities(late) == [:minor, :minor] and late.services[2].price_reduction == 632.50
  expect late.options.cancel.settlement.cost == 608.75
}

test "a room that's moved to after the flight home is lost, and a small delay isn't blamed" {
  changes = [
    notice("hotel", times("20T14:00", "27T10:00")),
    notice("home", times("19T15:00", "19T18:00")),
  ]
  gone = assessed(changes, example_with_flight_home())
  expect statuses(gone)[2] == :disconnected("home")
  expect severities(gone) == [:access_lost, :minor]
  expect gone.changes[0].loses == ["transfer", "hotel", "boat"]
  expect travel_cost(gone) == 1000 and is_free_for_good(gone)
}

test "a room is lost if the flight home leaves before check-in, and was to leave before check-out" {
  var dossier = example_with_flight_home()
  dossier.booking.services[4].period = june("20T07:00", "20T10:00")
  dossier.booking.services.push(Service {
    id: "inn",
    kind: :stay,
    price: 200,
    places: ["Faro"],
    period: june("19T20:00", "20T10:00"),
    needs: dossier.booking.services[1].needs,
  })

  early = assessed([notice("home", times("19T19:00", "19T22:00"))], dossier)
  expect severities(early) == [:access_lost] and early.changes[0].loses == ["inn"]
  expect travel_cost(early) == 2400 and is_free_for_good(early)
}

// Returns the hotel's outcome if it has these times, and a ferry is booked at those.
fn hotel_at(period: Period, ferry: Period) -> Outcome {
  var dossier = with_ferry(example())
  dossier.booking.services[4].period = ferry
  assessed([notice("hotel", :new_times(period))], dossier).services[2]
}

test "a journey in mid-stay doesn't lose a stay that now ends before it" {
  hotel = hotel_at(june("12T14:00", "15T10:00"), ferry: june("15T12:00", "15T14:00"))
  expect hotel.status is :usable and hotel.price_reduction == 673.18
}

test "a journey is only in mid-stay if it's more than 24 hours from both ends" {
  (first_night, last_night) = (june("12T14:00", "13T10:00"), june("18T14:00", "19T10:00"))
  expect hotel_at(first_night, june("13T14:00", "13T16:00")).status == :disconnected("ferry")
  expect hotel_at(first_night, june("13T14:01", "13T16:00")).status is :usable
  expect hotel_at(last_night, june("18T08:00", "18T10:00")).status == :disconnected("ferry")
  expect hotel_at(last_night, june("18T08:00", "18T09:59")).status is :usable
}

// The hotel's booked middle is midnight on the 16th.
test "a journey with the same middle as a stay leads from it" {
  first_night = june("12T14:00", "13T10:00")
  expect hotel_at(first_night, june("13T00:00", "19T00:00")).status is :usable
  expect hotel_at(first_night, june("13T00:00", "18T23:59")).status == :disconnected("ferry")
}

test "a stay isn't lost to a journey that was booked to outlast it, or to start before it" {
  ferry = each(june("11T01:00", "19T10:00"), june("12T14:00", "21T00:00"))
  expect hotel_at(june("13T14:00", "18T10:00"), ferry).status is :usable
}
