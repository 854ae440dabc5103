// Assesses examples/algarve.json with its dates moved. Dates are in June 2027, and times at +01:00.
import holiday_altered {
  Amount, Appraisal, Assessment, Change, Dependency, Dossier, Outcome, Period, Service, Settlement,
}
import ../src/samples { offer }
import ./algarve {
  assessed, example, example_with_flight_home, june, notice, severities, statuses, times,
  with_ferry,
}

fn travel_cost(assessment: Assessment) -> Amount? { assessment.options.travel?.settlement.cost }

// Judges the changes as an offer, with no notices.
fn offered(changes: [Change], dossier: Dossier) -> Appraisal {
  move = offer("move", changes.map(change => (change.service[..], change.what)))
  assessed([], dossier, offers: [move]).offers[0]
}

fn all_moved(days: Int, dossier: Dossier) -> List<Change> {
  dossier.booking.services.map(service => notice(service.id, :new_times(Period {
    starts: service.period.starts + 24h * days,
    ends: service.period.ends + 24h * days,
  })))
}

// An evening flight that lands after check-in, one night, and no boat trip.
fn one_night() -> Dossier {
  var dossier = example()
  dossier.booking.services.truncate(3)
  dossier.booking.services[0].period = june("12T19:00", "12T22:00")
  dossier.booking.services[1].period = june("12T23:30", "13T00:30")
  dossier.booking.services[2].period = june("12T14:00", "13T10:00")
  dossier
}

test "moving a whole holiday loses nothing, and keeps its price" {
  dossier = example_with_flight_home()
  changes = all_moved(each(8, 7, 1, -1), dossier)
  whole = assessed(changes, dossier)
  expect whole.services.all(each => each.status is :usable and each.price_reduction == 0)
  expect travel_cost(whole) == 2400
  expect severities(whole) == [:significant, :minor, :significant, :minor, :significant]

  appraised = offered(changes, dossier)
  expect appraised.verdict is :open and appraised.travel?.settlement.cost == 2400
}

test "so does moving one whose check-in is before the landing" {
  expect travel_cost(assessed(all_moved(1, one_night()), one_night())) == 1850
}

test "extra days before a later flight home aren't time away" {
  changes = [
    notice("home", times("21T14:00", "21T17:00")),
    notice("hotel", times("12T14:00", "21T10:00")),
    notice("boat", times("20T10:00", "20T16:00")),
  ]
  longer = assessed(changes, example_with_flight_home())
  expect statuses(longer).all(status => status is :usable) and travel_cost(longer) == 2400
}

test "extra days make up for a late arrival, but not for the boat trip that it misses" {
  changes = [
    notice("flight", times("15T08:00", "15T11:00")),
    notice("transfer", times("15T13:00", "15T14:00")),
    notice("home", times("22T14:00", "22T17:00")),
    notice("hotel", times("12T14:00", "22T10:00")),
  ]
  later = assessed(changes, example_with_flight_home())
  expect later.options.travel?.without == ["boat"] and later.services[2].price_reduction == 0
  expect travel_cost(later) == 2250
}

// The hotel was booked for 20 hours, at 57.50 each. The flight lands five hours late.
test "a stay that moves later loses just the hours by which the flight moves farther" {
  (starts, ends, off): (Str, Str, Amount) = each(
    ("12T16:00", "13T12:00", 172.50),
    ("12T16:00", "13T13:00", 115),
    ("12T17:00", "13T12:00", 230),
    ("12T14:00", "13T12:00", 172.50),
  )
  changes = [notice("flight", times("13T00:00", "13T03:00")), notice("hotel", times(starts, ends))]
  expect assessed(changes, one_night()).services[2].price_reduction == off
}

fn is_free_for_good(assessment: Assessment) -> Bool {
  cancel = assessment.options.cancel
  cancel.is_free
    and cancel.answer_by is none
    and cancel.settlement == Settlement { cost: 0, refund: 1500, still_to_pay: 0 }
}

// Adds a step-free van from the hotel, on the afternoon that Maya arrives.
fn with_hotel_van(take dossier: Dossier) -> Dossier {
  dossier.booking.services.push(Service {
    id: "van",
    kind: :transfer,
    price: 50,
    places: ["Hotel Mar", "Old Town"],
    period: june("12T17:00", "12T18:00"),
    needs: dossier.booking.services[1].needs,
    depends_on: [Dependency { service: "hotel", timing: :during, same_place: true }],
  })

  dossier
}

fn eight_hours_late() -> List<Change> {
  [
    notice("flight", times("12T16:00", "12T19:00")),
    notice("transfer", times("12T21:00", "12T22:00")),
  ]
}

test "a transfer or a journey that runs before the traveler has landed is lost" {
  var dossier = with_hotel_van(example())
  dossier.booking.services[4].kind = each(:transfer, :travel)
  dossier.terms.days_to_answer = each(none, 1)
  late = assessed(eight_hours_late(), dossier)
  expect statuses(late) == [:usable, :usable, :usable, :usable, :disconnected("flight")]
  expect severities(late) == [:access_lost, :minor] and late.changes[0].loses == ["van"]
  expect travel_cost(late) == 1964.93 and is_free_for_good(late)
}

test "two journeys that are moved onto each other are both lost" {
  changes = [
    notice("flight", times("16T08:00", "16T11:00")),
    notice("home", times("16T10:59", "16T14:00")),
  ]
  crossed = statuses(assessed(changes, example_with_flight_home()))
  expect crossed[0] == :disconnected("home") and crossed[4] == :disconnected("flight")
}

test "a van that waits for the landing is kept" {
  late = assessed(
    eight_hours_late() + [notice("van", times("12T19:00", "12T20:00"))],
    with_hotel_van(example()),
  )
  expect severities(late) == [:minor, :minor, :minor]
  expect late.options.cancel.settlement.cost == 1007.46
}

fn example_with_loose_van() -> Dossier {
  var dossier = with_hotel_van(example_with_flight_home())
  dossier.booking.services[5].depends_on.clear()
  dossier
}

test "a transfer or an excursion that's moved onto a journey is lost" {
  var dossier = example_with_loose_van()
  dossier.booking.services[5].kind = each(:transfer, :excursion)
  clash = assessed([notice("van", times("19T14:30", "19T15:30"))], dossier)
  expect severities(clash) == [:access_lost] and statuses(clash)[5] == :disconnected("home")
  expect travel_cost(clash) == 2400 and is_free_for_good(clash)
}

test "a harmless change to that journey isn't blamed" {
  changes = [
    notice("van", times("19T14:30", "19T15:30")),
    notice("home", times("19T15:00", "19T18:00")),
  ]
  expect severities(assessed(changes, example_with_loose_van())) == [:access_lost, :minor]
}

test "it's kept if it just touches the journey, overlapped it as booked, or that's withdrawn" {
  onto_home = notice("van", times("19T14:30", "19T15:30"))
  changes: List<Change> = each(
    [notice("van", times("19T13:00", "19T14:00"))],
    [notice("van", times("19T17:00", "19T18:00"))],
    [onto_home, notice("home", :withdrawal)],
  )
  var dossier = example_with_loose_van()
  expect statuses(assessed(changes, dossier))[5] is :usable

  dossier.booking.services[5].period = june("19T13:30", "19T14:30")
  expect statuses(assessed([onto_home], dossier))[5] is :usable
}

test "a room is lost if the flight lands at check-out, though check-in was before the landing" {
  var dossier = one_night()
  dossier.terms.days_to_answer = each(none, 1)
  changes = [
    notice("flight", times("13T07:00", "13T10:00")),
    notice("transfer", times("13T11:30", "13T12:30")),
  ]
  late = assessed(changes, dossier)
  expect statuses(late)[2] == :disconnected("flight")
  expect severities(late) == [:access_lost, :minor]
  expect late.changes[0].loses == ["transfer", "hotel"]
  expect travel_cost(late) == 600 and is_free_for_good(late)
  expect offered(changes, dossier).verdict is :unsuitable
}

test "it's only reduced if she lands an hour before" {
  changes = [
    notice("flight", times("13T06:00", "13T09:00")),
    notice("transfer", times("13T10:30", "13T11:30")),
  ]
  late = assessed(changes, one_night())
  expect severities(late) == [:minor, :minor] and late.services[2].price_reduction == 632.50
  expect late.options.cancel.settlement.cost == 608.75
}

test "a room that's moved to after the flight home is lost, and a small delay isn't blamed" {
  changes = [
    notice("hotel", times("20T14:00", "27T10:00")),
    notice("home", times("19T15:00", "19T18:00")),
  ]
  gone = assessed(changes, example_with_flight_home())
  expect statuses(gone)[2] == :disconnected("home")
  expect severities(gone) == [:access_lost, :minor]
  expect gone.changes[0].loses == ["transfer", "hotel", "boat"]
  expect travel_cost(gone) == 1000 and is_free_for_good(gone)
}

test "a room is lost if the flight home leaves before check-in, and was to leave before check-out" {
  var dossier = example_with_flight_home()
  dossier.booking.services[4].period = june("20T07:00", "20T10:00")
  dossier.booking.services.push(Service {
    id: "inn",
    kind: :stay,
    price: 200,
    places: ["Faro"],
    period: june("19T20:00", "20T10:00"),
    needs: dossier.booking.services[1].needs,
  })

  early = assessed([notice("home", times("19T19:00", "19T22:00"))], dossier)
  expect severities(early) == [:access_lost] and early.changes[0].loses == ["inn"]
  expect travel_cost(early) == 2400 and is_free_for_good(early)
}

// Returns the hotel's outcome if it has these times, and a ferry is booked at those.
fn hotel_at(period: Period, ferry: Period) -> Outcome {
  var dossier = with_ferry(example())
  dossier.booking.services[4].period = ferry
  assessed([notice("hotel", :new_times(period))], dossier).services[2]
}

test "a journey in mid-stay doesn't lose a stay that now ends before it" {
  hotel = hotel_at(june("12T14:00", "15T10:00"), ferry: june("15T12:00", "15T14:00"))
  expect hotel.status is :usable and hotel.price_reduction == 673.18
}

test "a journey is only in mid-stay if it's more than 24 hours from both ends" {
  (first_night, last_night) = (june("12T14:00", "13T10:00"), june("18T14:00", "19T10:00"))
  expect hotel_at(first_night, june("13T14:00", "13T16:00")).status == :disconnected("ferry")
  expect hotel_at(first_night, june("13T14:01", "13T16:00")).status is :usable
  expect hotel_at(last_night, june("18T08:00", "18T10:00")).status == :disconnected("ferry")
  expect hotel_at(last_night, june("18T08:00", "18T09:59")).status is :usable
}

// The hotel's booked middle is midnight on the 16th.
test "a journey with the same middle as a stay leads from it" {
  first_night = june("12T14:00", "13T10:00")
  expect hotel_at(first_night, june("13T00:00", "19T00:00")).status is :usable
  expect hotel_at(first_night, june("13T00:00", "18T23:59")).status == :disconnected("ferry")
}

test "a stay isn't lost to a journey that was booked to outlast it, or to start before it" {
  ferry = each(june("11T01:00", "19T10:00"), june("12T14:00", "21T00:00"))
  expect hotel_at(june("13T14:00", "18T10:00"), ferry).status is :usable
}
