// What comes off a stay for time away, and what doesn't when the stay moves too.
import holiday_altered { Amount, Change, Dossier, Period }
import ./algarve {
  assessed, example, example_with_flight_home, example_with_one_night, notice, offered, severities,
  statuses, times, travel_cost, with_ferry,
}

fn three_days_late() -> List<Change> {
  [
    notice("flight", times("15T08:00", "15T11:00")),
    notice("transfer", times("15T13:00", "15T14:00")),
  ]
}

test "a late arrival reduces the stay, and loses the excursion that it misses" {
  late = assessed(three_days_late())
  expect severities(late) == [:significant, :minor] and late.changes[0].loses == ["boat"]
  expect statuses(late) == [:usable, :usable, :usable, :disconnected("flight")]
  expect late.services[2].price_reduction == 483.85 and late.services[2].grounds == []
  expect late.options.travel?.settlement.cost == 1366.15
  expect late.options.travel?.settlement.refund == 133.85
}

test "hours that a stay's new times leave out aren't taken off twice" {
  late = assessed(three_days_late() + [notice("hotel", times("15T14:00", "19T10:00"))])
  expect late.services[2].price_reduction == 504.88
}

test "an early flight home reduces the stay, on top of a late arrival" {
  sooner = notice("home", times("18T14:00", "18T17:00"))
  early = assessed([sooner], example_with_flight_home())
  expect early.services[2].price_reduction == 140.25
  expect early.options.travel?.settlement.cost == 2259.75

  both = assessed(three_days_late() + [sooner], example_with_flight_home())
  expect both.services[2].price_reduction == 624.09
  expect both.options.travel?.settlement.cost == 1625.91
}

fn late_ferry() -> Change { notice("ferry", times("17T04:00", "17T06:00")) }

test "two late ends that take different hours from a stay both count" {
  late_flight = [
    notice("flight", times("12T21:00", "13T00:00")),
    notice("transfer", times("13T02:00", "13T03:00")),
  ]
  both = assessed([late_ferry()] + late_flight, with_ferry(example()))
  expect both.services[2].price_reduction == 210.37
}

test "hours that a late end and an early start both take count once" {
  changes = [late_ferry(), notice("home", times("17T00:00", "17T03:00"))]
  both = assessed(changes, with_ferry(example_with_flight_home()))
  expect both.services[2].price_reduction == 504.88
}

fn all_moved(days: Int, dossier: Dossier) -> List<Change> {
  dossier.booking.services.map(service => notice(service.id, :new_times(Period {
    starts: service.period.starts + 24h * days,
    ends: service.period.ends + 24h * days,
  })))
}

test "moving a whole holiday loses nothing, and keeps its price" {
  dossier = example_with_flight_home()
  changes = all_moved(each(8, 7, 1, -1), dossier)
  whole = assessed(changes, dossier)
  expect whole.services.all(each => each.status is :usable and each.price_reduction == 0)
  expect travel_cost(whole) == 2400
  expect severities(whole) == [:significant, :minor, :significant, :minor, :significant]

  appraised = offered(changes, dossier)
  expect appraised.verdict is :open and appraised.travel?.settlement.cost == 2400
}

test "moving a whole holiday keeps its price, even if check-in is before the landing" {
  expect travel_cost(assessed(all_moved(1, example_with_one_night()), example_with_one_night()))
    == 1850
}

test "extra days before a later flight home aren't time away" {
  changes = [
    notice("home", times("21T14:00", "21T17:00")),
    notice("hotel", times("12T14:00", "21T10:00")),
    notice("boat", times("20T10:00", "20T16:00")),
  ]
  longer = assessed(changes, example_with_flight_home())
  expect statuses(longer).all(status => status is :usable) and travel_cost(longer) == 2400
}

test "extra days make up for a late arrival, but not for the boat trip that it misses" {
  changes = [
    notice("flight", times("15T08:00", "15T11:00")),
    notice("transfer", times("15T13:00", "15T14:00")),
    notice("home", times("22T14:00", "22T17:00")),
    notice("hotel", times("12T14:00", "22T10:00")),
  ]
  later = assessed(changes, example_with_flight_home())
  expect later.options.travel?.without == ["boat"] and later.services[2].price_reduction == 0
  expect travel_cost(later) == 2250
}

// The hotel was booked for 20 hours, at 57.50 each. The flight lands five hours late.
test "a stay that moves later loses just the hours by which the flight moves farther" {
  (starts, ends, off): (Str, Str, Amount) = each(
    ("12T16:00", "13T12:00", 172.50),
    ("12T16:00", "13T13:00", 115),
    ("12T17:00", "13T12:00", 230),
    ("12T14:00", "13T12:00", 172.50),
  )
  changes = [notice("flight", times("13T00:00", "13T03:00")), notice("hotel", times(starts, ends))]
  expect assessed(changes, example_with_one_night()).services[2].price_reduction == off
}

test "a journey in mid-stay is excused as far as the stay has moved" {
  a_day_later = notice("hotel", times("13T14:00", "20T10:00"))
  dossier = with_ferry(example())
  excused = assessed([a_day_later, notice("ferry", times("17T08:00", "17T10:00"))], dossier)
  expect excused.options.travel?.price_reduction == 0 and travel_cost(excused) == 2050

  an_hour_more = assessed([a_day_later, notice("ferry", times("17T09:00", "17T11:00"))], dossier)
  expect an_hour_more.services[2].price_reduction == 7.02
}
