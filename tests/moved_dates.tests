// Assesses examples/algarve.json with its dates moved. Dates are in June 2027, and times at +01:00.
import holiday_altered {
  Amount, Appraisal, Assessment, Change, Dossier, Offer, OfferedChange, Period, assess,
}
import ./algarve {
  assessed, example, example_with_flight_home, june, moved, notice, severities, statuses,
}

fn travel_cost(assessment: Assessment) -> Amount? { assessment.options.travel?.settlement.cost }

// Judges the changes as an offer, with no notices.
fn offered(changes: [Change], dossier: Dossier) -> Appraisal {
  offer = Offer {
    id: "move",
    changes: changes.map(change => OfferedChange { service: change.service, what: change.what }),
  }

  assessed([], Dossier { ..dossier, offers: [offer] }).offers[0]
}

fn all_moved(days: Int, dossier: Dossier) -> List<Change> {
  dossier.booking.services.map(service => notice(service.id, :new_times(Period {
    starts: service.period.starts + 24h * days,
    ends: service.period.ends + 24h * days,
  })))
}

// An evening flight that lands after check-in, one night, and no boat trip.
fn one_night() -> Dossier {
  var dossier = example()
  dossier.booking.services.truncate(3)
  dossier.booking.services[0].period = june("12T19:00", "12T22:00")
  dossier.booking.services[1].period = june("12T23:30", "13T00:30")
  dossier.booking.services[2].period = june("12T14:00", "13T10:00")
  dossier
}

test "moving a whole holiday loses nothing, and keeps its price" {
  dossier = example_with_flight_home()
  changes = all_moved(each(8, 7, 1, -1), dossier)
  whole = assessed(changes, dossier)
  expect whole.services.all(each => each.status is :usable and each.price_reduction == 0)
  expect travel_cost(whole) == 2400
  expect severities(whole) == [:significant, :minor, :significant, :minor, :significant]

  appraised = offered(changes, dossier)
  expect appraised.verdict is :open and appraised.travel?.settlement.cost == 2400
}

test "so does moving one whose check-in is before the landing" {
  expect travel_cost(assessed(all_moved(1, one_night()), one_night())) == 1850
}

test "extra days before a later flight home aren't time away" {
  changes = [
    moved("home", "21T14:00", "21T17:00"),
    moved("hotel", "12T14:00", "21T10:00"),
    moved("boat", "20T10:00", "20T16:00"),
  ]
  longer = assessed(changes, example_with_flight_home())
  expect statuses(longer).all(status => status is :usable) and travel_cost(longer) == 2400
}

test "extra days make up for a late arrival, but not for the boat trip that it misses" {
  changes = [
    moved("flight", "15T08:00", "15T11:00"),
    moved("transfer", "15T13:00", "15T14:00"),
    moved("home", "22T14:00", "22T17:00"),
    moved("hotel", "12T14:00", "22T10:00"),
  ]
  later = assessed(changes, example_with_flight_home())
  expect later.options.travel?.without == ["boat"] and later.services[2].price_reduction == 0
  expect travel_cost(later) == 2250
}

// The hotel was booked for 20 hours, at 57.50 each. The flight lands five hours late.
test "a stay that moves later loses just the hours by which the flight moves farther" {
  (starts, ends, off): (Str, Str, Amount) = each(
    ("12T16:00", "13T12:00", 172.50),
    ("12T16:00", "13T13:00", 115),
    ("12T17:00", "13T12:00", 230),
    ("12T14:00", "13T12:00", 172.50),
  )
  changes = [moved("flight", "13T00:00", "13T03:00"), moved("hotel", starts, ends)]
  expect assessed(changes, one_night()).services[2].price_reduction == off
}
