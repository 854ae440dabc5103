// The example in examples/algarve.json, and the helpers that this folder's tests vary it with.
// Dates are in June 2027, and times at +01:00.
import holiday_altered {
  Alteration, Amount, Appraisal, Assessment, Change, Dossier, Measure, Name, Offer, Period, Places,
  Service, Severity, Status, Substitute, Survey, assess,
}
import json
import time
import ../src/samples { date, offer }

pub const example_bytes: [u8] = embed "../examples/algarve.json"

pub fn example() -> Dossier {
  json.decode_strict<Dossier>(example_bytes) catch e { panic("the example can't be read: {e}") }
}

// Adds `home`, which leaves four hours after check-out.
pub fn example_with_flight_home() -> Dossier {
  var dossier = example()
  dossier.booking.services.push(Service {
    id: "home",
    kind: :travel,
    price: 400,
    places: ["Faro", "Gatwick"],
    period: june("19T14:00", "19T17:00"),
  })

  dossier
}

// Adds `ferry`, a journey in the middle of the stay.
pub fn with_ferry(take dossier: Dossier) -> Dossier {
  dossier.booking.services.push(Service {
    id: "ferry",
    kind: :travel,
    price: 50,
    places: ["Island", "Faro"],
    period: june("16T08:00", "16T10:00"),
  })

  dossier
}

// An evening flight that lands after check-in, one night, and no boat trip.
pub fn example_with_one_night() -> Dossier {
  var dossier = example()
  dossier.booking.services.truncate(3)
  dossier.booking.services[0].period = june("12T19:00", "12T22:00")
  dossier.booking.services[1].period = june("12T23:30", "13T00:30")
  dossier.booking.services[2].period = june("12T14:00", "13T10:00")
  dossier
}

fn moment(day_and_time: Str) -> Moment {
  time.parse("2027-06-{day_and_time}:00+01:00") else panic("not a time in June")
}

// Each end is a day and a time, as in "12T13:00".
pub fn june(starts: Str, ends: Str) -> Period {
  Period { starts: moment(starts), ends: moment(ends) }
}

pub fn times(starts: Str, ends: Str) -> Alteration { :new_times(june(starts, ends)) }

pub fn substitute(worth: Amount, take places: Places, survey: Survey = Survey {}) -> Alteration {
  :substitution(Substitute { worth, places, survey })
}

// A substitute for the hotel, which by default is as good as the one that was booked.
pub fn room(
  door: Measure? = 900,
  worth: Amount = 1150,
  hotel: Name = "Hotel Mar",
  step: Measure? = 10,
) -> Alteration {
  measurements = Map<Text, Measure?>.of_pairs([("door_width_mm", door), ("shower_step_mm", step)])
  substitute(worth, [hotel], Survey { measurements })
}

pub fn notice(service: Str, take what: Alteration, notified: Str = "2027-04-28") -> Change {
  Change { service, notified: date(notified), what }
}

// Assesses the dossier with these notices and offers in place of its own.
pub fn assessed(
  take changes: List<Change>,
  dossier: Dossier = example(),
  take offers: List<Offer> = [],
) -> Assessment {
  assess(Dossier { ..dossier, changes, offers })
}

// Judges the changes as an offer, with no notices.
pub fn offered(changes: [Change], dossier: Dossier) -> Appraisal {
  move = offer("move", changes.map(change => (change.service[..], change.what)))
  assessed([], dossier, offers: [move]).offers[0]
}

pub fn severities(assessment: Assessment) -> List<Severity> {
  assessment.changes.map(ruling => ruling.severity)
}

// In order, these are the flight, the transfer, the hotel, the boat trip and any that's added.
pub fn statuses(assessment: Assessment) -> List<Status> {
  assessment.services.map(outcome => outcome.status)
}

pub fn travel_cost(assessment: Assessment) -> Amount? { assessment.options.travel?.settlement.cost }

pub fn offer_costs(assessment: Assessment) -> List<Amount?> {
  assessment.offers.map(each => each.travel?.settlement.cost)
}
