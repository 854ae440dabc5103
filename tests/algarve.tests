// Assesses examples/algarve.json with other changes. Dates are in June 2027, and times at +01:00.
import holiday_altered {
  Alteration, Amount, Assessment, Change, Dependency, Dossier, Measure, Name, Offer, Period, Places,
  Service, Severity, Status, Substitute, Survey, assess,
}
import json
import time
import ../src/samples { date }

const example_bytes: [u8] = embed "../examples/algarve.json"

pub fn example() -> Dossier {
  json.decode_strict<Dossier>(example_bytes) catch e { panic("the example can't be read: {e}") }
}

fn moment(day_and_time: Str) -> Moment {
  time.parse("2027-06-{day_and_time}:00+01:00") else panic("not a time in June")
}

// Each end is a day and a time, as in "12T13:00".
pub fn june(starts: Str, ends: Str) -> Period {
  Period { starts: moment(starts), ends: moment(ends) }
}

pub fn times(starts: Str, ends: Str) -> Alteration { :new_times(june(starts, ends)) }

pub fn substitute(worth: Amount, take places: Places, survey: Survey = Survey {}) -> Alteration {
  :substitution(Substitute { worth, places, survey })
}

// A substitute for the hotel, which by default is as good as the one that was booked.
pub fn room(
  door: Measure? = 900,
  worth: Amount = 1150,
  hotel: Name = "Hotel Mar",
  step: Measure? = 10,
) -> Alteration {
  measurements = Map<Text, Measure?>.of_pairs([("door_width_mm", door), ("shower_step_mm", step)])
  substitute(worth, [hotel], Survey { measurements })
}

pub fn notice(service: Str, take what: Alteration, notified: Str = "2027-04-28") -> Change {
  Change { service, notified: date(notified), what }
}

// Assesses the dossier with these notices and offers in place of its own.
pub fn assessed(
  take changes: List<Change>,
  dossier: Dossier = example(),
  take offers: List<Offer> = [],
) -> Assessment {
  assess(Dossier { ..dossier, changes, offers })
}

pub fn severities(assessment: Assessment) -> List<Severity> {
  assessment.changes.map(ruling => ruling.severity)
}

// In order, these are the flight, the transfer, the hotel, the boat trip and any that's added.
pub fn statuses(assessment: Assessment) -> List<Status> {
  assessment.services.map(outcome => outcome.status)
}

test "a transfer that waits over three hours longer than booked is lost" {
  (starts, ends) = each(("25T13:00", "25T14:00"), ("12T16:01", "12T17:01"))
  late = assessed([notice("transfer", times(starts, ends))])
  expect severities(late) == [:access_lost]
  expect statuses(late) == [:usable, :disconnected("flight"), :usable, :usable]
  expect late.options.travel?.settlement.cost == 1900
  expect late.options.cancel.settlement.refund == 1500
}

test "a transfer that waits just three hours longer still connects" {
  later = assessed([notice("transfer", times("12T16:00", "12T17:00"))])
  expect severities(later) == [:minor]
  expect later.options.cancel.settlement.cost == 1000
}

// Gives a longest wait to the dependency whose JSON has `field` in it.
fn example_waiting(minutes: Int, field: Str = `"gap_minutes": 90`) -> Dossier {
  text = example_bytes.replace(field, "{field}, \"max_wait_minutes\": {minutes}")
  json.decode_strict<Dossier>(text) catch e { panic("the example can't be read: {e}") }
}

test "a dependency's own longest wait is allowed, and no more" {
  exact = assessed([notice("flight", times("12T07:30", "12T10:30"))], example_waiting(150))
  expect severities(exact) == [:minor]

  over = assessed([notice("flight", times("12T07:30", "12T10:29"))], example_waiting(150))
  expect severities(over) == [:access_lost] and over.changes[0].loses == ["transfer"]
}

test "a dependency's own longest wait replaces the three hours, however long it is" {
  patient = example_waiting(each(13 * 24 * 60 + 120, Int.max_value()))
  expect severities(assessed([notice("transfer", times("25T13:00", "25T14:00"))], patient))
    == [:minor]
}

test "a longest wait is refused if the booked one is longer, or there's no wait" {
  expect assessed([], example_waiting(119)) fails :booked_wait_too_long("transfer", "flight")
  expect assessed([], example_waiting(150, `"timing": "any_time"`)) fails :no_wait_to_limit(
    "transfer",
    "hotel",
  )
}

// Adds a step-free van from the marina, after the boat trip.
fn example_with_marina_van() -> Dossier {
  var dossier = example()
  van = Service {
    id: "van",
    kind: :transfer,
    price: 50,
    places: ["Marina", "Hotel Mar"],
    period: june("14T16:00", "14T17:00"),
    needs: dossier.booking.services[1].needs,
    depends_on: [Dependency { service: "boat", timing: :after, same_place: true }],
  }

  dossier.booking.services.push(van)
  dossier
}

test "a van that's left at the wrong port is lost, though both still list the hotel" {
  places: Places = each(["Hotel Mar", "Old Port"], ["Hotel Mar", "Old Port", "Hotel Mar"])
  stranded = assessed([notice("boat", substitute(150, places))], example_with_marina_van())
  expect severities(stranded) == [:access_lost]
  expect statuses(stranded)[4] == :disconnected("boat")
  expect stranded.options.cancel.settlement.refund == 1500
}

test "a van that moves to the new port too still connects" {
  step_free = Survey { facilities: Map.of_pairs([("step_free", some(true))]) }
  changes: List<Change> = [
    notice("boat", substitute(150, ["Hotel Mar", "Old Port"])),
    notice("van", substitute(50, ["Old Port", "Hotel Mar"], step_free)),
  ]
  met = assessed(changes, example_with_marina_van())
  expect severities(met) == [:minor, :minor]
  expect met.options.cancel.settlement.cost == 1025
}

fn three_days_late() -> List<Change> {
  [
    notice("flight", times("15T08:00", "15T11:00")),
    notice("transfer", times("15T13:00", "15T14:00")),
  ]
}

test "a late arrival reduces the stay, and loses the excursion that it misses" {
  late = assessed(three_days_late())
  expect severities(late) == [:significant, :minor] and late.changes[0].loses == ["boat"]
  expect statuses(late) == [:usable, :usable, :usable, :disconnected("flight")]
  expect late.services[2].price_reduction == 483.85 and late.services[2].grounds == []
  expect late.options.travel?.settlement.cost == 1366.15
  expect late.options.travel?.settlement.refund == 133.85
}

test "hours that a stay's new times leave out aren't taken off twice" {
  late = assessed(three_days_late() + [notice("hotel", times("15T14:00", "19T10:00"))])
  expect late.services[2].price_reduction == 504.88
}

test "a stay that's over before the traveler arrives is lost" {
  late = assessed([notice("flight", times("19T08:00", "19T11:00"))])
  expect severities(late) == [:access_lost]
  expect late.changes[0].loses == ["transfer", "hotel", "boat"]
  expect statuses(late)[2] == :disconnected("flight")
}

pub fn example_with_flight_home() -> Dossier {
  var dossier = example()
  dossier.booking.services.push(Service {
    id: "home",
    kind: :travel,
    price: 400,
    places: ["Faro", "Gatwick"],
    period: june("19T14:00", "19T17:00"),
  })

  dossier
}

test "an early flight home reduces the stay, on top of a late arrival" {
  sooner = notice("home", times("18T14:00", "18T17:00"))
  early = assessed([sooner], example_with_flight_home())
  expect early.services[2].price_reduction == 140.25
  expect early.options.travel?.settlement.cost == 2259.75

  both = assessed(three_days_late() + [sooner], example_with_flight_home())
  expect both.services[2].price_reduction == 624.09
  expect both.options.travel?.settlement.cost == 1625.91
}

pub fn with_ferry(take dossier: Dossier) -> Dossier {
  dossier.booking.services.push(Service {
    id: "ferry",
    kind: :travel,
    price: 50,
    places: ["Island", "Faro"],
    period: june("16T08:00", "16T10:00"),
  })

  dossier
}

fn late_ferry() -> Change { notice("ferry", times("17T04:00", "17T06:00")) }

test "two late ends that take different hours from a stay both count" {
  late_flight = [
    notice("flight", times("12T21:00", "13T00:00")),
    notice("transfer", times("13T02:00", "13T03:00")),
  ]
  both = assessed([late_ferry()] + late_flight, with_ferry(example()))
  expect both.services[2].price_reduction == 210.37
}

test "hours that a late end and an early start both take count once" {
  changes = [late_ferry(), notice("home", times("17T00:00", "17T03:00"))]
  both = assessed(changes, with_ferry(example_with_flight_home()))
  expect both.services[2].price_reduction == 504.88
}

test "an increase on a substitute is counted, but isn't charged" {
  upgraded = assessed([notice("hotel", room(worth: 1300)), notice("hotel", :price_increase(150))])
  expect upgraded.options.travel?.settlement.cost == 2000
  expect upgraded.increases.total == 150
  expect upgraded.options.cancel.settlement.cost == 1000
}

test "an increase before a substitute isn't charged either, and can still make canceling free" {
  upgraded =
    assessed([notice("hotel", :price_increase(160.01)), notice("hotel", room(worth: 1300))])
  expect upgraded.options.travel?.settlement.cost == 2000
  expect severities(upgraded) == [:significant, :minor] and upgraded.options.cancel.is_free
}

fn june_date(day: Int) -> time.Date { time.Date.of(2027, 6, day) else panic("not a day in June") }

fn example_departing(departure: time.Date) -> Dossier {
  var dossier = example()
  dossier.booking.departure = departure
  dossier
}

test "a departure that's a day from the first service is accepted" {
  expect assessed([], example_departing(june_date(each(11, 13)))).options.cancel.settlement.cost
    == 1000
}
