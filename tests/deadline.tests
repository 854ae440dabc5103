// The time to answer, and which rights to cancel lapse after it.
import holiday_altered { Amount, Cancellation, Change, DaysToAnswer, Dossier, Settlement, assess }
import ../src/samples { date, offer }
import ./algarve { example, example_with_flight_home, notice, room, times }

fn cheaper_room(notified: Str = "2027-04-10") -> Change {
  notice("hotel", room(worth: 900), notified)
}

fn surcharge(amount: Amount = 45, notified: Str = "2027-04-20") -> Change {
  notice("flight", :price_increase(amount), notified)
}

fn entered(
  day: Str,
  take changes: List<Change>,
  days: DaysToAnswer? = 14,
  base: Dossier = example(),
) -> Dossier {
  var dossier = Dossier { ..base, assessed_on: date(day), changes }
  dossier.terms.days_to_answer = days
  dossier
}

fn cancellation(day: Str, take changes: List<Change>, days: DaysToAnswer? = 14) -> Cancellation {
  assess(entered(day, changes, days)).options.cancel
}

fn free_until(last_day: Str?) -> Cancellation {
  Cancellation {
    is_free: true,
    fee_percent: 0,
    settlement: Settlement { cost: 0, refund: 1500, still_to_pay: 0 },
    answer_by: last_day.map(day => date(day)),
  }
}

test "canceling is free on the last day, and costs the usual fee on the next" {
  in_time = assess(entered("2027-04-24", [cheaper_room()]))
  expect in_time.options.cancel == free_until("2027-04-24")

  late = assess(entered("2027-04-25", [cheaper_room()]))
  expect late.options.cancel == Cancellation {
    is_free: false,
    fee_percent: 50,
    settlement: Settlement { cost: 875, refund: 625, still_to_pay: 0 },
    answer_by: date("2027-04-24"),
  }

  for assessment in [in_time, late] {
    expect assessment.changes[0].severity is :significant
    expect assessment.services[2].grounds == [:downgraded]
    expect assessment.options.travel?.settlement.cost == 1750
  }
}

test "the latest notice starts the time again, however small it is and wherever it's listed" {
  changes: List<Change> = each([surcharge(), cheaper_room()], [cheaper_room(), surcharge()])
  expect cancellation("2027-05-04", changes) == free_until("2027-05-04")

  late = assess(entered("2027-05-05", changes)).options
  expect late.cancel.settlement.cost == 875 and late.cancel.answer_by == date("2027-05-04")
  expect late.travel?.settlement.cost == 1795
}

test "a notice brings back a right that had lapsed" {
  expect cancellation("2027-06-01", [cheaper_room(), surcharge(0, "2027-06-01")])
    == free_until("2027-06-15")
}

test "a superseded notice starts the time again too" {
  withdrawn = notice("boat", :withdrawal, "2027-04-10")
  moot = notice("boat", times("15T10:00", "15T16:00"), "2027-04-20")
  assessment = assess(entered("2027-05-04", [cheaper_room(), withdrawn, moot]))
  expect assessment.changes.map(ruling => ruling.severity) == [:significant, :minor, :superseded]
  expect assessment.options.cancel == free_until("2027-05-04")
}

test "a flight that's moved in February can't be canceled for nothing a week later" {
  moved = notice("home", times("20T14:00", "20T17:00"), "2027-02-25")
  base = example_with_flight_home()
  expect assess(entered("2027-03-04", [moved], 7, base)).options.cancel == free_until("2027-03-04")
  expect assess(entered("2027-03-05", [moved], 7, base)).options.cancel == Cancellation {
    is_free: false,
    fee_percent: 10,
    settlement: Settlement { cost: 240, refund: 1260, still_to_pay: 0 },
    answer_by: date("2027-03-04"),
  }
}

test "an offer doesn't move the last day, but lowers the fee after it" {
  var dossier = entered("2027-06-01", [cheaper_room()])
  dossier.offers = [offer("annex", [("hotel", room(worth: 1000))], goodwill: 150)]
  assessment = assess(dossier)
  expect assessment.offers[0].verdict is :open
  expect assessment.offers[0].travel?.settlement.cost == 1700
  expect assessment.offer_lowering_fee() == "annex"
  expect assessment.options.cancel == Cancellation {
    is_free: false,
    fee_percent: 100,
    settlement: Settlement { cost: 1700, refund: 0, still_to_pay: 200 },
    answer_by: date("2027-04-24"),
  }
}

test "with no right to cancel, there's no last day" {
  changes: List<Change> = each([surcharge()], [])
  cancel = cancellation("2027-05-01", changes)
  expect cancel.answer_by is none and not cancel.is_free and cancel.settlement.cost == 1000
}

test "a right lasts for good with no time to answer, and for a year with the longest" {
  expect cancellation("2027-06-01", [cheaper_room()], none) == free_until(none)
  expect cancellation("2027-06-01", [cheaper_room()], 365) == free_until("2028-04-09")
}

test "the right after a lost access need never lapses, even beside one that would" {
  (service, what) = each(
    ("hotel", room(door: 840)),
    ("hotel", room(step: none)),
    ("transfer", :withdrawal),
    ("flight", times("12T09:00", "12T12:00")),
  )
  loss = notice(service, what, "2027-04-11")
  changes: List<Change> = each([loss], [cheaper_room(), loss])
  expect cancellation(each("2027-04-11", "2027-06-01", "9999-12-31"), changes) == free_until(none)
}

// Without Maya's need on the transfer, losing the flight loses no need.
fn example_with_plain_transfer() -> Dossier {
  var dossier = example()
  dossier.booking.services[1].needs.clear()
  dossier
}

test "the right after a lost main service never lapses, even beside one that would" {
  withdrawn = notice("flight", :withdrawal, "2027-04-10")
  changes: List<Change> = each([withdrawn], [withdrawn, cheaper_room()])
  day = each("2027-04-10", "2027-06-01", "9999-12-31")
  assessment = assess(entered(day, changes, base: example_with_plain_transfer()))
  expect assessment.changes[0].severity is :significant
  expect assessment.options.cancel == free_until(none)
}

test "the right after increases that pass the limit never lapses" {
  over: List<Change> = [surcharge(80), surcharge(80.01)]
  expect cancellation("2027-06-01", each(over, over + [cheaper_room()])) == free_until(none)
  expect not cancellation("2027-06-01", [surcharge(160), cheaper_room()]).is_free
}

test "the right after a downgrade alone lapses" {
  late = assess(entered("2027-06-01", [cheaper_room()], base: example_with_plain_transfer()))
  expect late.options.cancel.answer_by == date("2027-04-24")
  expect late.options.cancel.settlement.cost == 1750
}

test "a last day that's past the end of the calendar is left out, and the right stands" {
  expect cancellation("9999-12-31", [cheaper_room("9999-12-17")]) == free_until("9999-12-31")
  expect cancellation("9999-12-31", [cheaper_room("9999-12-18")]) == free_until(none)
}
