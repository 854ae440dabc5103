// How offers are judged, priced and ranked, and how they lower the fee.
import holiday_altered {
  Alteration, Assessment, Cancellation, Change, Dependency, Dossier, Measure, Minutes, Name, Offer,
  Service, Settlement, Travel, Verdict, assess,
}
import ../src/samples { date, offer, van }
import ./algarve {
  assessed, example, example_with_flight_home, notice, offer_costs, room, times, with_ferry,
}

fn later_van(open_until: Str = "2027-05-01") -> Offer {
  moved = offer("later-van", [("transfer", times("12T14:00", "12T15:00"))], goodwill: 25)
  Offer { ..moved, open_until: date(open_until) }
}

fn sol_van() -> Offer {
  offer("sol-van", [
    ("hotel", room(worth: 900, hotel: "Hotel Sol")),
    ("transfer", van(true, to: "Hotel Sol")),
  ])
}

fn verdicts(assessment: Assessment) -> List<(Name, Verdict)> {
  assessment.offers.map(each => (each.id, each.verdict))
}

test "a later van restores the transfer, up to its last day" {
  later = assessed(example().changes, offers: [later_van()]).offers[0]
  expect later.verdict is :open and later.restores == ["transfer"] and later.loses == []
  expect later.need_checks == [] and later.services.all(each => each.status is :usable)

  expired = assessed(example().changes, offers: [later_van("2027-04-30")]).offers[0]
  expect expired.verdict is :expired and expired.restores == ["transfer"]
}

test "a van that's a minute too soon is unsuitable, unless it has expired" {
  too_soon = offer("later-van", [("transfer", times("12T13:29", "12T15:00"))], goodwill: 25)
  expect assessed(example().changes, offers: [too_soon]).offers[0].verdict is :unsuitable

  expired = Offer { ..too_soon, open_until: date("2027-04-30") }
  expect assessed(example().changes, offers: [expired]).offers[0].verdict is :expired
}

fn seven_offers() -> List<Offer> {
  [
    offer("narrow", [("hotel", room(door: 840, step: none))]),
    offer("unmeasured", [("hotel", room(step: none))]),
    offer("sol", [("hotel", room(worth: 900, hotel: "Hotel Sol"))]),
    sol_van(),
    offer("suite", [("hotel", room(worth: 1300))]),
    offer("twin", [("hotel", room())]),
    offer("annex", [("hotel", room(worth: 1000))]),
  ]
}

fn hotel_withdrawn() -> List<Change> { [notice("hotel", :withdrawal)] }

test "each offer for a withdrawn hotel is judged alone" {
  (id, verdict, restores): (Str, Verdict, List<Name>) = each(
    ("narrow", :unsuitable, []),
    ("unmeasured", :unverified, []),
    ("sol", :open, ["hotel"]),
    ("sol-van", :open, ["transfer", "hotel"]),
    ("suite", :open, ["transfer", "hotel", "boat"]),
    ("twin", :open, ["transfer", "hotel", "boat"]),
    ("annex", :open, ["transfer", "hotel", "boat"]),
  )
  assessment = assessed(hotel_withdrawn(), offers: seven_offers())
  found = assessment.offers.first_where(each => each.id == id) else panic("it's missing")
  expect found.verdict == verdict and found.restores == restores and found.loses == []
  expect assessment.options.cancel.settlement.refund == 1500
}

test "need checks follow the offer's own order, and are only for its substitutes" {
  changes: List<(Str, Alteration)> = [
    ("hotel", room(worth: 900, hotel: "Hotel Sol", step: none)),
    ("hotel", times("12T15:00", "19T10:00")),
    ("transfer", van(true, to: "Hotel Sol")),
  ]
  checks = assessed(example().changes, offers: [offer("sol-van", changes)]).offers[0].need_checks
  expect checks.map(each => each.need.feature) == ["door_width_mm", "shower_step_mm", "step_free"]
  expect checks.map(each => each.fit) == [:met, :unknown, :met]
}

fn offers_for_an_intact_holiday() -> List<Offer> {
  later_flight = ("flight", times("12T09:00", "12T12:00"))
  [
    offer("later-both", [later_flight, ("transfer", times("12T14:00", "12T15:00"))]),
    sol_van(),
    offer("later-flight", [later_flight]),
    offer("sol", [("hotel", room(worth: 900, hotel: "Hotel Sol", step: none))]),
  ]
}

test "an offer may lose a service, but not one with a confirmed need" {
  assessment = assessed([], offers: offers_for_an_intact_holiday())
  expect verdicts(assessment) == [
    ("later-both", :open),
    ("sol-van", :open),
    ("later-flight", :unsuitable),
    ("sol", :unsuitable),
  ]
  expect assessment.offers.map(each => each.loses)
    == [[], ["boat"], ["transfer"], ["transfer", "hotel", "boat"]]
  expect assessment.options.cancel.settlement.cost == 1000
}

fn unmeasured_room_notified() -> List<Change> { [notice("hotel", room(step: none))] }

test "new times don't bring back what's withdrawn, or lost with an unknown that isn't the offer's" {
  changes = each([notice("transfer", :withdrawal)], unmeasured_room_notified())
  expect assessed(changes, offers: [later_van()]).offers[0].verdict is :unsuitable
}

test "an offer's unknown is only supposed to be met for its own substitute" {
  unknown_van = offer("van", [("transfer", van(none, to: "Hotel Sol"))])
  (step, verdict): (Measure?, Verdict) = each((10, :unverified), (none, :unsuitable))
  moved_to_sol: List<Change> = [notice("hotel", room(worth: 900, hotel: "Hotel Sol", step: step))]
  expect assessed(moved_to_sol, offers: [unknown_van]).offers[0].verdict == verdict
}

test "an offer replaces a notice, even one from the day of the assessment" {
  var changes = unmeasured_room_notified()
  changes[0].notified = date(each("2027-04-28", "2027-05-01"))
  expect assessed(changes, offers: [offer("twin", [("hotel", room())])]).offers[0].verdict is :open
}

test "an open offer is priced with its goodwill, and the other options stay as they are" {
  assessment = assessed(example().changes, offers: [later_van()])
  expect assessment.offers[0].travel == Travel {
    without: [],
    price_reduction: 75,
    price_increase: 45,
    settlement: Settlement { cost: 1970, refund: 0, still_to_pay: 470 },
  }

  expect assessment.options.travel?.settlement.cost == 1895
  expect assessment.options.cancel.settlement.refund == 1500
  expect offer_costs(assessed(example().changes, offers: [later_van("2027-04-30")])) == [none]
}

test "open offers are ranked by needs, services, cost and entry, and the others follow" {
  assessment = assessed(hotel_withdrawn(), offers: seven_offers())
  expect assessment.offers.map(each => each.id)
    == ["annex", "suite", "twin", "sol-van", "sol", "narrow", "unmeasured"]
  expect offer_costs(assessment) == [1850, 2000, 2000, 1600, 1500, none, none]
}

test "keeping a need comes before keeping more services" {
  no_van = offer("no-van", [("hotel", room(worth: 900))])
  no_boat = offer("no-boats", [
    ("hotel", times("12T14:00", "14T09:00")),
    ("transfer", times("12T14:00", "12T15:00")),
  ])
  var dossier = Dossier { ..example(), offers: [no_van, no_boat] }
  dossier.booking.services.push(Service { ..dossier.booking.services[3], id: "second-boat" })
  ranked = assess(dossier).offers
  expect ranked.map(each => each.travel?.without else []) == [["boat", "second-boat"], ["transfer"]]
}

test "an offer costs what traveling would with its changes" {
  expect offer_costs(assessed([], offers: offers_for_an_intact_holiday()))
    == [2000, 1600, none, none]
  expect offer_costs(assessed(unmeasured_room_notified(), offers: [
    offer("twin", [("hotel", room())]),
  ])) == [2000]
}

test "an offered substitute carries no increase, and the increase still makes canceling free" {
  assessment = assessed([notice("hotel", :price_increase(170))], offers: [
    offer("twin", [("hotel", room())], goodwill: 20),
  ])
  expect offer_costs(assessment) == [1980] and assessment.offers[0].travel?.price_increase == 0
  expect assessment.options.travel?.settlement.cost == 2170 and assessment.options.cancel.is_free
}

test "goodwill also covers increases, and the largest that can be held is no trouble" {
  lavish = Offer { ..later_van(), goodwill: each(1995, 1995.01, 92_233_720_368_547_758.07) }
  expect assessed(example().changes, offers: [lavish]).offers[0].travel == Travel {
    without: [],
    price_reduction: 2045,
    price_increase: 45,
    settlement: Settlement { cost: 0, refund: 1500, still_to_pay: 0 },
  }
}

// The contract's fee is then the whole price.
fn assessed_in_june(take offers: List<Offer>) -> Assessment {
  assess(Dossier { ..example(), assessed_on: date("2027-06-01"), changes: [], offers })
}

test "a fee is never more than an open offer costs" {
  assessment = assessed_in_june([offer("annex", [("hotel", room(worth: 1000))], goodwill: 50)])
  expect offer_costs(assessment) == [1800] and assessment.offer_lowering_fee() == "annex"
  expect assessment.options.cancel == Cancellation {
    is_free: false,
    fee_percent: 100,
    settlement: Settlement { cost: 1800, refund: 0, still_to_pay: 300 },
  }
}

test "an offer doesn't lower the fee if it can't be taken, or costs just as much" {
  assessment = assessed_in_june([
    each(
      Offer {
        ..offer("annex", [("hotel", room(worth: 1000))], goodwill: 50),
        open_until: date("2027-05-31"),
      },
      offer("unmeasured", [("hotel", room(worth: 1000, step: none))]),
      offer("narrow", [("hotel", room(door: 840, worth: 1000))]),
      offer("twin", [("hotel", room())]),
    ),
  ])
  expect assessment.options.cancel.settlement.cost == 2000
  expect assessment.offer_lowering_fee() is none
}

test "an offer that costs nothing leaves no fee, but gives no right to cancel" {
  assessment = assessed_in_june([offer("annex", [("hotel", room(worth: 1000))], goodwill: 5000)])
  nothing = Settlement { cost: 0, refund: 1500, still_to_pay: 0 }
  expect assessment.offers[0].travel?.price_reduction == 2000
  expect assessment.offers[0].travel?.settlement == nothing
  expect assessment.options.cancel
    == Cancellation { is_free: false, fee_percent: 100, settlement: nothing }
}

test "the cheapest open offer lowers the fee, even if it isn't the best" {
  same_again = Offer { ..sol_van(), id: "same-again" }
  assessment =
    assessed_in_june([sol_van(), same_again, offer("annex", [("hotel", room(worth: 1000))])])
  expect offer_costs(assessment) == [1850, 1600, 1600]
  expect assessment.options.cancel.settlement.cost == 1600
  expect assessment.offer_lowering_fee() == "sol-van"
}

fn after_flight(gap_minutes: Minutes) -> Dependency {
  Dependency { service: "flight", timing: :after, gap_minutes, same_place: true }
}

// The flight out lands on the 16th at 11:00, and the van meets it.
fn late_arrival_and(onward: (Str, Alteration)) -> Offer {
  offer("late", [
    ("flight", times("16T08:00", "16T11:00")),
    ("transfer", times("16T13:00", "16T14:00")),
    onward,
  ])
}

test "an offer that uses up a stay is open, unless the flight home has to leave after the flight out" {
  (depends_on, verdict): (List<Dependency>, Verdict) =
    each(([], :open), ([after_flight(0)], :open), ([after_flight(1)], :unsuitable))
  var dossier = Dossier { ..example_with_flight_home(), changes: [] }
  dossier.booking.services[4].depends_on = depends_on
  dossier.offers = [late_arrival_and(("home", times("16T11:00", "16T14:00")))]

  // The step-free van would run after Maya has left, so it's tried again with none booked.
  with_van = assess(dossier).offers[0]
  expect with_van.verdict is :unsuitable and with_van.services[1].status == :disconnected("home")

  _ = dossier.booking.services.remove(1)
  dossier.offers[0].changes.retain(change => change.service != "transfer")
  appraised = assess(dossier).offers[0]
  expect appraised.verdict == verdict
  expect appraised.services[1].status is :usable and appraised.services[1].price_reduction == 1150
}

test "a journey in the middle of a stay can help to use it up, and still be in order" {
  var dossier = Dossier { ..with_ferry(example()), changes: [] }
  dossier.booking.services[4].depends_on = [after_flight(1)]
  dossier.offers = [late_arrival_and(("ferry", times("19T08:00", "19T10:00")))]
  appraised = assess(dossier).offers[0]
  expect appraised.verdict is :open and appraised.services[2].price_reduction == 1150
}
