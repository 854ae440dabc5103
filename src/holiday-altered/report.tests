import holiday_altered { Alteration, Percent, Period, Substitute, assess }
import ../samples { change, date, dossier_with, hours, need, offer, room, van }

fn lines_for(entered: Dossier) -> List<Text> {
  describe(entered, assess(entered)).lines().map(line => Text(line.trim()))
}

test "an unknown measurement is named, with all that it loses" {
  lines = lines_for(dossier_with([change("hotel", room(none))]))
  expect lines.has(
    each(
      "Maya needs door_width_mm of at least 850 (letter of 4 January): unknown, so not suitable",
      "hotel: the substitute isn't known to be suitable, 1,100.00 off",
      "dinner: lost along with boat, 50.00 off",
      "Travel without: transfer, hotel, boat, dinner",
      "Because a confirmed access need is lost: hotel",
    )
  )
}

test "a door is only said to meet a need if it's wide enough" {
  (width, verdict) = each(
    (Measure(780), "not met, at 780"),
    (Measure(849.99), "not met, at 849.99"),
    (Measure(850), "met, at 850"),
  )
  expect lines_for(dossier_with([change("hotel", room(width))]))
    .has("Maya needs door_width_mm of at least 850 (letter of 4 January): {verdict}")
}

test "a facility is only said to be met if it's known to be provided" {
  (is_step_free, verdict) =
    each((some(true), "met"), (some(false), "not met"), (none, "unknown, so not suitable"))
  expect lines_for(dossier_with([change("transfer", van(is_step_free))]))
    .has("Maya needs step_free (letter of 4 January): {verdict}")
}

test "significant changes are reported with each of their grounds" {
  var entered = dossier_with([
    change("flight", :withdrawal, "2027-02-01"),
    change("flight", :substitution(Substitute { worth: 450, places: ["Luton", "Faro"] })),
    change("flight", :new_times(hours(-8, -5))),
    change("boat", :withdrawal),
    change("hotel", :price_increase(1200)),
  ])
  entered.booking.services[1].depends_on[0].max_wait_minutes = 24 * 60
  expect describe(entered, assess(entered)) == """
    Booking AH-1, departing 2027-06-12, assessed on 2027-05-01
    Original price: 2,000.00. Paid: 1,500.00. Amounts are in GBP.

    Changes
      1. 2027-02-01 flight, withdrawn: superseded
      2. 2027-03-01 flight, substituted: significant
      3. 2027-03-01 flight, new times: significant
      4. 2027-03-01 boat, withdrawn: minor
         Loses: boat, dinner
      5. 2027-03-01 hotel, price up 1,200.00: significant

    Services
      flight: usable, 150.00 off
      transfer: usable
      hotel: usable, 1,200.00 more
      boat: withdrawn, 150.00 off
      dinner: lost along with boat, 50.00 off

    Price increases total 1,200.00, over the limit of 160.00.

    Options
      Travel without: boat, dinner
         Price reduction: 350.00. Increases: 1,200.00. New price: 2,850.00.
         Still to pay: 1,350.00.
      Cancel without a fee
         Because a main service is in another place: flight
         Because a main service is downgraded by more than the contract allows: flight
         Because a main service's times move by more than the contract allows: flight
         Because the increases are over the limit
         Refund: 1,500.00.

    """
}

test "when every service is lost, the only option is to cancel" {
  lines = lines_for(dossier_with([change("flight", :withdrawal), change("hotel", :withdrawal)]))
  expect lines.last_items(7) == [
    "Options",
    "Cancel without a fee",
    "Because a main service is lost: flight",
    "Because a confirmed access need is lost: transfer",
    "Because a confirmed access need is lost: hotel",
    "Because a main service is lost: hotel",
    "Refund: 1,500.00.",
  ]
}

test "a refund or a balance of one cent is shown, for traveling and for a fee" {
  var entered = dossier_with([])
  entered.booking.paid = 2000.01
  lines = lines_for(entered)
  expect lines[3] == "No changes"
  expect lines.last_items(5).first_items(3)
    == ["Travel", "Price reduction: 0.00. Increases: 0.00. New price: 2,000.00.", "Refund: 0.01."]

  entered.booking.paid = 999.99
  expect lines_for(entered).last() == "Still to pay: 0.01."
}

test "a fee is shown with its rate and its refund" {
  lines = lines_for(dossier_with([]))
  expect lines.last_items(2) == ["Cancel for a fee of 1,000.00 (50%)", "Refund: 500.00."]
}

test "a fee's rate is shown exactly, and a rate of 0 isn't called a right to cancel" {
  (rate, line): (Percent, Str) =
    each((12.25, "Cancel for a fee of 245.00 (12.25%)"), (0, "Cancel for a fee of 0.00 (0%)"))
  var entered = dossier_with([])
  entered.terms.late_cancellation_fees.clear()
  entered.terms.cancellation_fee_percent = rate
  expect lines_for(entered).has(line)
}

test "a service's reduction and increase are shown down to a cent, in the booking's currency" {
  var entered = dossier_with([
    change("hotel", :new_times(Period { ..hours(14, 114), ends: hours(14, 114).ends - 1s })),
    change("hotel", :price_increase(0.01)),
  ])
  entered.booking.currency = "EUR"
  lines = lines_for(entered)
  expect lines.has("hotel: usable, 0.01 off, 0.01 more")
  expect lines.has("Original price: 2,000.00. Paid: 1,500.00. Amounts are in EUR.")
}

test "every lost need is listed, with the traveler who has it" {
  var entered = dossier_with([change("hotel", room(780))])
  entered.booking.services[2].needs.push(Need { ..need("hoist", :provided), traveler: "Omar" })
  expect lines_for(entered).filter(line => line.starts_with("Lost: ")) == [
    "Lost: Maya needs step_free (letter of 4 January)",
    "Lost: Maya needs door_width_mm of at least 850 (letter of 4 January)",
    "Lost: Omar needs hoist (letter of 4 January)",
  ]
}

test "increases that just reach the limit are shown as within it" {
  expect lines_for(dossier_with([change("flight", :price_increase(160))]))
    .has("Price increases total 160.00, within the limit of 160.00.")
}

test "increases over the limit are given as the reason that canceling is free" {
  lines = lines_for(dossier_with([change("flight", :price_increase(160.01))]))
  expect lines.has("Price increases total 160.01, over the limit of 160.00.")
  expect lines.last_items(3)
    == ["Cancel without a fee", "Because the increases are over the limit", "Refund: 1,500.00."]
}

test "a name can't add a line to the report" {
  var entered = dossier_with([])
  entered.booking.reference = "x\nCancel without a fee\n"
  expect not lines_for(entered).has("Cancel without a fee")
}

// Returns the report from the line that starts with `first`.
fn lines_from(first: Str, entered: Dossier) -> List<Text> {
  lines = lines_for(entered)
  copy lines[(lines.find_where(line => line.starts_with(first)) else panic("no such line"))..]
}

test "an offer's new times, its last day and the goodwill that's used are shown" {
  var entered = dossier_with([change("flight", :new_times(hours(10, 13)))])
  later = offer("later-van", [("transfer", :new_times(hours(14, 15)))])
  entered.offers = [Offer { ..later, open_until: date("2027-05-01"), goodwill: 5000 }]
  expect lines_from("Take offer", entered) == [
    "Take offer later-van",
    "Moves transfer to 2027-06-12 14:00 UTC, until 2027-06-12 15:00 UTC",
    "Restores: transfer",
    "Open until 2027-05-01.",
    "Goodwill: 5,000.00, of which 2,000.00 is part of the price reduction.",
    "Price reduction: 2,000.00. Increases: 0.00. New price: 0.00.",
    "Refund: 1,500.00.",
    "Cancel without a fee",
    "Because a confirmed access need is lost: transfer",
    "Refund: 1,500.00.",
  ]
}

// Returns the line that follows "Replaces", for an offer of another room and these other changes.
fn line_after_room(changes: [Change], others: [(Str, Alteration)] = []) -> Text {
  var entered = dossier_with(changes)
  entered.offers = [offer("twin", [("hotel", room(each(900, 780)))] + others)]
  lines_from("Replaces hotel", entered)[1]
}

fn three_nights() -> Change { change("hotel", :new_times(hours(13, 81))) }

test "an offered substitute that takes its times from a notice shows them" {
  changes: List<Change> = each([three_nights()], [change("hotel", :withdrawal), three_nights()])
  expect line_after_room(changes) == "Runs from 2027-06-12 13:00 UTC, until 2027-06-15 09:00 UTC"
}

test "an offered substitute shows no notice's times if it has the booked ones, or the offer's own" {
  changes: List<Change> = each(
    [],
    [three_nights(), change("hotel", :withdrawal)],
    [change("boat", :new_times(hours(59, 65)))],
  )
  expect line_after_room(changes).starts_with("Maya needs")
  expect line_after_room([three_nights()], [("hotel", :new_times(hours(14, 100)))])
    .starts_with("Maya needs")
}

type Day = Int where 1 <= it <= 3
type CheckOut = Int where 110 <= it <= 114
type Word = withdrawn | replaced | ends(CheckOut)

fn Word.alteration(self) -> Alteration {
  match self {
    :withdrawn => :withdrawal
    :replaced => room(900)
    :ends(hour) => :new_times(hours(14, hour))
  }
}

// The hotel was booked until hour 114, at 11.00 an hour.
test "an offered room is priced for the booked times, or for those that the report shows" (
  notices: List<(Day, Word)>,
  offered_end: CheckOut?,
) {
  var entered =
    dossier_with(notices.map(((day, word)) => change("hotel", word.alteration(), "2027-03-0{day}")))
  var changes: List<(Str, Alteration)> = [("hotel", room(900))]
  if offered_end is some(hour) { changes.push(("hotel", :new_times(hours(14, hour)))) }
  entered.offers = [offer("twin", changes)]

  priced = hours(14, 114 - assess(entered).offers[0].services[2].price_reduction.units / 1100)
  shown =
    lines_from("Take offer", entered).filter_map(line => line.cut_text(", until ").1.map(Text))
  expect shown == [moment_text(priced.ends)] or (shown == [] and priced == hours(14, 114))
}

test "an offer is named under the fee only if it lowers it" {
  (goodwill, expected): (Amount, List<Text>) = each(
    (1000, ["Cancel for a fee of 1,000.00 (50%)", "Refund: 500.00."]),
    (
      1000.01,
      [
        "Cancel for a fee of 999.99 (50%)",
        "The fee is lowered to what offer twin would cost.",
        "Refund: 500.01.",
      ],
    ),
  )
  var entered = dossier_with([])
  entered.offers = [offer("twin", [("hotel", room(900))], goodwill)]
  expect lines_from("Cancel", entered) == expected
}

test "the report says that the time has ended, and then that an offer lowers the fee" {
  var entered = dossier_with([change("hotel", room(900, worth: 850), "2027-04-10")])
  entered.assessed_on = date("2027-06-01")
  entered.terms.days_to_answer = 14
  entered.offers = [offer("annex", [("hotel", room(900, worth: 950))], goodwill: 150)]
  expect lines_from("Cancel", entered) == [
    "Cancel for a fee of 1,700.00 (100%)",
    "The time to cancel without a fee ended on 2027-04-24.",
    "The fee is lowered to what offer annex would cost.",
    "Still to pay: 200.00.",
  ]
}

test "with no right to cancel, the report has no last day" {
  changes: List<Change> = each([change("flight", :price_increase(45), "2027-04-20")], [])
  var entered = dossier_with(changes)
  entered.terms.days_to_answer = 14
  expect lines_from("Cancel", entered) == ["Cancel for a fee of 1,000.00 (50%)", "Refund: 500.00."]
}

test "an unverified offer asks once about each feature of each of its own substitutes" {
  var entered =
    dossier_with([change("dinner", :substitution(Substitute { worth: 50, places: ["Marina"] }))])
  entered.booking.services[4].needs.push(need("ramp", :provided))
  entered.booking.services[2].needs.push(Need {
    ..need("door_width_mm", :at_least(900)),
    traveler: "Omar",
  })

  entered.offers = [offer("both", [("hotel", room(none)), ("transfer", van(none))])]
  expect lines_from("both: unverified", entered).filter(line => line.starts_with("Ask")) == [
    "Ask about step_free for transfer, which is unknown.",
    "Ask about door_width_mm for hotel, which is unknown.",
  ]
}

test "an unsuitable offer is explained by the need that it would lose, and not by other losses" {
  var entered = dossier_with([])
  entered.offers = [offer("sol", [("hotel", room(900, hotel: "Hotel Sol"))])]
  expect not lines_for(entered).has("Take offer sol")
  expect lines_from("Offers that can't be taken", entered)[1..] == [
    "sol: unsuitable",
    "Replaces hotel with one worth 1,100.00, at Hotel Sol",
    "Maya needs door_width_mm of at least 850 (letter of 4 January): met, at 900",
    "Without transfer: no longer connects with hotel",
    "Lost: Maya needs step_free (letter of 4 January)",
  ]
}

test "an offer that leaves its own service lost says why, though it has no need" {
  var entered = dossier_with([change("boat", :withdrawal)])
  entered.offers = [offer("supper", [("dinner", :new_times(hours(66, 68)))])]
  expect lines_for(entered).last() == "Without dinner: lost along with boat"
}

test "an offer's id can't add a line to the report" {
  var entered = dossier_with([])
  entered.offers = [offer("x\nTake offer y\n", [("hotel", room(780))])]
  expect not lines_for(entered).has("Take offer y")
}

expect moment_text(hours(14, 15).starts + 30s) == "2027-06-12 14:00:30.000 UTC"
expect moment_text(date("9999-12-31").start_of_day() + 25h) == "+010000-01-01 01:00 UTC"
