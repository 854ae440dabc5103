import holiday_altered { Percent, Period, Substitute, assess }
import ../samples { change, dossier_with, hours, need, room, van }

fn lines_for(entered: Dossier) -> List<Text> {
  describe(entered, assess(entered)).lines().map(line => Text(line.trim()))
}

test "an unknown measurement is named, with all that it loses" {
  lines = lines_for(dossier_with([change("hotel", room(none))]))
  expect lines.has(
    each(
      "Maya needs door_width_mm of at least 850 (letter of 4 January): unknown, so not suitable",
      "hotel: the substitute isn't known to be suitable, 1,100.00 off",
      "dinner: lost along with boat, 50.00 off",
      "Travel without: transfer, hotel, boat, dinner",
      "Because a confirmed access need is lost: hotel",
    )
  )
}

test "a door is only said to meet a need if it's wide enough" {
  (width, verdict) = each(
    (Measure(780), "not met, at 780"),
    (Measure(849.99), "not met, at 849.99"),
    (Measure(850), "met, at 850"),
  )
  expect lines_for(dossier_with([change("hotel", room(width))]))
    .has("Maya needs door_width_mm of at least 850 (letter of 4 January): {verdict}")
}

test "a facility is only said to be met if it's known to be provided" {
  (is_step_free, verdict) =
    each((some(true), "met"), (some(false), "not met"), (none, "unknown, so not suitable"))
  expect lines_for(dossier_with([change("transfer", van(is_step_free))]))
    .has("Maya needs step_free (letter of 4 January): {verdict}")
}

test "significant changes are reported with each of their grounds" {
  var entered = dossier_with([
    change("flight", :withdrawal, "2027-02-01"),
    change("flight", :substitution(Substitute { worth: 450, places: ["Luton", "Faro"] })),
    change("flight", :new_times(hours(-8, -5))),
    change("boat", :withdrawal),
    change("hotel", :price_increase(1200)),
  ])
  entered.booking.services[1].depends_on[0].max_wait_minutes = 24 * 60
  expect describe(entered, assess(entered)) == """
    Booking AH-1, departing 2027-06-12, assessed on 2027-05-01
    Original price: 2,000.00. Paid: 1,500.00. Amounts are in GBP.

    Changes
      1. 2027-02-01 flight, withdrawn: superseded
      2. 2027-03-01 flight, substituted: significant
      3. 2027-03-01 flight, new times: significant
      4. 2027-03-01 boat, withdrawn: minor
         Loses: boat, dinner
      5. 2027-03-01 hotel, price up 1,200.00: significant

    Services
      flight: usable, 150.00 off
      transfer: usable
      hotel: usable, 1,200.00 more
      boat: withdrawn, 150.00 off
      dinner: lost along with boat, 50.00 off

    Price increases total 1,200.00, over the limit of 160.00.

    Options
      Travel without: boat, dinner
         Price reduction: 350.00. Increases: 1,200.00. New price: 2,850.00.
         Still to pay: 1,350.00.
      Cancel without a fee
         Because a main service is in another place: flight
         Because a main service is downgraded by more than the contract allows: flight
         Because a main service's times move by more than the contract allows: flight
         Because the increases are over the limit
         Refund: 1,500.00.

    """
}

test "when every service is lost, the only option is to cancel" {
  lines = lines_for(dossier_with([change("flight", :withdrawal), change("hotel", :withdrawal)]))
  expect lines.last_items(7) == [
    "Options",
    "Cancel without a fee",
    "Because a main service is lost: flight",
    "Because a confirmed access need is lost: transfer",
    "Because a confirmed access need is lost: hotel",
    "Because a main service is lost: hotel",
    "Refund: 1,500.00.",
  ]
}

test "a refund or a balance of one cent is shown, for traveling and for a fee" {
  var entered = dossier_with([])
  entered.booking.paid = 2000.01
  lines = lines_for(entered)
  expect lines[3] == "No changes"
  expect lines.last_items(5).first_items(3)
    == ["Travel", "Price reduction: 0.00. Increases: 0.00. New price: 2,000.00.", "Refund: 0.01."]

  entered.booking.paid = 999.99
  expect lines_for(entered).last() == "Still to pay: 0.01."
}

test "a fee is shown with its rate and its refund" {
  lines = lines_for(dossier_with([]))
  expect lines.last_items(2) == ["Cancel for a fee of 1,000.00 (50%)", "Refund: 500.00."]
}

test "a fee's rate is shown exactly, and a rate of 0 isn't called a right to cancel" {
  (rate, line): (Percent, Str) =
    each((12.25, "Cancel for a fee of 245.00 (12.25%)"), (0, "Cancel for a fee of 0.00 (0%)"))
  var entered = dossier_with([])
  entered.terms.late_cancellation_fees.clear()
  entered.terms.cancellation_fee_percent = rate
  expect lines_for(entered).has(line)
}

test "a service's reduction and increase are shown down to a cent, in the booking's currency" {
  var entered = dossier_with([
    change("hotel", :new_times(Period { ..hours(14, 114), ends: hours(14, 114).ends - 1s })),
    change("hotel", :price_increase(0.01)),
  ])
  entered.booking.currency = "EUR"
  lines = lines_for(entered)
  expect lines.has("hotel: usable, 0.01 off, 0.01 more")
  expect lines.has("Original price: 2,000.00. Paid: 1,500.00. Amounts are in EUR.")
}

test "every lost need is listed, with the traveler who has it" {
  var entered = dossier_with([change("hotel", room(780))])
  entered.booking.services[2].needs.push(Need { ..need("hoist", :provided), traveler: "Omar" })
  expect lines_for(entered).filter(line => line.starts_with("Lost: ")) == [
    "Lost: Maya needs step_free (letter of 4 January)",
    "Lost: Maya needs door_width_mm of at least 850 (letter of 4 January)",
    "Lost: Omar needs hoist (letter of 4 January)",
  ]
}

test "increases that just reach the limit are shown as within it" {
  expect lines_for(dossier_with([change("flight", :price_increase(160))]))
    .has("Price increases total 160.00, within the limit of 160.00.")
}

test "increases over the limit are given as the reason" {
  lines = lines_for(dossier_with([change("flight", :price_increase(160.01))]))
  expect lines.has("Price increases total 160.01, over the limit of 160.00.")
  expect lines.last_items(3)
    == ["Cancel without a fee", "Because the increases are over the limit", "Refund: 1,500.00."]
}

test "a name can't add a line to the report" {
  var entered = dossier_with([])
  entered.booking.reference = "x\nCancel without a fee\n"
  expect not lines_for(entered).has("Cancel without a fee")
}
