import ./changes { Change }
import ./options { Settlement }
import ./samples { change, date, dossier_with, hours, room }

fn is_free(changes: [Change]) -> Bool { assess(dossier_with(changes)).options.cancel.is_free }

test "with no changes, the price stands and canceling costs the contract's fee" {
  choices = assess(dossier_with([])).options
  expect choices.travel?.settlement == Settlement { cost: 2000, refund: 0, still_to_pay: 500 }
  expect choices.cancel.settlement == Settlement { cost: 1000, refund: 500, still_to_pay: 0 }
}

test "the same room is a small change for one traveler and ends the trip for another" {
  var dossier =
    dossier_with([change("hotel", each(room(780, worth: 1050), room(none, worth: 1050)))])
  needing = assess(dossier).options
  expect needing.cancel.is_free and needing.cancel.settlement.refund == 1500
  expect needing.travel?.without == ["transfer", "hotel", "boat", "dinner"]

  dossier.booking.services[2].needs.clear()
  other = assess(dossier).options
  expect not other.cancel.is_free and other.travel?.price_reduction == 50
}

test "the harshest terms don't stop a free cancellation when a delay loses a step-free transfer" {
  var dossier = dossier_with([change("flight", :new_times(hours(10, 13)))])
  dossier.assessed_on = date(each("2027-06-12", "2027-06-13", "9999-12-31"))
  dossier.terms.main_services.clear()
  dossier.terms.cancellation_fee_percent = 100
  expect assess(dossier).options.cancel.settlement
    == Settlement { cost: 0, refund: 1500, still_to_pay: 0 }
}

test "small increases are added together against the original price" {
  rises = [change("flight", :price_increase(80)), change("hotel", :price_increase(80))]
  expect not is_free(rises)
  expect is_free(rises + [change("flight", :price_increase(0.01))])
}

test "a reduction neither offsets the increases nor lowers their limit" {
  cheaper = change("hotel", room(900, worth: 900))
  expect is_free([cheaper, change("flight", :price_increase(160.01))])
  expect not is_free([cheaper, change("flight", :price_increase(160))])
}

test "an increase on a lost service counts toward the limit, but isn't charged" {
  assessment =
    assess(dossier_with([change("boat", :price_increase(161)), change("boat", :withdrawal)]))
  expect assessment.options.cancel.is_free and assessment.options.travel?.price_increase == 0
}

test "the largest total that can be held is assessed" {
  assessment = assess(dossier_with([change("boat", :price_increase(92_233_720_368_545_758.07))]))
  expect assessment.options.travel?.settlement.cost == 92_233_720_368_547_758.07
}

test "a mistaken dossier isn't assessed" {
  expect assess(dossier_with([change("taxi", :withdrawal)])) fails :unknown_service(1, "taxi")
}
