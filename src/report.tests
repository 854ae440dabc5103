import ./assessment { assess }
import ./samples { change, dossier_with, room }

fn lines_for(entered: Dossier) -> List<Text> {
  describe(entered, assess(entered)).lines().map(line => Text(line.trim()))
}

test "an unknown measurement is named, with all that it loses" {
  lines = lines_for(dossier_with([change("hotel", room(none))]))
  expect lines.has(
    each(
      "Maya needs door_width_mm of at least 850 (letter of 4 January): unknown, so not suitable",
      "hotel: the substitute isn't known to be suitable, 1,100.00 off",
      "dinner: lost along with boat, 50.00 off",
      "Travel without: transfer, hotel, boat, dinner",
      "Because a confirmed access need is lost: hotel",
    )
  )
}

test "a fee is shown with its rate and its refund" {
  lines = lines_for(dossier_with([]))
  expect lines.last_items(2) == ["Cancel for a fee of 1,000.00 (50%)", "Refund: 500.00."]
}

test "increases over the limit are given as the reason" {
  lines = lines_for(dossier_with([change("flight", :price_increase(160.01))]))
  expect lines.has("Price increases total 160.01, over the limit of 160.00.")
  expect lines.last_items(3)
    == ["Cancel without a fee", "Because the increases are over the limit", "Refund: 1,500.00."]
}

test "a name can't add a line to the report" {
  var entered = dossier_with([])
  entered.booking.reference = "x\nCancel without a fee\n"
  expect not lines_for(entered).has("Cancel without a fee")
}
