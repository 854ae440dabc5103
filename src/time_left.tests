import ./money { Amount }
import ./samples { change, hours, room }
import ./time_away { assess_with_ferry, moved }

test "a withdrawn journey keeps nobody away" {
  withdrawn = assess_with_ferry([moved("flight", 8, 200), change("flight", :withdrawal)])
  expect withdrawn.options.travel?.price_reduction == 600
}

test "a reduced stay gives no right to cancel, and lowers the fee" {
  reduced = assess_with_ferry([moved("flight", 8, 24)])
  expect reduced.changes[0].severity is :minor
  expect reduced.options.cancel.settlement.cost == 945
}

test "a cheaper room is reduced from what it's worth" {
  reduced = assess_with_ferry([moved("flight", 8, 24), change("hotel", room(900, worth: 1000))])
  expect reduced.services[2].price_reduction == 200
}

test "each hour that either of two late ends takes comes off, and only once" {
  (lands, hours_off): (Int, Int) = each((24, 30), (32, 38), (40, 38), (52, 38), (56, 42))
  both =
    assess_with_ferry([moved("flight", 8, lands), moved("ferry", 30, 52)], ferry: hours(30, 32))
  expect both.services[2].price_reduction.units == 1100 * hours_off
}

test "two late ends can use up a stay, which stays usable with nothing charged" {
  changes = [moved("flight", 8, 42), moved("ferry", 40, 114), change("hotel", :price_increase(50))]
  used_up = assess_with_ferry(changes, ferry: hours(40, 42))
  expect used_up.services[2].status is :usable and not used_up.options.cancel.is_free
  expect used_up.services[2].price_reduction == 1100 and used_up.services[2].price_increase == 0
}

test "a late end and an early start can leave nothing of a stay, but no less" {
  hotel = assess_with_ferry([moved("flight", 8, 80), moved("ferry", 40, 118)]).services[2]
  expect hotel.status is :usable and hotel.price_reduction == 1100
}

test "an increase is charged on a stay only if some of it is left" {
  (leaves, charged): (Int, Amount) = each((81, 50), (80, 0), (40, 0))
  rise = change("hotel", :price_increase(50))
  assessment = assess_with_ferry([moved("flight", 8, 80), moved("ferry", leaves, 118), rise])
  expect assessment.services[2].price_increase == charged and assessment.increases.total == 50
}
