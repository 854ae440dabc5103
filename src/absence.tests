import ./assessment { Assessment, assess }
import ./booking { Period }
import ./money { Amount }
import ./samples { change, dossier_with, hours, room }

// The flight lands at hour 11, the hotel is from 14 to 114, and the boat trip from 58 to 64. The
// transfer is left out, and a second journey, "ferry", is added.
fn assess_with_ferry(changes: [Change], ferry: Period = hours(116, 118)) -> Assessment {
  var dossier = dossier_with(changes)
  dossier.terms.main_services.clear()
  dossier.booking.services[1] = Service {
    id: "ferry",
    kind: :travel,
    price: 100,
    places: ["Faro"],
    period: ferry,
  }

  assess(dossier)
}

fn moved(service: Str, from: Int, to: Int) -> Change {
  change(service, :new_times(hours(from, to)))
}

test "an excursion is lost by any overlap, with what follows it, but not by just touching" {
  touching = each(moved("flight", 8, 58), moved("ferry", 67, 118))
  expect assess_with_ferry([touching]).changes[0].loses == []

  late = Period { ..hours(8, 58), ends: hours(8, 58).ends + 1us }
  overlapping = assess_with_ferry([change("flight", :new_times(late))])
  expect overlapping.services[3].status == :disconnected("flight")
  expect overlapping.services[4].status == :cut_off("boat")
}

test "a stay is only lost if the traveler is away for all of it" {
  expect assess_with_ferry([moved("flight", 8, 113)]).services[2].price_reduction == 1089
  expect assess_with_ferry([
    each(moved("flight", 8, 114), moved("ferry", 14, 118)),
  ]).changes[0].severity is :access_lost
}

test "a withdrawn journey keeps nobody away" {
  withdrawn = assess_with_ferry([moved("flight", 8, 200), change("flight", :withdrawal)])
  expect withdrawn.options.travel?.price_reduction == 600
}

test "a reduced stay gives no right to cancel, and lowers the fee" {
  reduced = assess_with_ferry([moved("flight", 8, 24)])
  expect reduced.changes[0].severity is :minor
  expect reduced.options.cancel.settlement.cost == 945
}

test "a cheaper room is reduced from what it's worth" {
  reduced = assess_with_ferry([moved("flight", 8, 24), change("hotel", room(900, worth: 1000))])
  expect reduced.services[2].price_reduction == 200
}

test "each hour that either of two late ends takes comes off, and only once" {
  (lands, hours_off): (Int, Int) = each((24, 30), (32, 38), (40, 38), (52, 38), (56, 42))
  both =
    assess_with_ferry([moved("flight", 8, lands), moved("ferry", 30, 52)], ferry: hours(30, 32))
  expect both.services[2].price_reduction.units == 1100 * hours_off
}

test "two late ends can use up a stay, which stays usable with nothing charged" {
  changes = [moved("flight", 8, 42), moved("ferry", 40, 114), change("hotel", :price_increase(50))]
  used_up = assess_with_ferry(changes, ferry: hours(40, 42))
  expect used_up.services[2].status is :usable and not used_up.options.cancel.is_free
  expect used_up.services[2].price_reduction == 1100 and used_up.services[2].price_increase == 0
}

test "a stay that two late ends use up is lost if the second journey leads to it" {
  changes = [moved("flight", 8, 32), moved("ferry", 30, 114)]
  expect assess_with_ferry(changes, ferry: hours(30, 32)).services[2].status
    == :disconnected("ferry")
}

test "a late end and an early start can leave nothing of a stay, but no less" {
  hotel = assess_with_ferry([moved("flight", 8, 80), moved("ferry", 40, 118)]).services[2]
  expect hotel.status is :usable and hotel.price_reduction == 1100
}

test "an increase is charged on a stay only if some of it is left" {
  (leaves, charged): (Int, Amount) = each((81, 50), (80, 0), (40, 0))
  rise = change("hotel", :price_increase(50))
  assessment = assess_with_ferry([moved("flight", 8, 80), moved("ferry", leaves, 118), rise])
  expect assessment.services[2].price_increase == charged and assessment.increases.total == 50
}

test "an excursion's new times share the blame only if it would otherwise have been kept" {
  into_the_delay = assess_with_ferry([moved("flight", 8, 40), moved("boat", 30, 36)])
  expect into_the_delay.changes.map(ruling => ruling.loses.has("boat")) == [true, true]

  lost_anyway = assess_with_ferry([moved("flight", 8, 60), moved("boat", 30, 36)])
  expect lost_anyway.changes.map(ruling => ruling.loses.has("boat")) == [true, false]
}
