import ./samples { change, hours }
import ./time_away { assess_with_ferry, moved }

test "an excursion is lost by any overlap, with what follows it, but not by just touching" {
  touching = each(moved("flight", 8, 58), moved("ferry", 67, 118))
  expect assess_with_ferry([touching]).changes[0].loses == []

  late = Period { ..hours(8, 58), ends: hours(8, 58).ends + 1us }
  overlapping = assess_with_ferry([change("flight", :new_times(late))])
  expect overlapping.services[3].status == :disconnected("flight")
  expect overlapping.services[4].status == :cut_off("boat")
}

test "a stay is only lost if the traveler is away for all of it" {
  expect assess_with_ferry([moved("flight", 8, 113)]).services[2].price_reduction == 1089
  expect assess_with_ferry([
    each(moved("flight", 8, 114), moved("ferry", 14, 118)),
  ]).changes[0].severity is :access_lost
}

test "a stay that two late ends use up is lost if the second journey leads to it" {
  changes = [moved("flight", 8, 32), moved("ferry", 30, 114)]
  expect assess_with_ferry(changes, ferry: hours(30, 32)).services[2].status
    == :disconnected("ferry")
}

test "an excursion's new times share the blame only if it would otherwise have been kept" {
  into_the_delay = assess_with_ferry([moved("flight", 8, 40), moved("boat", 30, 36)])
  expect into_the_delay.changes.map(ruling => ruling.loses.has("boat")) == [true, true]

  lost_anyway = assess_with_ferry([moved("flight", 8, 60), moved("boat", 30, 36)])
  expect lost_anyway.changes.map(ruling => ruling.loses.has("boat")) == [true, false]
}
