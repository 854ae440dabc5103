import ./samples { change, hours, room, usual_booking }

fn arranged(id: Str, changes: [Change]) -> Arrangement {
  Arrangement(usual_booking().service(id) else panic("no such service"), changes)
}

fn worth(id: Str, changes: [Change]) -> Amount {
  arrangement = arranged(id, changes)
  arrangement.value(arrangement.period.length())
}

test "the notice with the latest date stands, wherever it's listed" {
  var changes: List<Change> = [
    change("hotel", :withdrawal, "2027-02-01"),
    change("hotel", room(900), "2027-02-02"),
  ]
  if each(false, true) { changes.reverse() }

  expect arranged("hotel", changes).supply is :substituted(_)
  expect arranged("boat", changes).supply is :as_booked
}

test "of two notices on one day, the one that's listed later stands" {
  expect arranged("hotel", [change("hotel", room(900)), change("hotel", :withdrawal)]).supply
    is :withdrawn
}

test "new times and a substitute don't replace each other, and increases add up" {
  hotel = arranged("hotel", [
    change("hotel", :new_times(hours(15, 115))),
    change("hotel", room(900, hotel: "Hotel Sol")),
    change("hotel", :price_increase(10)),
    change("hotel", :price_increase(2.50)),
    change("boat", :price_increase(99)),
  ])
  expect hotel.slot() == Slot { places: ["Hotel Sol"], period: hours(15, 115) }
  expect hotel.increase == 12.50
}

test "a cheaper substitute is worth less, and a dearer one is worth no more" {
  expect worth("hotel", [change("hotel", room(900, worth: 1000))]) == 1000
  expect worth("hotel", [change("hotel", room(900, worth: 5000))]) == 1100
}

test "a shorter stay loses value in proportion, but a shorter flight doesn't" {
  shorter = change("hotel", :new_times(hours(39, 114)))
  expect worth("hotel", [shorter]) == 825
  expect worth("hotel", [shorter, change("hotel", room(900, worth: 1000))]) == 750
  expect worth("hotel", [change("hotel", :new_times(hours(0, 200)))]) == 1100
  expect worth("flight", [change("flight", :new_times(hours(8, 9)))]) == 600
}

test "of a service's new times, the latest stand, and another service's don't count" {
  changes = [
    change("boat", :new_times(hours(60, 66)), "2027-01-01"),
    change("boat", :new_times(hours(59, 65)), "2026-12-31"),
    change("dinner", :new_times(hours(70, 72)), "2027-02-01"),
  ]
  expect arranged("boat", changes).period == hours(60, 66)
}
