import ./changes { Alteration, Substitute }
import ./samples { change, hours, need, room, usual_booking, usual_terms }

fn outcome(
  id: Name,
  take what: Alteration,
  status: Status = :usable,
  terms: Terms = usual_terms(),
) -> Outcome {
  var service = copy (usual_booking().service(id) else panic("no such service"))
  if id == "hotel" { service.needs.push(need("door_width_mm", :at_least(700))) }
  changes = [change(id, what), change(id, :price_increase(5))]
  arrangement = Arrangement(service, changes)
  Outcome(arrangement, status, arrangement.period.length(), terms)
}

test "a lost service is refunded in full, and its increase isn't charged" {
  expect outcome("boat", :withdrawal, :withdrawn) == Outcome {
    service: "boat",
    status: :withdrawn,
    lost_needs: [],
    grounds: [],
    price_reduction: 150,
    price_increase: 0,
  }
}

test "losing a service gives grounds if it had a confirmed need, or is a main one" {
  expect outcome("transfer", :withdrawal, :withdrawn).grounds == [:access_need_lost]
  expect outcome("flight", :withdrawal, :withdrawn).grounds == [:main_service_lost]
}

test "a substitute loses the needs that it fails, and a withdrawal loses them all" {
  expect outcome("hotel", room(780), :unsuitable).lost_needs
    == [need("door_width_mm", :at_least(850))]
  expect outcome("hotel", :withdrawal, :withdrawn).lost_needs.size == 2
  expect outcome("hotel", room(900), :cut_off("flight")).lost_needs.size == 2
}

test "a downgrade is refunded, and gives grounds once it's past the limit" {
  at_limit = outcome("hotel", room(900, worth: 880))
  expect at_limit.grounds == [] and at_limit.price_reduction == 220 and at_limit.price_increase == 0
  expect outcome("hotel", room(900, worth: 879.99)).grounds == [:downgraded]
}

test "an increase is charged on a service that only has new times" {
  expect outcome("hotel", :new_times(hours(15, 115))).price_increase == 5
}

test "a shift gives grounds once it's past the limit, earlier or later" {
  expect outcome("flight", :new_times(hours(20, 23))).grounds == []
  expect outcome("flight", :new_times(each(hours(21, 24), hours(-5, -2)))).grounds == [:shifted]
}

test "a move gives grounds for a main service, but nothing about an excursion does" {
  expect outcome("hotel", room(900, hotel: "Hotel Sol")).grounds == [:moved]
  expect outcome("boat", :substitution(Substitute { worth: 1, places: ["Lake"] })).grounds == []
  expect outcome("boat", :new_times(hours(82, 88))).grounds == []
}

fn flight_between(take places: booking.Places) -> Alteration {
  :substitution(Substitute { worth: 600, places })
}

test "a flight has moved if either end has, but not if it gains a stop" {
  moved = each(flight_between(["Gatwick", "Lisbon"]), flight_between(["Luton", "Faro"]))
  expect outcome("flight", moved).grounds == [:moved]
  expect outcome("flight", flight_between(["Gatwick", "Porto", "Faro"])).grounds == []
}

test "the limit on a downgrade is the contract's own" {
  terms = Terms { ..usual_terms(), max_downgrade_percent: 2.5 }
  expect outcome("hotel", room(900, worth: 1072.50), terms: terms).grounds == []
  expect outcome("hotel", room(900, worth: 1072.49), terms: terms).grounds == [:downgraded]
}

test "the limit on a shift is the contract's own, to the second" {
  terms = Terms { ..usual_terms(), max_shift_minutes: 45 }
  booked = hours(8, 11)
  (by, expected): (Duration, List<Ground>) = each((45m, []), (45m + 1s, [:shifted]))
  period = each(
    Period { ..booked, starts: booked.starts - by },
    Period { ..booked, starts: booked.starts + by },
    Period { ..booked, ends: booked.ends - by },
    Period { ..booked, ends: booked.ends + by },
  )
  expect outcome("flight", :new_times(period), terms: terms).grounds == expected
}

test "the main services are those that the contract lists" {
  terms = Terms { ..usual_terms(), main_services: [:excursion] }
  expect outcome("boat", :withdrawal, :withdrawn, terms).grounds == [:main_service_lost]
  expect outcome("flight", :withdrawal, :withdrawn, terms).grounds == []
}
