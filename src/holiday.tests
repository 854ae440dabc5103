import ./samples { change, hours, link, room, usual_booking, van }

// In order, these are the flight, the transfer, the hotel, the boat trip and the dinner.
fn statuses(changes: [Change]) -> List<Status> {
  Holiday(usual_booking().services, changes).statuses
}

test "a suitable room in the same hotel disturbs nothing" {
  expect statuses([change("hotel", room(850))]).all(status => status is :usable)
}

test "a narrow or unmeasured room is lost, with all that depends on it" {
  expect statuses([change("hotel", each(room(849), room(none)))])
    == [:usable, :cut_off("hotel"), :unsuitable, :cut_off("hotel"), :cut_off("boat")]
}

test "a withdrawn excursion takes the next one with it" {
  expect statuses([change("boat", :withdrawal)])
    == [:usable, :usable, :usable, :withdrawn, :cut_off("boat")]
}

test "a later flight misses its transfer, unless that moves too" {
  later = change("flight", :new_times(hours(10, 13)))
  expect statuses([change("flight", :new_times(hours(9, 12)))])[1] is :usable
  expect statuses([later])[1] == :disconnected("flight")
  expect statuses([later, change("transfer", :new_times(hours(14, 15)))])[1] is :usable
}

test "another hotel needs another transfer, which has to be step-free too" {
  moved = change("hotel", room(900, hotel: "Hotel Sol"))
  expect statuses([moved])
    == [:usable, :disconnected("hotel"), :usable, :disconnected("hotel"), :cut_off("boat")]
  expect statuses([moved, change("transfer", van(true, to: "Hotel Sol"))])[1] is :usable
  expect statuses([moved, change("transfer", van(none, to: "Hotel Sol"))])[1] is :unsuitable
}

test "a second substitute doesn't inherit the first one's measurements" {
  expect statuses([change("hotel", room(900)), change("hotel", room(none))])[2] is :unsuitable
}

test "services that depend on each other are traced to the loss that reached them" {
  var services = usual_booking().services
  services[2].depends_on.push(link("transfer", :any_time))
  if each(false, true) { services[1].depends_on.reverse() }

  expect Holiday(services, [change("flight", :withdrawal)]).statuses
    == [:withdrawn, :cut_off("flight"), :cut_off("transfer"), :cut_off("hotel"), :cut_off("boat")]
}
