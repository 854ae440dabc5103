// What a substituted or shortened service costs.
import ./algarve { assessed, notice, room, severities, times, travel_cost }

test "an increase on a substitute is counted, but isn't charged" {
  upgraded = assessed([notice("hotel", room(worth: 1300)), notice("hotel", :price_increase(150))])
  expect upgraded.options.travel?.settlement.cost == 2000
  expect upgraded.increases.total == 150
  expect upgraded.options.cancel.settlement.cost == 1000
}

test "an increase before a substitute isn't charged, and can still make canceling free" {
  upgraded =
    assessed([notice("hotel", :price_increase(160.01)), notice("hotel", room(worth: 1300))])
  expect upgraded.options.travel?.settlement.cost == 2000
  expect severities(upgraded) == [:significant, :minor] and upgraded.options.cancel.is_free
}

test "a shortened excursion is reduced in proportion, and so is the fee" {
  shorter = assessed([notice("boat", times("14T10:00", "14T14:00"))])
  expect severities(shorter) == [:minor] and shorter.services[3].price_reduction == 50
  expect shorter.options.cancel.settlement.cost == 975
}

test "a substitute's worth is for the booked length, so a shorter stay reduces it again" {
  both =
    assessed([notice("hotel", room(worth: 500)), notice("hotel", times("12T14:00", "15T10:00"))])
  expect both.services[2].price_reduction == 942.69 and travel_cost(both) == 1057.31
}
