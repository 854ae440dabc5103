// What a substituted or shortened service costs.
import ./algarve { assessed, notice, room, severities }

test "an increase on a substitute is counted, but isn't charged" {
  upgraded = assessed([notice("hotel", room(worth: 1300)), notice("hotel", :price_increase(150))])
  expect upgraded.options.travel?.settlement.cost == 2000
  expect upgraded.increases.total == 150
  expect upgraded.options.cancel.settlement.cost == 1000
}

test "an increase before a substitute isn't charged, and can still make canceling free" {
  upgraded =
    assessed([notice("hotel", :price_increase(160.01)), notice("hotel", room(worth: 1300))])
  expect upgraded.options.travel?.settlement.cost == 2000
  expect severities(upgraded) == [:significant, :minor] and upgraded.options.cancel.is_free
}
