import ./holiday { Status }

fn outcome(service: Name, status: Status, reduction: Amount, increase: Amount = 0) -> Outcome {
  Outcome {
    service,
    status,
    lost_needs: [],
    grounds: [],
    price_reduction: reduction,
    price_increase: increase,
  }
}

fn options(paid: Amount, fee_percent: Percent?) -> Options {
  outcomes = [outcome("hotel", :usable, 50, increase: 30), outcome("boat", :withdrawn, 150)]
  Options(outcomes, 1000, paid, fee_percent)
}

test "traveling costs the reduced price and the increases" {
  expect options(1000, 50).travel == Travel {
    without: ["boat"],
    price_reduction: 200,
    price_increase: 30,
    settlement: Settlement { cost: 830, refund: 170, still_to_pay: 0 },
  }

  expect options(100, 50).travel?.settlement
    == Settlement { cost: 830, refund: 0, still_to_pay: 730 }
}

test "the fee is a share of the reduced price, and may be more than was paid" {
  expect options(1000, 50).cancel.settlement
    == Settlement { cost: 400, refund: 600, still_to_pay: 0 }
  expect options(100, 50).cancel.settlement
    == Settlement { cost: 400, refund: 0, still_to_pay: 300 }
}

test "a free cancellation returns what was paid, and not the whole price" {
  expect options(100, none).cancel.settlement
    == Settlement { cost: 0, refund: 100, still_to_pay: 0 }
}

test "when nothing is left, there's no trip and no fee" {
  left = Options([outcome("boat", :withdrawn, 150)], 150, 150, 100)
  expect left.travel is none and left.cancel.settlement.refund == 150
}
