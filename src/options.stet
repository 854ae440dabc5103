// What the traveler may choose, and the money that each choice moves.
import time
import ./access { Name }
import ./money { Amount, Percent, excess, share }
import ./outcome { Outcome }

pub data Settlement { cost: Amount, refund: Amount, still_to_pay: Amount }

// Going ahead with the changes. Services that can't be used are left out, and aren't paid for.
pub data Travel {
  without: List<Name>,
  price_reduction: Amount,
  price_increase: Amount,
  settlement: Settlement,
}

// The settlement's cost is the fee. An open offer can bring it below the contract's `fee_percent`.
pub data Cancellation {
  is_free: Bool,
  fee_percent: Percent,
  settlement: Settlement,
  answer_by: time.Date? = none,  // The last day of a right to cancel that will lapse, or has.
}

// There's no way to travel if every service is lost.
pub data Options { travel: Travel?, cancel: Cancellation }

// The settlement leaves the traveler having paid its cost, and money only moves one way.
pub spec fn adds_up(settlement: Settlement, paid: Amount) -> Bool {
  paid - settlement.refund + settlement.still_to_pay == settlement.cost
    and (settlement.refund == 0 or settlement.still_to_pay == 0)
}

fn settle(cost: Amount, paid: Amount) -> Settlement {
  Settlement { cost, refund: excess(paid, cost), still_to_pay: excess(cost, paid) }
}

internal fn Travel.new(outcomes: [Outcome], original_price: Amount, paid: Amount) -> Travel {
  require outcomes.sum(outcome => outcome.price_reduction) <= original_price

  price_reduction: Amount = outcomes.sum(outcome => outcome.price_reduction)
  price_increase: Amount = outcomes.sum(outcome => outcome.price_increase)
  Travel {
    without: outcomes.filter(outcome => outcome.status is not :usable).map(lost => lost.service),
    price_reduction,
    price_increase,
    settlement: settle(original_price - price_reduction + price_increase, paid),
  }
}

// The trip leaves out just the lost services. It costs the price less their outcomes' reductions,
// plus their increases, less the goodwill, down to nothing. Goodwill that's used is a reduction.
pub spec fn is_price_of(
  travel: Travel,
  outcomes: [Outcome],
  original_price: Int,
  goodwill: Amount,
  paid: Amount,
) -> Bool {
  opaque

  reduction = outcomes.sum(outcome => outcome.price_reduction.units)
  increase = outcomes.sum(outcome => outcome.price_increase.units)
  cost = travel.settlement.cost.units
  cost == max(original_price - reduction + increase - goodwill.units, 0)
    and travel.price_increase.units == increase
    and cost == original_price - travel.price_reduction.units + increase
    and adds_up(travel.settlement, paid)
    and travel.without.size == outcomes.count(outcome => outcome.status is not :usable)
    and every id: Name {
      travel.without.has(id)
        == outcomes.any(outcome => outcome.service == id and outcome.status is not :usable)
    }
}

// Goodwill can bring the cost down to nothing, and any more of it goes unused.
internal fn Travel.with_goodwill(
  outcomes: [Outcome],
  original_price: Amount,
  goodwill: Amount,
  paid: Amount,
) -> Travel {
  proved require outcomes.sum(outcome => outcome.price_reduction) <= original_price
  proved require original_price.units + outcomes.sum(outcome => outcome.price_increase.units)
    <= Int.max_value()

  claim never panics
  claim is_price_of(result, outcomes, original_price.units, goodwill, paid)
  claim adds_up(result.settlement, paid)

  travel = Travel(outcomes, original_price, paid)
  used = min(goodwill, travel.settlement.cost)
  Travel {
    ..travel,
    price_reduction: travel.price_reduction + used,
    settlement: settle(travel.settlement.cost - used, paid),
  }
}

// No fee is due on what's no longer supplied, or on increases that the traveler never accepted.
pub fn contract_fee(outcomes: [Outcome], original_price: Amount, percent: Percent) -> Amount {
  require outcomes.sum(outcome => outcome.price_reduction) <= original_price

  share(original_price - outcomes.sum(outcome => outcome.price_reduction), percent)
}

// `fee_percent` is none if the traveler has the right to cancel without a fee. `cheapest_offer` is
// what the cheapest open offer costs, if there is one.
internal fn Options.new(
  outcomes: [Outcome],
  original_price: Amount,
  paid: Amount,
  fee_percent: Percent?,
  cheapest_offer: Amount? = none,
  answer_by: time.Date? = none,
) -> Options {
  require outcomes.sum(outcome => outcome.price_reduction) <= original_price

  claim result.cancel.is_free == (fee_percent is none)
  claim result.cancel.answer_by == answer_by
  claim if result.cancel.is_free {
    result.cancel.settlement == Settlement { cost: 0, refund: paid, still_to_pay: 0 }
  }

  claim result.cancel.fee_percent == (fee_percent else 0)
  spec due = (original_price - outcomes.sum(outcome => outcome.price_reduction)).units
    * (fee_percent else 0).units / 10_000
  claim result.cancel.settlement.cost.units
    == if cheapest_offer is some(cost) { min(due, cost.units) } else { due }

  claim adds_up(result.cancel.settlement, paid)
  claim (result.travel is not none) == outcomes.any(outcome => outcome.status is :usable)
  claim if result.travel is some(travel) {
    adds_up(travel.settlement, paid)
      and travel.price_reduction == outcomes.sum(outcome => outcome.price_reduction)
      and travel.price_increase == outcomes.sum(outcome => outcome.price_increase)
      and travel.settlement.cost == original_price - travel.price_reduction + travel.price_increase
  }

  claim if result.travel is some(travel) {
    every id: Name {
      travel.without.has(id)
        == outcomes.any(outcome => outcome.service == id and outcome.status is not :usable)
    }
  }

  // Nobody has to travel because it's cheaper than staying at home.
  claim if result.travel is some(travel) { result.cancel.settlement.cost <= travel.settlement.cost }

  travel = Travel(outcomes, original_price, paid)
  percent: Percent = fee_percent else 0
  fee = contract_fee(outcomes, original_price, percent)
  cancel = Cancellation {
    is_free: fee_percent is none,
    fee_percent: percent,
    settlement: settle(min(fee, cheapest_offer else fee), paid),
    answer_by,
  }

  can_travel = outcomes.any(outcome => outcome.status is :usable)
  Options { travel: if can_travel { travel } else { none }, cancel }
}
