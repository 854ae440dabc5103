// `assess` takes a dossier, and says what the traveler is owed. Its claims are in the same sections
// as README.md's list of what's proved, and its code is in the last section, "The work".
part assessment_guarantees

import json { Json }
import time
import ./access { Name, Need }
import ./appraisal {
  Appraisal, appraise_offers, follows_from_services, is_known_to_suit, is_notified, is_ranked,
  loses_no_need, lowest_cost,
}
import ./arrangement { cents_worth, increase_on, period_now, supply_now }
import ./booking { Period, Service }
import ./changes { Change, total_increase }
import ./dossier { Dossier, has_no_mistake }
import ./holiday {
  Holiday, blames_itself, has_true_reason, is_taken_away, is_undisturbed, misses,
  moving_together_keeps_connections,
}
import ./knock_on { relies_on }
import ./money { Amount }
import ./offer { Offer }
import ./options { Options, adds_up, contract_fee }
import ./outcome {
  Ground, Outcome, are_outcomes_of, gives_some_ground, is_lost_with, loss_gives, outcomes_of,
  supply_gives, times_give, totals_are_limited,
}
import ./right_to_cancel { RightToCancel, has_last_day, is_last_day, is_too_late }
import ./ruling { Ruling, class_of, overlooks_nothing, running_total }
import ./terms { Terms, is_fee_for }
import ./time_away { is_moved_by }
import ./time_left {
  micros_left, moving_together_takes_no_time, pays_for_no_time_away, times_left,
  worth_leaves_out_time_away,
}

// Every increase that was notified counts here, even one on a service that was lost since.
pub data Increases { total: Amount, limit: Amount, is_over_limit: Bool }

pub data Assessment {
  original_price: Amount,
  changes: List<Ruling>,    // In the dossier's order.
  services: List<Outcome>,  // In the booking's order.
  increases: Increases,
  options: Options,
  offers: List<Appraisal> = [],  // The open ones come first, and the best of those.
}

pub Assessment is Json

// Names the offer that brings the fee below the contract's. Of several, it's the first.
pub fn Assessment.offer_lowering_fee(self) -> Name? {
  fee = @options.cancel.settlement.cost
  if fee >= contract_fee(@services, @original_price, @options.cancel.fee_percent) { return none }
  @offers.first_where(offer => offer.travel?.settlement.cost == fee)?.id
}

spec fn is_lost(assessment: Assessment, at: Int) -> Bool {
  0 <= at < assessment.services.size and assessment.services[at].status is not :usable
}

// An access need or a main service is lost, or the increases pass the limit, so there's a right
// that never lapses.
spec fn has_lasting_right(assessment: Assessment) -> Bool {
  assessment.increases.is_over_limit
    or assessment.services.any(each => each.grounds.has(:access_need_lost))
    or assessment.services.any(each => each.grounds.has(:main_service_lost))
}

// The service, as the standing notices leave it, gives this ground for canceling without a fee.
spec fn gives(ground: Ground, service: Service, is_usable: Bool, dossier: Dossier) -> Bool {
  if not is_usable { return loss_gives(ground, service, dossier.terms) }

  supply_gives(ground, service, supply_now(service, dossier.changes), dossier.terms)
    or times_give(ground, service, period_now(service, dossier.changes), dossier.terms)
}

// The service costs what the time that's left of it is worth. Its own increases are charged too,
// unless it's a substitute or no time is left.
spec fn is_priced_fairly(
  outcome: Outcome,
  service: Service,
  services: [Service],
  changes: [Change],
) -> Bool {
  supply = supply_now(service, changes)
  left = micros_left(service, services, changes)
  is_waived = supply is :substituted(_) or left == 0
  service.price.units - outcome.price_reduction.units == cents_worth(service, supply, left)
    and outcome.price_increase.units == if is_waived { 0 } else { increase_on(service, changes) }
}

// In cents, `fee` is the least of what's due by the contract and what each open offer costs.
spec fn is_capped_fee(fee: Int, due: Int, offers: [Appraisal]) -> Bool {
  fee <= due
    and every offer in offers {
      if offer.travel is some(travel) { fee <= travel.settlement.cost.units }
    }
    and (fee == due or any offer in offers {
      offer.travel is some(travel) and travel.settlement.cost.units == fee
    })
}

// Fails with a `dossier.Mistake` if the dossier can't be judged.
pub fn assess(dossier: Dossier) -> Assessment {
  spec services = dossier.booking.services
  spec is_late = is_too_late(dossier.assessed_on, dossier.changes, dossier.terms)

  // ---- Refusals ----

  // Every dossier gets an answer or a refusal.
  claim never panics
  claim terminates

  // A dossier is only refused for a mistake in it, and is never judged despite one.
  claim succeeds == has_no_mistake(dossier)

  // ---- Losses ----

  // A service is lost if it's withdrawn, or its substitute isn't known to meet every need.
  claim if succeeds {
    every at in 0..services.size {
      if is_taken_away(services[at], dossier.changes) { is_lost(result, at) }
    }
  }

  // So is one that misses a connection, or that a journey keeps the traveler from.
  claim if succeeds {
    every other in 0..services.size {
      every at in 0..services.size {
        if misses(services[at], services[other], dossier.changes) { is_lost(result, at) }
      }
    }
  }

  // So is everything that depends on a lost service.
  claim if succeeds {
    every other in 0..services.size {
      every at in 0..services.size {
        if relies_on(services[at], services[other]) and is_lost(result, other) {
          is_lost(result, at)
        }
      }
    }
  }

  // Nothing else is lost: a group of services that none of those three reaches is usable.
  claim if succeeds {
    every group: List<Bool> {
      if is_undisturbed(group, services, dossier.changes) {
        every at in 0..services.size {
          if group[at] { not is_lost(result, at) }
        }
      }
    }
  }

  // Each outcome names its own service, and gives a true reason if it's lost.
  claim if succeeds {
    result.services.size == services.size and every at in 0..services.size {
      result.services[at].service == services[at].id
        and has_true_reason(result.services.map(each => each.status), at, services, dossier.changes)
    }
  }

  // Reasons never go in a circle, so following them leads to a service that failed by itself.
  claim if succeeds {
    every group: List<Bool> {
      if blames_itself(group, result.services.map(each => each.status), services) {
        not group.has(true)
      }
    }
  }

  // It names the needs that are lost, and no others.
  claim if succeeds {
    result.services.size == services.size and every at, service in services {
      every need: Need {
        result.services[at].lost_needs.has(need)
          == (is_lost(result, at)
            and is_lost_with(need, service, supply_now(service, dossier.changes)))
      }
    }
  }

  // ---- The right to cancel ----

  // Losing a service with a confirmed need allows free cancellation, whatever the terms say.
  claim if succeeds {
    every at in 0..services.size {
      if is_lost(result, at) and services[at].needs.size > 0 { result.options.cancel.is_free }
    }
  }

  // So does losing a main service, however it's lost, and with no day to answer by.
  claim if succeeds {
    every at in 0..services.size {
      if is_lost(result, at) and dossier.terms.main_services.has(services[at].kind) {
        result.options.cancel.is_free and result.options.cancel.answer_by is none
      }
    }
  }

  // So do increases that together pass the contract's share of the original price.
  claim if succeeds {
    if dossier.changes.sum(change => change.increase()).units * 10_000
        > services.sum(service => service.price).units
          * dossier.terms.max_price_increase_percent.units {
      result.options.cancel.is_free
    }
  }

  // A service's grounds for canceling are all that it gives, and no others.
  claim if succeeds {
    result.services.size == services.size and every at in 0..services.size {
      every ground: Ground {
        result.services[at].grounds.has(ground)
          == gives(ground, services[at], not is_lost(result, at), dossier)
      }
    }
  }

  // The increases are said to be over the limit just when they are.
  claim if succeeds {
    result.increases.is_over_limit
      == (dossier.changes.sum(change => change.increase()).units * 10_000
        > services.sum(service => service.price).units
          * dossier.terms.max_price_increase_percent.units)
  }

  // Canceling is free if a need or a main service is lost, the increases pass the limit, or there's
  // another ground and it isn't too late. It's never free otherwise.
  claim if succeeds {
    result.options.cancel.is_free
      == (has_lasting_right(result)
        or (result.services.any(each => each.grounds.size > 0) and not is_late))
  }

  // A last day is given just for a right that will lapse or has, and runs from the latest notice.
  claim if succeeds {
    (result.options.cancel.answer_by is not none)
      == (result.services.any(each => each.grounds.size > 0)
        and not has_lasting_right(result)
        and has_last_day(dossier.changes, dossier.terms))
  }

  claim if succeeds and result.options.cancel.answer_by is some(day) {
    is_last_day(day, dossier.changes, dossier.terms)
  }

  // I'm never charged on or before the day that I'm given, or told to answer by one that has
  // passed.
  claim if succeeds and result.options.cancel.answer_by is some(day) {
    result.options.cancel.is_free == (dossier.assessed_on <= day)
  }

  // A free cancellation returns everything.
  claim if succeeds and result.options.cancel.is_free {
    result.options.cancel.settlement.refund == dossier.booking.paid
      and result.options.cancel.settlement.still_to_pay == 0
  }

  // ---- Each change ----

  // A ruling never passes a standing substitute that fails a need, or is unknown for one.
  claim if succeeds {
    result.changes.size == dossier.changes.size and every at, change in dossier.changes {
      result.changes[at].service == change.service and every service in services {
        if service.id == change.service {
          overlooks_nothing(result.changes[at], dossier.changes, at, service, dossier.terms)
        }
      }
    }
  }

  // A change is only said to lose services that are lost.
  claim if succeeds {
    every ruling in result.changes {
      every id in ruling.loses {
        any at in 0..services.size { services[at].id == id and is_lost(result, at) }
      }
    }
  }

  // Its class follows from those, from what it does to its own service, or from the running total.
  claim if succeeds {
    result.changes.size == dossier.changes.size and every at, ruling in result.changes {
      if dossier.changes[at].what is :price_increase(_) {
        ruling.severity
          == if running_total(dossier.changes, at) > result.increases.limit.units {
            :significant
          } else {
            :minor
          }
      } else {
        ruling.severity is :superseded
          or ruling.severity == class_of(dossier.changes[at], ruling.loses, services, dossier.terms)
      }
    }
  }

  // Nobody is told that a change lets them cancel, and then charged a fee, unless they're shown
  // that their time ran out. That's never so after a lost need.
  claim if succeeds {
    every ruling in result.changes {
      if ruling.severity is :significant | :access_lost {
        result.options.cancel.is_free or (is_late and result.options.cancel.answer_by is not none)
      }
    }
  }

  claim if succeeds {
    every ruling in result.changes {
      if ruling.severity is :access_lost { result.options.cancel.is_free }
    }
  }

  // ---- Money ----

  // A lost service isn't paid for.
  claim if succeeds {
    every at in 0..services.size {
      if is_lost(result, at) {
        result.services[at].price_reduction == services[at].price
          and result.services[at].price_increase == 0
      }
    }
  }

  // A usable one costs what it's now worth, and any increases that may be charged on it.
  claim if succeeds {
    result.services.size == services.size and every at, service in services {
      if not is_lost(result, at) {
        is_priced_fairly(result.services[at], service, services, dossier.changes)
      }
    }
  }

  // With all that's charged for it, a substitute costs no more than was booked, or than it's worth.
  claim if succeeds {
    result.services.size == services.size and every at, service in services {
      if supply_now(service, dossier.changes) is :substituted(substitute) {
        service.price.units
            - result.services[at].price_reduction.units
            + result.services[at].price_increase.units
          <= min(service.price.units, substitute.worth.units)
      }
    }
  }

  // Nobody pays for a larger share of a stay than any journey leaves them.
  claim if succeeds {
    result.services.size == services.size and every at, stay in services {
      if stay.kind is :stay {
        pays_for_no_time_away(
          stay.price.units - result.services[at].price_reduction.units,
          stay,
          services,
          dossier.changes,
        )
      }
    }
  }

  // Traveling is offered if anything can be used, and leaves out just what can't.
  claim if succeeds {
    (result.options.travel is not none) == result.services.any(each => each.status is :usable)
  }

  claim if succeeds and result.options.travel is some(travel) {
    every at, service in services { travel.without.has(service.id) == is_lost(result, at) }
  }

  // Nobody pays for what they can't use, or more for a service than its price and its increases.
  claim if succeeds and result.options.travel is some(travel) {
    travel.settlement.cost.units <= services.sum(service => if travel.without.has(service.id) {
      0
    } else {
      service.price.units + increase_on(service, dossier.changes)
    })
  }

  // No increase is charged twice.
  claim if succeeds and result.options.travel is some(travel) {
    travel.price_increase <= result.increases.total
  }

  // Any fee is at the contract's rate for the day, on the price less the reductions, or is what the
  // cheapest open offer costs, if that's less.
  claim if succeeds and not result.options.cancel.is_free {
    is_fee_for(
      result.options.cancel.fee_percent,
      dossier.booking.departure.day_number() - dossier.assessed_on.day_number(),
      dossier.terms,
    )
      and is_capped_fee(
        result.options.cancel.settlement.cost.units,
        (
          services.sum(service => service.price)
            - result.services.sum(outcome => outcome.price_reduction)
        ).units * result.options.cancel.fee_percent.units / 10_000,
        result.offers,
      )
  }

  // The totals that are shown are those that were used.
  claim if succeeds {
    result.original_price == services.sum(service => service.price)
      and result.increases.total == dossier.changes.sum(change => change.increase())
      and result.increases.limit.units
        == result.original_price.units * dossier.terms.max_price_increase_percent.units / 10_000
  }

  claim if succeeds and result.options.travel is some(travel) {
    travel.price_reduction == result.services.sum(outcome => outcome.price_reduction)
      and travel.price_increase == result.services.sum(outcome => outcome.price_increase)
  }

  // The money adds up, and canceling never costs more than traveling.
  claim if succeeds {
    adds_up(result.options.cancel.settlement, dossier.booking.paid)
  }

  claim if succeeds and result.options.travel is some(travel) {
    adds_up(travel.settlement, dossier.booking.paid)
      and result.options.cancel.settlement.cost <= travel.settlement.cost
      and travel.settlement.cost
        == services.sum(service => service.price)
          - result.services.sum(outcome => outcome.price_reduction)
          + result.services.sum(outcome => outcome.price_increase)
  }

  // ---- Offers ----

  // Each offer is judged once, and the best come first.
  claim if succeeds {
    result.offers.size == dossier.offers.size
      and is_ranked(result.offers)
      and every offer in dossier.offers {
        any appraisal in result.offers { appraisal.id == offer.id }
      }
  }

  // An offer's services come from the same rules as the holiday's, with its changes notified last.
  claim if succeeds {
    are_outcomes_of(result.services, services, dossier.changes, dossier.terms)
  }

  claim if succeeds {
    every appraisal in result.offers {
      every offer in dossier.offers {
        every notices: List<Change> {
          if appraisal.id == offer.id and is_notified(notices, offer, dossier) {
            are_outcomes_of(appraisal.services, services, notices, dossier.terms)
          }
        }
      }
    }
  }

  // It's open if it works and hasn't expired, and then costs what its services do, less goodwill.
  claim if succeeds {
    every appraisal in result.offers {
      any offer in dossier.offers {
        appraisal.id == offer.id
          and follows_from_services(appraisal, offer, dossier, result.services)
      }
    }
  }

  // No offer is put to me if its substitute isn't known to meet each of my needs.
  claim if succeeds {
    every appraisal in result.offers {
      any offer in dossier.offers {
        appraisal.id == offer.id
          and if appraisal.verdict is :open { is_known_to_suit(offer, services) }
      }
    }
  }

  // Nor if it would lose a need that I still have.
  claim if succeeds {
    every appraisal in result.offers {
      if appraisal.verdict is :open { loses_no_need(result.services, appraisal.services) }
    }
  }

  // Just the open offers are priced. Their money adds up, and canceling never costs more.
  claim if succeeds {
    every appraisal in result.offers {
      (appraisal.travel is not none) == (appraisal.verdict is :open)
        and if appraisal.travel is some(travel) {
          adds_up(travel.settlement, dossier.booking.paid)
            and result.options.cancel.settlement.cost <= travel.settlement.cost
        }
    }
  }

  // ---- The work ----

  dossier.check()

  booking = dossier.booking
  terms = dossier.terms
  current = Holiday(booking.services, dossier.changes)
  prove identical(current.arrangements.map(each => each.booked), services)
  outcomes = outcomes_of(current, terms)

  prove every at in 0..services.size {
    times_left(current.arrangements)[at].micros()
      == micros_left(services[at], services, dossier.changes)
  }

  prove every at in 0..services.size {
    current.statuses[at] is not :usable
      or is_priced_fairly(outcomes[at], services[at], services, dossier.changes)
  }

  prove every at in 0..services.size {
    if services[at].kind is :stay {
      pays_for_no_time_away(
        services[at].price.units - outcomes[at].price_reduction.units,
        services[at],
        services,
        dossier.changes,
      )
    }
  } by {
    worth_leaves_out_time_away(services[at], services, dossier.changes)
  }

  proof totals_are_limited(outcomes, services, dossier.changes)

  original_price = booking.original_price()
  total = total_increase(dossier.changes)
  limit = terms.increase_limit(original_price)
  increases = Increases { total, limit, is_over_limit: total > limit }

  rulings =
    List.filled_by(dossier.changes.size, at => Ruling(dossier.changes, at, current, terms, limit))

  right = RightToCancel(dossier, outcomes, increases.is_over_limit)
  prove every at in 0..services.size {
    if gives_some_ground(current.arrangements[at], current.statuses[at], terms) {
      outcomes[at].grounds.size > 0
    }
  }

  days_left = time.days_between(dossier.assessed_on, booking.departure)
  fee_percent = if right.is_free { none } else { some(terms.fee_percent(days_left)) }

  offers = appraise_offers(dossier, outcomes)
  cheapest = lowest_cost(offers)
  options = Options(outcomes, original_price, booking.paid, fee_percent, cheapest, right.answer_by)
  prove if options.travel is some(travel) {
    every at, service in services {
      service.price.units - outcomes[at].price_reduction.units + outcomes[at].price_increase.units
        <= if travel.without.has(service.id) {
          0
        } else {
          service.price.units + increase_on(service, dossier.changes)
        }
    }
  }

  Assessment { original_price, changes: rulings, options, services: outcomes, increases, offers }
}
