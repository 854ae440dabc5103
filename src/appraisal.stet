// Judges each offer alone, against the holiday as it stands.
part appraisal_lemmas

import ./access { Name, is_known_to_meet }
import ./arrangement { supply_now }
import ./booking { Service, has_unique_ids }
import ./changes { Change, increases_fit, is_last_word }
import ./dossier { Dossier, has_no_mistake, is_well_formed, was_connected }
import ./holiday { Holiday, Status, is_taken_away, position_of }
import ./offer { Offer }
import ./money { Amount }
import ./options { Travel, adds_up, is_price_of }
import ./outcome { Outcome, are_outcomes_of, names_lost_needs, outcomes_of, totals_are_limited }
import ./ruling { NeedCheck, check_needs }

// Only an open offer can be taken.
pub type Verdict = expired | open | unverified | unsuitable

pub data Appraisal {
  id: Name,
  verdict: Verdict,
  restores: List<Name>,          // Lost services that become usable, in the booking's order.
  loses: List<Name>,             // Usable ones that become lost.
  need_checks: List<NeedCheck>,  // For each of the offer's own substitutes, as they were entered.
  services: List<Outcome>,       // As they'd be with the offer.
  travel: Travel?,               // Only an open offer is priced.
}

// `changes` are the dossier's, followed by the offer's as if notified on the day of the assessment.
pub spec fn is_notified(changes: [Change], offer: Offer, dossier: Dossier) -> Bool {
  first = dossier.changes.size
  changes.size == first + offer.changes.size
    and identical(changes[..first], dossier.changes)
    and every at in first..changes.size {
      changes[at].service == offer.changes[at - first].service
        and identical(changes[at].what, offer.changes[at - first].what)
        and changes[at].notified == dossier.assessed_on
    }
}

// The offer's last day has passed.
spec fn has_expired(offer: Offer, dossier: Dossier) -> Bool {
  offer.open_until is some(last_day) and dossier.assessed_on.day_number() > last_day.day_number()
}

// With the offer, all that it changes is usable, and so is each usable service that has a need.
spec fn keeps_enough(
  offer: Offer,
  services: [Service],
  standing: [Outcome],
  after: [Outcome],
) -> Bool {
  standing.size == services.size and after.size == services.size and every at, service in services {
    if (any change in offer.changes { change.service == service.id })
        or (standing[at].status is :usable and service.needs.size > 0) {
      after[at].status is :usable
    }
  }
}

// `ids` are the services that are lost in `from` and usable in `to`.
spec fn names_regained(ids: [Name], from: [Outcome], to: [Outcome]) -> Bool {
  from.size == to.size and every id: Name {
    ids.has(id) == any at in 0..from.size {
      from[at].service == id and from[at].status is not :usable and to[at].status is :usable
    }
  }
}

// Given its `services`, the appraisal is right about whether the offer has expired or is open, what
// it restores and loses, and what it costs.
pub spec fn follows_from_services(
  appraisal: Appraisal,
  offer: Offer,
  dossier: Dossier,
  standing: [Outcome],
) -> Bool {
  opaque

  booking = dossier.booking
  price = booking.services.sum(service => service.price.units)
  (appraisal.verdict is :expired) == has_expired(offer, dossier)
    and (appraisal.verdict is :open)
      == (not has_expired(offer, dossier)
        and keeps_enough(offer, booking.services, standing, appraisal.services))
    and names_regained(appraisal.restores, standing, appraisal.services)
    and names_regained(appraisal.loses, appraisal.services, standing)
    and if appraisal.travel is some(travel) {
      is_price_of(travel, appraisal.services, price, offer.goodwill, booking.paid)
    }
}

// Each of the offer's substitutes is known to meet every need of the service that it replaces.
pub spec fn is_known_to_suit(offer: Offer, services: [Service]) -> Bool {
  opaque

  every change in offer.changes {
    every service in services {
      if service.id == change.service and change.what is :substitution(substitute) {
        every need in service.needs { is_known_to_meet(need, substitute.survey) }
      }
    }
  }
}

// Every need that's lost `after` was lost already.
pub spec fn loses_no_need(standing: [Outcome], after: [Outcome]) -> Bool {
  opaque

  standing.size == after.size and every at in 0..after.size {
    every need in after[at].lost_needs { standing[at].lost_needs.has(need) }
  }
}

// Says whether these statuses keep all that the offer changes, and each usable service with a need.
fn works(offer: Offer, services: [Service], standing: [Outcome], statuses: [Status]) -> Bool {
  proved require standing.size == services.size and statuses.size == services.size

  claim never panics
  claim every after: List<Outcome> {
    if after.size == statuses.size
        and every at in 0..after.size { after[at].status == statuses[at] } {
      result == keeps_enough(offer, services, standing, after)
    }
  }

  for at, service in services {
    if statuses[at] is :usable { continue }
    if offer.changes.any(change => change.service == service.id) { return false }
    if standing[at].status is :usable and not service.needs.is_empty() { return false }
  }

  true
}

// Leaves out the needs that the offer's own substitute is unknown for, as if it met them.
fn without_unknowns(service: Service, offer: Offer) -> Service {
  needs = service.needs.filter(need => not offer.is_unknown_for(service.id, need))
  Service { ..service, needs }
}

fn would_work_if_verified(
  offer: Offer,
  services: [Service],
  standing: [Outcome],
  changes: [Change],
) -> Bool {
  proved require has_unique_ids(services)
    and services.all(service => was_connected(service, services))
  proved require increases_fit(changes) and standing.size == services.size

  claim never panics

  hoped_for = services.map(service => without_unknowns(service, offer))
  prove every at in 0..services.size {
    hoped_for[at].id == services[at].id
      and identical(hoped_for[at].depends_on, services[at].depends_on)
  }

  works(offer, services, standing, Holiday(hoped_for, changes).statuses)
}

// Names the services that are lost in `from` and usable in `to`.
fn regained(from: [Outcome], to: [Outcome]) -> List<Name> {
  proved require from.size == to.size

  claim never panics
  claim names_regained(result, from, to)

  var ids = List<Name>()
  for at, outcome in from {
    if outcome.status is not :usable and to[at].status is :usable { ids.push(outcome.service) }
  }

  ids
}

// `standing` is the services' outcomes without any offer.
internal fn Appraisal.new(offer: Offer, dossier: Dossier, standing: [Outcome]) -> Appraisal {
  proved require has_no_mistake(dossier) and is_well_formed(offer, dossier.booking.services)
  proved require names_lost_needs(standing, dossier.booking.services, dossier.changes)

  claim never panics
  claim result.id == offer.id and follows_from_services(result, offer, dossier, standing)
  claim every notices: List<Change> {
    if is_notified(notices, offer, dossier) {
      are_outcomes_of(result.services, dossier.booking.services, notices, dossier.terms)
    }
  }

  claim (result.travel is not none) == (result.verdict is :open)
  claim if result.travel is some(travel) { adds_up(travel.settlement, dossier.booking.paid) }
  claim if result.verdict is :open { is_known_to_suit(offer, dossier.booking.services) }
  claim if result.verdict is :open { loses_no_need(standing, result.services) }

  services = dossier.booking.services
  changes = dossier.changes + offer.notices(dossier.assessed_on)
  proof offer_adds_no_increase(offer, dossier, changes)
  offered = Holiday(services, changes)
  outcomes = outcomes_of(offered, dossier.terms)
  proof totals_are_limited(outcomes, services, changes)
  proof working_offer_suits(offer, dossier, changes, standing, outcomes)
  proof working_offer_loses_no_need(offer, dossier, changes, standing, outcomes)
  checks = offer.changes
    .filter(change => change.what is :substitution(_))
    .flat_map(
      change => check_needs(offered.arrangements[position_of(change.service, offered.arrangements)])
    )

  verdict: Verdict = if offer.open_until is some(last_day) and dossier.assessed_on > last_day {
    :expired
  } else if works(offer, services, standing, offered.statuses) {
    :open
  } else if checks.any(checked => checked.fit is :unknown)
      and would_work_if_verified(offer, services, standing, changes) {
    :unverified
  } else {
    :unsuitable
  }

  paid = dossier.booking.paid
  travel = if verdict is :open {
    some(Travel.with_goodwill(outcomes, dossier.booking.original_price(), offer.goodwill, paid))
  } else {
    none
  }

  Appraisal {
    id: offer.id,
    verdict,
    restores: regained(standing, outcomes),
    loses: regained(outcomes, standing),
    need_checks: checks,
    services: outcomes,
    travel,
  }
}

spec fn count_lost_needs(appraisal: Appraisal) -> Int {
  appraisal.services.sum(outcome => outcome.lost_needs.size)
}

// No priced offer follows one that isn't, or one that's worse by needs, then services, then cost.
pub spec fn is_ranked(appraisals: [Appraisal]) -> Bool {
  opaque

  every at in 0..appraisals.size {
    every earlier in 0..at {
      if appraisals[at].travel is some(travel) {
        appraisals[earlier].travel is some(better)
          and (
            count_lost_needs(appraisals[earlier]),
            better.without.size,
            better.settlement.cost.units,
          ) <= (count_lost_needs(appraisals[at]), travel.without.size, travel.settlement.cost.units)
      }
    }
  }
}

// A lower rank comes first. Offers that can't be taken all have the same one, after any other.
fn Appraisal.rank(self) -> (Bool, Int, Int, Amount) {
  claim never panics
  claim result.0 == (@travel is none)
  claim if @travel is some(travel) {
    result.1 == count_lost_needs(self)
      and result.2 == travel.without.size
      and result.3 == travel.settlement.cost
  }

  travel = @travel else return (true, 0, 0, 0)
  lost_needs = @services.flat_map(outcome => outcome.lost_needs)
  (false, lost_needs.size, travel.without.size, travel.settlement.cost)
}

// Judges all of the dossier's offers, and puts the best first. Those that tie stay as entered.
pub fn appraise_offers(dossier: Dossier, standing: [Outcome]) -> List<Appraisal> {
  proved require has_no_mistake(dossier)
  proved require names_lost_needs(standing, dossier.booking.services, dossier.changes)

  claim never panics
  claim result.size == dossier.offers.size
  claim every offer in dossier.offers {
    any appraisal in result { appraisal.id == offer.id }
  }

  claim every appraisal in result {
    any offer in dossier.offers {
      appraisal.id == offer.id
        and follows_from_services(appraisal, offer, dossier, standing)
        and if appraisal.verdict is :open { is_known_to_suit(offer, dossier.booking.services) }
    }
  }

  claim every appraisal in result {
    (appraisal.travel is not none) == (appraisal.verdict is :open)
      and if appraisal.travel is some(travel) {
        adds_up(travel.settlement, dossier.booking.paid)
          and loses_no_need(standing, appraisal.services)
      }
  }

  claim every appraisal in result {
    every offer in dossier.offers {
      every notices: List<Change> {
        if appraisal.id == offer.id and is_notified(notices, offer, dossier) {
          are_outcomes_of(appraisal.services, dossier.booking.services, notices, dossier.terms)
        }
      }
    }
  }

  claim is_ranked(result)

  var appraisals = dossier.offers.map(offer => Appraisal(offer, dossier, standing))
  appraisals.sort_by(appraisal => appraisal.rank())
  appraisals
}

// Returns what the cheapest open offer costs.
pub fn lowest_cost(appraisals: [Appraisal]) -> Amount? {
  appraisals.filter_map(appraisal => appraisal.travel?.settlement.cost).min()
}
