// Judges each offer alone, against the holiday as it stands.
import ./access { Name }
import ./booking { Service }
import ./changes { Change }
import ./dossier { Dossier }
import ./holiday { Holiday, Status, position_of }
import ./offer { Offer }
import ./money { Amount }
import ./options { Travel }
import ./outcome { Outcome, outcomes_of }
import ./ruling { NeedCheck, check_needs }

// Only an open offer can be taken.
pub type Verdict = expired | open | unverified | unsuitable

pub data Appraisal {
  id: Name,
  verdict: Verdict,
  restores: List<Name>,          // Lost services that become usable, in the booking's order.
  loses: List<Name>,             // Usable ones that become lost.
  need_checks: List<NeedCheck>,  // For each of the offer's own substitutes, as they were entered.
  services: List<Outcome>,       // As they'd be with the offer.
  travel: Travel?,               // Only an open offer is priced.
}

// Says whether these statuses keep all that the offer changes, and each usable service with a need.
fn works(offer: Offer, services: [Service], standing: [Outcome], statuses: [Status]) -> Bool {
  for at, service in services {
    if statuses[at] is :usable { continue }
    if offer.changes.any(change => change.service == service.id) { return false }
    if standing[at].status is :usable and not service.needs.is_empty() { return false }
  }

  true
}

// Leaves out the needs that the offer's own substitute is unknown for, as if it met them.
fn without_unknowns(service: Service, offer: Offer) -> Service {
  needs = service.needs.filter(need => not offer.is_unknown_for(service.id, need))
  Service { ..service, needs }
}

fn would_work_if_verified(
  offer: Offer,
  services: [Service],
  standing: [Outcome],
  changes: [Change],
) -> Bool {
  hoped_for = Holiday(services.map(service => without_unknowns(service, offer)), changes)
  works(offer, services, standing, hoped_for.statuses)
}

// Names the services that are lost in `from` and usable in `to`.
fn regained(from: [Outcome], to: [Outcome]) -> List<Name> {
  var ids = List<Name>()
  for at, outcome in from {
    if outcome.status is not :usable and to[at].status is :usable { ids.push(outcome.service) }
  }

  ids
}

// `standing` is the services' outcomes without any offer.
internal fn Appraisal.new(offer: Offer, dossier: Dossier, standing: [Outcome]) -> Appraisal {
  services = dossier.booking.services
  changes = dossier.changes + offer.notices(dossier.assessed_on)
  offered = Holiday(services, changes)
  outcomes = outcomes_of(offered, dossier.terms)
  checks = offer.changes
    .filter(change => change.what is :substitution(_))
    .flat_map(
      change => check_needs(offered.arrangements[position_of(change.service, offered.arrangements)])
    )

  verdict: Verdict = if offer.open_until is some(last_day) and dossier.assessed_on > last_day {
    :expired
  } else if works(offer, services, standing, offered.statuses) {
    :open
  } else if checks.any(checked => checked.fit is :unknown)
      and would_work_if_verified(offer, services, standing, changes) {
    :unverified
  } else {
    :unsuitable
  }

  paid = dossier.booking.paid
  travel = if verdict is :open {
    some(
      Travel(outcomes, dossier.booking.original_price(), paid).less_goodwill(offer.goodwill, paid)
    )
  } else {
    none
  }

  Appraisal {
    id: offer.id,
    verdict,
    restores: regained(standing, outcomes),
    loses: regained(outcomes, standing),
    need_checks: checks,
    services: outcomes,
    travel,
  }
}

// A lower rank comes first. Offers that can't be taken all have the same one, after any other.
fn Appraisal.rank(self) -> (Bool, Int, Int, Amount) {
  travel = @travel else return (true, 0, 0, 0)
  lost_needs = @services.flat_map(outcome => outcome.lost_needs)
  (false, lost_needs.size, travel.without.size, travel.settlement.cost)
}

// Judges all of the dossier's offers, and puts the best first. Those that tie stay as entered.
pub fn appraise_offers(dossier: Dossier, standing: [Outcome]) -> List<Appraisal> {
  var appraisals = dossier.offers.map(offer => Appraisal(offer, dossier, standing))
  appraisals.sort_by(appraisal => appraisal.rank())
  appraisals
}

// Returns what the cheapest open offer costs.
pub fn lowest_cost(appraisals: [Appraisal]) -> Amount? {
  appraisals.filter_map(appraisal => appraisal.travel?.settlement.cost).min()
}
