// What the changes come to for one service: the needs lost, the rights gained and the money.
import ./access { Name, Need, is_known_to_meet }
import ./arrangement {
  Arrangement, Supply, cents_worth, increase_on, increases_count_once, supply_now,
}
import ./booking { Period, Service, has_unique_ids }
import ./changes { Change, increases_fit }
import ./dossier { was_connected }
import ./holiday { Holiday, Status }
import ./money { Amount, excess, share }
import ./terms { Terms }
import ./time_left { times_left }

// A reason why the traveler may cancel without a fee. All but the first concern main services.
pub type Ground = access_need_lost | main_service_lost | moved | downgraded | shifted

pub data Outcome {
  service: Name,
  status: Status,
  lost_needs: List<Need>,
  grounds: List<Ground>,
  price_reduction: Amount,
  price_increase: Amount,  // As far as it's charged.
}

pub spec fn loss_gives(ground: Ground, booked: Service, terms: Terms) -> Bool {
  match ground {
    :access_need_lost => booked.needs.size > 0
    :main_service_lost => terms.main_services.has(booked.kind)
    :moved | :downgraded | :shifted => false
  }
}

// A main service's substitute leaves out a booked place, or falls short of the price by more than
// the terms' share of it. Nothing is rounded here.
pub spec fn supply_gives(ground: Ground, booked: Service, supply: Supply, terms: Terms) -> Bool {
  terms.main_services.has(booked.kind) and supply is :substituted(substitute) and match ground {
    :moved => not every place in booked.places { substitute.places.has(place) }
    :downgraded => (booked.price.units - substitute.worth.units) * 10_000
      > booked.price.units * terms.max_downgrade_percent.units
    :access_need_lost | :main_service_lost | :shifted => false
  }
}

spec fn is_within(minutes: Int, moment: Moment, booked: Moment) -> Bool {
  -minutes * 60_000_000 <= moment.micros() - booked.micros() <= minutes * 60_000_000
}

// A main service starts or ends farther from its booked time than the terms allow.
pub spec fn times_give(ground: Ground, booked: Service, period: Period, terms: Terms) -> Bool {
  is_near = is_within(terms.max_shift_minutes, period.starts, booked.period.starts)
    and is_within(terms.max_shift_minutes, period.ends, booked.period.ends)
  ground is :shifted and terms.main_services.has(booked.kind) and not is_near
}

pub spec fn gives_some_ground(arrangement: Arrangement, status: Status, terms: Terms) -> Bool {
  booked = arrangement.booked
  if status is not :usable {
    return loss_gives(:access_need_lost, booked, terms)
      or loss_gives(:main_service_lost, booked, terms)
  }

  supply_gives(:moved, booked, arrangement.supply, terms)
    or supply_gives(:downgraded, booked, arrangement.supply, terms)
    or times_give(:shifted, booked, arrangement.period, terms)
}

// Of a lost service, a substitute that doesn't suit loses just the needs that it isn't known to
// meet. Any other loss takes them all.
pub spec fn is_lost_with(need: Need, booked: Service, supply: Supply) -> Bool {
  booked.needs.has(need) and match supply {
    :substituted(substitute) => not is_known_to_meet(need, substitute.survey)
      or every each in booked.needs { is_known_to_meet(each, substitute.survey) }
    :as_booked | :withdrawn => true
  }
}

// There's an outcome for each service, which names just the needs that are lost with it.
pub spec fn names_lost_needs(outcomes: [Outcome], services: [Service], changes: [Change]) -> Bool {
  outcomes.size == services.size and every at, service in services {
    every need: Need {
      outcomes[at].lost_needs.has(need)
        == (outcomes[at].status is not :usable
          and is_lost_with(need, service, supply_now(service, changes)))
    }
  }
}

// A trip's totals are at most the dossier's, which were checked, so they can't overflow.
pub proof fn totals_are_limited(outcomes: [Outcome], services: [Service], changes: [Change]) {
  require has_unique_ids(services) and outcomes.size == services.size
  require every at in 0..services.size {
    outcomes[at].price_reduction <= services[at].price
      and outcomes[at].price_increase.units <= increase_on(services[at], changes)
  }

  claim outcomes.sum(each => each.price_reduction) <= services.sum(each => each.price)
  claim outcomes.sum(each => each.price_increase) <= changes.sum(each => each.increase())

  increases_count_once(services, changes)
  prove outcomes.sum(each => each.price_increase.units)
    <= services.sum(each => increase_on(each, changes))
}

// Returns the grounds that losing this service would give.
pub fn grounds_if_lost(arrangement: Arrangement, terms: Terms) -> List<Ground> {
  claim every ground: Ground {
    result.has(ground) == loss_gives(ground, arrangement.booked, terms)
  }

  var grounds = List<Ground>()
  if not arrangement.booked.needs.is_empty() { grounds.push(:access_need_lost) }
  if terms.is_main(arrangement.booked.kind) { grounds.push(:main_service_lost) }
  grounds
}

// Returns the grounds that a substitute gives, even if it suits.
pub fn substitute_grounds(arrangement: Arrangement, terms: Terms) -> List<Ground> {
  claim every ground: Ground {
    result.has(ground) == supply_gives(ground, arrangement.booked, arrangement.supply, terms)
  }

  booked = arrangement.booked
  :substituted(substitute) = arrangement.supply else return []
  if not terms.is_main(booked.kind) { return [] }

  var grounds = List<Ground>()
  if booked.places.any(place => not substitute.places.has(place)) { grounds.push(:moved) }
  if excess(booked.price, substitute.worth) > share(booked.price, terms.max_downgrade_percent) {
    grounds.push(:downgraded)
  }

  grounds
}

// Returns the grounds that new times give, even if every connection still works.
pub fn timing_grounds(arrangement: Arrangement, terms: Terms) -> List<Ground> {
  claim every ground: Ground {
    result.has(ground) == times_give(ground, arrangement.booked, arrangement.period, terms)
  }

  shift = arrangement.period.shift_from(arrangement.booked.period)
  is_too_far = shift > 1m * terms.max_shift_minutes
  if is_too_far and terms.is_main(arrangement.booked.kind) { [:shifted] } else { [] }
}

// Of an unsuitable substitute, only the needs that it fails are named.
fn lost_needs(lost: Arrangement) -> List<Need> {
  if lost.supply is :substituted(substitute) and lost.is_unsuitable() {
    return lost.booked.needs.filter(need => substitute.survey.fit(need) != :met)
  }

  lost.booked.needs
}

internal fn Outcome.new(
  arrangement: Arrangement,
  status: Status,
  time_left: Duration,
  terms: Terms,
) -> Outcome {
  require time_left >= 0s

  claim result.service == arrangement.booked.id and result.status == status
  claim result.price_reduction <= arrangement.booked.price
  claim if status is not :usable {
    result.price_reduction == arrangement.booked.price and result.price_increase == 0
  }

  claim if status is :usable {
    (arrangement.booked.price - result.price_reduction).units
        == cents_worth(arrangement.booked, arrangement.supply, time_left.micros())
      and result.price_increase
        == if arrangement.supply is :as_booked and time_left > 0s {
          arrangement.increase
        } else {
          0
        }
  }

  claim every need: Need {
    result.lost_needs.has(need)
      == (status is not :usable and is_lost_with(need, arrangement.booked, arrangement.supply))
  }

  claim result.grounds.has(:access_need_lost)
    == (status is not :usable and arrangement.booked.needs.size > 0)

  claim every ground: Ground {
    result.grounds.has(ground)
      == if status is :usable {
        supply_gives(ground, arrangement.booked, arrangement.supply, terms)
          or times_give(ground, arrangement.booked, arrangement.period, terms)
      } else {
        loss_gives(ground, arrangement.booked, terms)
      }
  }

  claim if gives_some_ground(arrangement, status, terms) { result.grounds.size > 0 }

  booked = arrangement.booked
  if status is :usable {
    is_charged = arrangement.supply is :as_booked and time_left > 0s
    Outcome {
      service: booked.id,
      status,
      lost_needs: [],
      grounds: substitute_grounds(arrangement, terms) + timing_grounds(arrangement, terms),
      price_reduction: booked.price - arrangement.value(time_left),
      price_increase: if is_charged { arrangement.increase } else { 0 },
    }
  } else {
    Outcome {
      service: booked.id,
      status,
      lost_needs: lost_needs(arrangement),
      grounds: grounds_if_lost(arrangement, terms),
      price_reduction: booked.price,
      price_increase: 0,
    }
  }
}

// Returns each service's outcome, in the booking's order.
pub inline fn outcomes_of(holiday: Holiday, terms: Terms) -> List<Outcome> {
  left = times_left(holiday.arrangements)
  List.filled_by(
    left.size,
    at => Outcome(holiday.arrangements[at], holiday.statuses[at], left[at], terms),
  )
}

// The outcomes are those that all the rules give to these services, after these changes.
pub spec fn are_outcomes_of(
  outcomes: [Outcome],
  services: [Service],
  changes: [Change],
  terms: Terms,
) -> Bool {
  opaque

  has_unique_ids(services)
    and services.all(service => was_connected(service, services))
    and increases_fit(changes)
    and identical(outcomes, outcomes_of(Holiday(services, changes), terms))
}
