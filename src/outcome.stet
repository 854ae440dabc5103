// What the changes come to for one service: the needs lost, the rights gained and the money.
import ./access { Name, Need }
import ./arrangement { Arrangement }
import ./holiday { Status }
import ./money { Amount, excess, share }
import ./terms { Terms }

// A reason why the traveler may cancel without a fee. All but the first concern main services.
pub type Ground = access_need_lost | main_service_lost | moved | downgraded | shifted

pub data Outcome {
  service: Name,
  status: Status,
  lost_needs: List<Need>,
  grounds: List<Ground>,
  price_reduction: Amount,
  price_increase: Amount,  // As far as it's charged.
}

// Returns the grounds that losing this service would give.
pub fn grounds_if_lost(arrangement: Arrangement, terms: Terms) -> List<Ground> {
  var grounds = List<Ground>()
  if not arrangement.booked.needs.is_empty() { grounds.push(:access_need_lost) }
  if terms.is_main(arrangement.booked.kind) { grounds.push(:main_service_lost) }
  grounds
}

// Returns the grounds that a substitute gives, even if it suits.
pub fn substitute_grounds(arrangement: Arrangement, terms: Terms) -> List<Ground> {
  booked = arrangement.booked
  :substituted(substitute) = arrangement.supply else return []
  if not terms.is_main(booked.kind) { return [] }

  var grounds = List<Ground>()
  if booked.places.any(place => not substitute.places.has(place)) { grounds.push(:moved) }
  if excess(booked.price, substitute.worth) > share(booked.price, terms.max_downgrade_percent) {
    grounds.push(:downgraded)
  }

  grounds
}

// Returns the grounds that new times give, even if every connection still works.
pub fn timing_grounds(arrangement: Arrangement, terms: Terms) -> List<Ground> {
  shift = arrangement.period.shift_from(arrangement.booked.period)
  is_too_far = shift > 1m * terms.max_shift_minutes
  if is_too_far and terms.is_main(arrangement.booked.kind) { [:shifted] } else { [] }
}

// Of an unsuitable substitute, only the needs that it fails are named.
fn lost_needs(lost: Arrangement) -> List<Need> {
  if lost.supply is :substituted(substitute) and lost.is_unsuitable() {
    return lost.booked.needs.filter(need => substitute.survey.fit(need) != :met)
  }

  lost.booked.needs
}

pub fn Outcome.new(arrangement: Arrangement, status: Status, terms: Terms) -> Outcome {
  claim result.status == status
  claim result.price_reduction <= arrangement.booked.price
  claim if status is not :usable {
    result.price_reduction == arrangement.booked.price and result.price_increase == 0
  }

  claim result.grounds.has(:access_need_lost)
    == (status is not :usable and arrangement.booked.needs.size > 0)

  booked = arrangement.booked
  if status is :usable {
    Outcome {
      service: booked.id,
      status,
      lost_needs: [],
      grounds: substitute_grounds(arrangement, terms) + timing_grounds(arrangement, terms),
      price_reduction: booked.price - arrangement.value(),
      price_increase: arrangement.increase,
    }
  } else {
    Outcome {
      service: booked.id,
      status,
      lost_needs: lost_needs(arrangement),
      grounds: grounds_if_lost(arrangement, terms),
      price_reduction: booked.price,
      price_increase: 0,
    }
  }
}
