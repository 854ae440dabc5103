// The model's rules for the right to cancel, and for what traveling and canceling cost.
import ./losses { losses_in, states_of, ticks_left }
import ./world { Contract, Part, State, World }

// Says whether a main service has moved, been downgraded or shifted by too much.
pub fn is_breached(contract: Contract, part: Part, state: State) -> Bool {
  booked = part.state()
  worth = state.swap?.worth else part.cents
  contract.main.has(part.kind)
    and ((state.towns & booked.towns) != booked.towns
      or 10_000 * worth < (10_000 - contract.downgrade) * part.cents
      or (state.start - booked.start).abs() > contract.shift
      or (state.end - booked.end).abs() > contract.shift)
}

pub fn is_over_limit(world: World, rises: Int) -> Bool {
  10_000 * rises > world.contract.increase * world.parts.sum(part => part.cents)
}

pub data ModelAnswer {
  lost: List<Bool>,
  is_free: Bool,
  days_to_spare: Int?,
  travel_cost: Int?,
  fee: Int,
}

pub fn model_answer(world: World) -> ModelAnswer {
  lost = losses_in(world)
  var is_free_for_good = is_over_limit(world, world.notices.sum(notice => notice.rise()))
  var is_free_for_now = false, kept = 0, charged = 0
  for id, state in states_of(world) {
    part = world.parts[id]
    if lost[id] {
      if not part.needs.is_empty() or world.contract.main.has(part.kind) { is_free_for_good = true }
      continue
    }

    if is_breached(world.contract, part, state) { is_free_for_now = true }

    whole = part.extra + 1
    left = if part.kind is :stay | :excursion {
      min(ticks_left(world, id, states_of(world)), whole)
    } else {
      whole
    }

    kept += min(state.swap?.worth else part.cents, part.cents) * left / whole
    if state.swap is none and left > 0 {
      charged += world.notices.filter(notice => notice.to == id).sum(notice => notice.rise())
    }
  }

  var days_to_spare: Int? = none
  if is_free_for_now and not is_free_for_good and world.contract.days_to_spare is some(days) {
    for notice in world.notices.sorted_by(each => each.day) {
      days_to_spare = days + notice.day - 2
    }
  }

  is_free = is_free_for_good or (is_free_for_now and (days_to_spare else 0) >= 0)
  rate = world.contract.bands.sorted().first_where(band => world.days_left <= band.0)?.1
    else world.contract.fee
  ModelAnswer {
    lost,
    is_free,
    days_to_spare,
    travel_cost: if lost.has(false) { kept + charged } else { none },
    fee: if is_free { 0 } else { kept * rate / 10_000 },
  }
}
