// Classifies each change by all that it leads to, and not only by what it does to its own service.
import ./access { Fit, Measure, Name, Need, Survey, is_known, is_known_to_meet }
import ./arrangement { Arrangement, is_current, supply_now }
import ./blame { losses }
import ./booking { Service }
import ./changes { Change, find_last_word, increases_fit, is_last_word }
import ./holiday { Holiday, position_of, takes_away }
import ./money { Amount }
import ./outcome {
  Ground, gives_some_ground, grounds_if_lost, loss_gives, substitute_grounds, supply_gives,
  times_give, timing_grounds,
}
import ./terms { Terms }

// The last two allow cancellation without a fee, though the time to answer can end the right after
// a `significant` move, shift or downgrade.
pub type Severity = superseded | minor | significant | access_lost

pub data NeedCheck { need: Need, fit: Fit, measured: Measure? }

pub data Ruling {
  service: Name,
  severity: Severity,
  need_checks: List<NeedCheck> = [],  // A substitute has one for each of the service's needs.
  loses: List<Name> = [],             // The services that can't be used because of this change.
}

// There's a check for each need, in order, and it says just what the survey shows.
spec fn reports_on(checks: [NeedCheck], needs: [Need], survey: Survey) -> Bool {
  checks.size == needs.size and every at, need in needs {
    checks[at].need == need
      and (checks[at].fit is :met) == is_known_to_meet(need, survey)
      and (checks[at].fit is :unknown) == not is_known(need, survey)
      and match checks[at].measured {
        some(found) => survey.measurements.get(need.feature) == some(some(found))
        none => need.must_be is :provided or not is_known(need, survey)
      }
  }
}

// A later notice has replaced this one, or it gives new times to a service that's withdrawn.
spec fn is_superseded(changes: [Change], at: Int, service: Service) -> Bool {
  require 0 <= at < changes.size

  match changes[at].what {
    :substitution(_) | :withdrawal => not is_last_word(changes, at)
    :new_times(_) => not is_last_word(changes, at) or supply_now(service, changes) is :withdrawn
    :price_increase(_) => false
  }
}

// The change gives a ground for canceling through its own service, whatever else it leads to.
spec fn is_serious(change: Change, service: Service, terms: Terms) -> Bool {
  match change.what {
    :substitution(substitute) => supply_gives(:moved, service, :substituted(substitute), terms)
      or supply_gives(:downgraded, service, :substituted(substitute), terms)
    :new_times(period) => times_give(:shifted, service, period, terms)
    :withdrawal => terms.main_services.has(service.kind)
    :price_increase(_) => false
  }
}

// The ruling on the change at `at` passes over nothing that it does to its own service.
pub spec fn overlooks_nothing(
  ruling: Ruling,
  changes: [Change],
  at: Int,
  service: Service,
  terms: Terms,
) -> Bool {
  require 0 <= at < changes.size

  change = changes[at]
  if is_superseded(changes, at, service) {
    return ruling.severity is :superseded
      and ruling.need_checks.size == 0
      and ruling.loses.size == 0
  }

  has_checks = match change.what {
    :substitution(substitute) => reports_on(ruling.need_checks, service.needs, substitute.survey)
    else => ruling.need_checks.size == 0
  }

  has_checks
    and ruling.severity is not :superseded
    and (not takes_away(change, service) or ruling.loses.has(service.id))
    and (not takes_away(change, service)
      or service.needs.size == 0
      or ruling.severity is :access_lost)
    and (not is_serious(change, service, terms) or ruling.severity is not :minor)
}

// The class of a standing notice about supply or times, given the services that it's said to lose.
pub spec fn class_of(change: Change, loses: [Name], services: [Service], terms: Terms) -> Severity {
  if services.any(each => loses.has(each.id) and each.needs.size > 0) { return :access_lost }

  is_significant = services.any(each => loses.has(each.id) and terms.main_services.has(each.kind))
    or services.any(each => each.id == change.service and is_serious(change, each, terms))
  if is_significant { :significant } else { :minor }
}

// The increase at `at` and all that were notified before it, in cents.
pub spec fn running_total(changes: [Change], at: Int) -> Int {
  require 0 <= at < changes.size

  range_list(0, changes.size)
    .sum(other => if (changes[other].notified, other) <= (changes[at].notified, at) {
      changes[other].increase().units
    } else {
      0
    })
}

pub fn check_needs(changed: Arrangement) -> List<NeedCheck> {
  claim match changed.supply {
    :substituted(substitute) => reports_on(result, changed.booked.needs, substitute.survey)
    :as_booked | :withdrawn => result.size == 0
  }

  :substituted(substitute) = changed.supply else return []
  changed.booked.needs.map(need => NeedCheck {
    need,
    fit: substitute.survey.fit(need),
    measured: if need.must_be is :provided {
      none
    } else {
      substitute.survey.measurement(need.feature)
    },
  })
}

fn severity_of(grounds: [Ground]) -> Severity {
  if grounds.has(:access_need_lost) { return :access_lost }
  if grounds.is_empty() { :minor } else { :significant }
}

// An increase is significant if it and those that were notified before it are over the limit.
fn rule_on_increase(changes: [Change], at: Size, limit: Amount) -> Ruling {
  proved require at < changes.size
  proved require increases_fit(changes)

  claim never panics
  claim result.service == changes[at].service
    and result.loses.size == 0
    and result.need_checks.size == 0
  claim result.severity
    == if running_total(changes, at) > limit.units { :significant } else { :minor }
  claim if result.severity is :significant { changes.sum(change => change.increase()) > limit }

  var so_far: Amount = 0
  for other, change in changes {
    invariant so_far.units <= changes[..other].sum(each => each.increase().units)

    if (change.notified, other) <= (changes[at].notified, at) { so_far += change.increase() }
  }

  Ruling {
    service: changes[at].service,
    severity: if so_far > limit { :significant } else { :minor },
  }
}

// Rules on the change at position `at`.
internal fn Ruling.new(
  changes: [Change],
  at: Size,
  current: Holiday,
  terms: Terms,
  increase_limit: Amount,
) -> Ruling {
  proved require current.is_settled()
  proved require every each in current.arrangements { is_current(each, each.booked, changes) }
  proved require at < changes.size
    and any each in current.arrangements { each.booked.id == changes[at].service }
  proved require increases_fit(changes)

  claim never panics
  claim result.service == changes[at].service
  claim every each in current.arrangements {
    if each.booked.id == changes[at].service {
      overlooks_nothing(result, changes, at, each.booked, terms)
    }
  }

  claim every id in result.loses {
    any lost in 0..current.arrangements.size {
      current.arrangements[lost].booked.id == id and current.statuses[lost] is not :usable
    }
  }

  claim if changes[at].what is :price_increase(_) {
    result.loses.size == 0
      and result.severity
        == if running_total(changes, at) > increase_limit.units { :significant } else { :minor }
  } else {
    result.severity is :superseded
      or result.severity
        == class_of(changes[at], result.loses, current.arrangements.map(each => each.booked), terms)
  }

  claim if result.severity is :significant | :access_lost {
    changes.sum(change => change.increase()) > increase_limit
      or any each in 0..current.arrangements.size {
        gives_some_ground(current.arrangements[each], current.statuses[each], terms)
      }
  }

  service = changes[at].service
  topic = changes[at].topic()
  if topic == :price { return rule_on_increase(changes, at, increase_limit) }

  changed_at = position_of(service, current.arrangements)
  changed = current.arrangements[changed_at]
  is_moot = topic == :times and changed.supply is :withdrawn
  if is_moot or find_last_word(changes, service, topic) != at {
    return Ruling { service, severity: :superseded }
  }

  lost = losses(current, changed_at, topic)
  own_grounds = if topic == :supply {
    substitute_grounds(changed, terms)
  } else {
    timing_grounds(changed, terms)
  }

  lost_grounds = lost.flat_map(each => grounds_if_lost(each, terms))
  loses = lost.map(each => each.booked.id)

  // The grounds that were gathered here are just those that `class_of` looks for.
  spec services = current.arrangements.map(each => each.booked)
  prove every ground: Ground {
    lost_grounds.has(ground) == lost.any(each => loss_gives(ground, each.booked, terms))
  }

  prove every each in lost {
    loses.has(each.booked.id) and any booked in services { identical(booked, each.booked) }
  }

  prove lost_grounds.has(:access_need_lost)
    == services.any(each => loses.has(each.id) and each.needs.size > 0)
  prove (lost_grounds.size > 0)
    == (lost_grounds.has(:access_need_lost) or lost_grounds.has(:main_service_lost))
  prove not own_grounds.has(:access_need_lost)
  prove if own_grounds.size > 0 {
    own_grounds.has(own_grounds[0]) and is_serious(changes[at], changed.booked, terms)
  }

  Ruling {
    service,
    severity: severity_of(own_grounds + lost_grounds),
    need_checks: if topic == :supply { check_needs(changed) } else { [] },
    loses,
  }
}
