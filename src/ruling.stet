// Classifies each change by all that it leads to, and not only by what it does to its own service.
import ./access { Fit, Measure, Name, Need }
import ./arrangement { Arrangement }
import ./booking { Dependency, Slot }
import ./changes { Change, Topic, find_last_word }
import ./holiday { Holiday, is_broken, position_of }
import ./knock_on { follow }
import ./money { Amount }
import ./outcome { Ground, grounds_if_lost, substitute_grounds, timing_grounds }
import ./terms { Terms }

// The last two allow cancellation without a fee.
pub type Severity = superseded | minor | significant | access_lost

pub data NeedCheck { need: Need, fit: Fit, measured: Measure? }

pub data Ruling {
  service: Name,
  severity: Severity,
  need_checks: List<NeedCheck> = [],  // A substitute has one for each of the service's needs.
  loses: List<Name> = [],             // The services that can't be used because of this change.
}

fn need_checks(changed: Arrangement) -> List<NeedCheck> {
  :substituted(substitute) = changed.supply else return []
  changed.booked.needs.map(need => NeedCheck {
    need,
    fit: substitute.survey.fit(need),
    measured: if need.must_be is :provided {
      none
    } else {
      substitute.survey.measurement(need.feature)
    },
  })
}

// New times can only break a connection's timing, and a substitute only its place.
fn holds(dependency: Dependency, topic: Topic, own: Slot, other: Slot) -> Bool {
  match topic {
    :times => dependency.is_on_time(own.period, other.period)
    :supply => dependency.is_in_place(own.places, other.places)
    :price => true
  }
}

// Says whether the change to the service `changed` broke the connection from `own` to `other`. If
// both ends have changed, one is excused when it's harmless alone and the other isn't.
fn is_to_blame(
  changed: Str,
  topic: Topic,
  dependency: Dependency,
  own: Arrangement,
  other: Arrangement,
) -> Bool {
  if not is_broken(dependency, own, other) or holds(dependency, topic, own.slot(), other.slot()) {
    return false
  }

  is_own_harmless = holds(dependency, topic, own.slot(), other.booked.slot())
  is_other_harmless = holds(dependency, topic, own.booked.slot(), other.slot())
  if changed == own.booked.id {
    is_other_harmless or not is_own_harmless
  } else {
    is_own_harmless or not is_other_harmless
  }
}

// Returns the services that are lost through the standing change to the service at `changed_at`.
fn losses(current: Holiday, changed_at: Size, topic: Topic) -> List<read Arrangement> {
  arrangements = current.arrangements
  changed = arrangements[changed_at]
  id = changed.booked.id

  is_taken_away = topic == :supply and (changed.supply is :withdrawn or changed.is_unsuitable())
  is_disconnected = changed.booked.depends_on.any(dependency => {
    other = arrangements[position_of(dependency.service, arrangements)]
    is_to_blame(id, topic, dependency, changed, other)
  })

  var has_failed = List.filled(arrangements.size, false)
  has_failed[changed_at] = is_taken_away or is_disconnected
  for at in current.dependents[changed_at] {
    has_failed[at] = arrangements[at].booked.depends_on.any(
      dependency => dependency.service == id
        and is_to_blame(id, topic, dependency, arrangements[at], changed)
    )
  }

  var lost = List<read Arrangement>()
  for at, is_lost in follow(current.dependents, has_failed) {
    if is_lost { lost.push(arrangements[at]) }
  }

  lost
}

fn severity_of(grounds: [Ground]) -> Severity {
  if grounds.has(:access_need_lost) { return :access_lost }
  if grounds.is_empty() { :minor } else { :significant }
}

// An increase is significant if it and those that were notified before it are over the limit.
fn rule_on_increase(changes: [Change], at: Size, limit: Amount) -> Ruling {
  var so_far: Amount = 0
  for other, change in changes {
    if (change.notified, other) <= (changes[at].notified, at) { so_far += change.increase() }
  }

  Ruling {
    service: changes[at].service,
    severity: if so_far > limit { :significant } else { :minor },
  }
}

// Rules on the change at position `at`.
pub fn Ruling.new(
  changes: [Change],
  at: Size,
  current: Holiday,
  terms: Terms,
  increase_limit: Amount,
) -> Ruling {
  service = changes[at].service
  topic = changes[at].topic()
  if topic == :price { return rule_on_increase(changes, at, increase_limit) }

  changed_at = position_of(service, current.arrangements)
  changed = current.arrangements[changed_at]
  is_moot = topic == :times and changed.supply is :withdrawn
  if is_moot or find_last_word(changes, service, topic) != at {
    return Ruling { service, severity: :superseded }
  }

  lost = losses(current, changed_at, topic)
  own_grounds = if topic == :supply {
    substitute_grounds(changed, terms)
  } else {
    timing_grounds(changed, terms)
  }

  Ruling {
    service,
    severity: severity_of(own_grounds + lost.flat_map(each => grounds_if_lost(each, terms))),
    need_checks: if topic == :supply { need_checks(changed) } else { [] },
    loses: lost.map(each => each.booked.id),
  }
}
