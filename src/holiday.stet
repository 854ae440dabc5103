// The whole holiday as it now stands, and which of its services the travelers can still use.
import ./access { Name, is_known_to_meet }
import ./arrangement { Arrangement, is_current, period_now, places_now, supply_now }
import ./booking { Dependency, Service, has_unique_ids, is_booked, meets_in_place, meets_in_time }
import ./connection { Connection, shares_too_few, waits_too_long }
import ./changes { Change, increases_fit, is_last_word }
import ./dossier { was_connected }
import ./knock_on { follow, list_dependents, relies_on }
import ./ruled_out { is_ruled_out, is_ruled_out_spec }
import ./time_away { is_moved_by }

pub type Status =
  | usable
  | withdrawn
  | unsuitable          // Its substitute isn't known to meet every confirmed need.
  | disconnected(Name)  // It no longer meets this service, or this journey rules it out.
  | cut_off(Name)       // It depends on this service, whose loss took it too.

// Each list is in the order of the booking's services.
pub data Holiday {
  arrangements: List<Arrangement>,
  dependents: List<List<Size>>,
  statuses: List<Status>,
}

// The change withdraws the service, or offers a substitute that isn't known to meet a need.
pub spec fn takes_away(change: Change, service: Service) -> Bool {
  change.service == service.id and match change.what {
    :withdrawal => true
    :substitution(substitute) => any need in service.needs {
      not is_known_to_meet(need, substitute.survey)
    }
    :new_times(_) | :price_increase(_) => false
  }
}

// A notice that takes the service away still stands.
pub spec fn is_taken_away(service: Service, changes: [Change]) -> Bool {
  any at in 0..changes.size {
    takes_away(changes[at], service) and is_last_word(changes, at)
  }
}

// The service depends on `other` and no longer connects with it, or `other` is a journey that keeps
// the traveler from it.
pub spec fn misses(service: Service, other: Service, changes: [Change]) -> Bool {
  opaque

  own_period = period_now(service, changes)
  other_period = period_now(other, changes)
  own_places = places_now(service, changes)
  other_places = places_now(other, changes)
  is_ruled_out_spec(service, other, changes) or any dependency in service.depends_on {
    dependency.service == other.id
      and not (meets_in_time(dependency, own_period, other_period)
        and not waits_too_long(dependency, service, other, own_period, other_period)
        and meets_in_place(dependency, own_places, other_places)
        and not shares_too_few(dependency, service, other, own_places, other_places))
  }
}

pub proof fn moving_together_keeps_connections(
  micros: Int,
  service: Service,
  services: [Service],
  changes: [Change],
) {
  require has_unique_ids(services) and was_connected(service, services)
  require is_moved_by(micros, service, changes) and supply_now(service, changes) is :as_booked
  require every other in services {
    is_moved_by(micros, other, changes) and supply_now(other, changes) is :as_booked
  }

  claim every other in services { not misses(service, other, changes) }
}

// No member of the group is taken away, misses a connection, or depends on a service outside it.
// Speaking of a group covers services that depend on each other in a circle.
pub spec fn is_undisturbed(group: [Bool], services: [Service], changes: [Change]) -> Bool {
  group.size == services.size and every at in 0..services.size {
    if group[at] {
      not is_taken_away(services[at], changes) and every other in 0..services.size {
        not misses(services[at], services[other], changes)
          and (group[other] or not relies_on(services[at], services[other]))
      }
    }
  }
}

// The reason that's given for losing the service at `at` is true.
pub spec fn has_true_reason(
  statuses: [Status],
  at: Int,
  services: [Service],
  changes: [Change],
) -> Bool {
  require 0 <= at < services.size and statuses.size == services.size

  service = services[at]
  match statuses[at] {
    :usable => true
    :withdrawn => supply_now(service, changes) is :withdrawn
    :unsuitable =>
      supply_now(service, changes) is :substituted(_) and is_taken_away(service, changes)
    :disconnected(id) => any other in services {
      other.id == id and misses(service, other, changes)
    }
    :cut_off(id) => any other in 0..services.size {
      services[other].id == id
        and relies_on(service, services[other])
        and statuses[other] is not :usable
    }
  }
}

// Every member of the group is said to be lost along with a member, so none of their reasons leads
// to anything that a supplier did.
pub spec fn blames_itself(group: [Bool], statuses: [Status], services: [Service]) -> Bool {
  group.size == services.size and statuses.size == services.size and every at in 0..services.size {
    if group[at] {
      any other in 0..services.size {
        group[other] and statuses[at] == :cut_off(services[other].id)
      }
    }
  }
}

pub fn position_of(id: Str, arrangements: [Arrangement]) -> Size {
  proved require any each in arrangements { each.booked.id == id }

  claim never panics
  claim result < arrangements.size and arrangements[result].booked.id == id

  arrangements.find_where(arrangement => arrangement.booked.id == id)
    else panic("a checked dossier names only booked services")
}

// A withdrawn service has no times or places, so its dependents are cut off and not disconnected.
pub fn is_broken(dependency: Dependency, own: Arrangement, other: Arrangement) -> Bool {
  connection = Connection { dependency, own: own.booked, other: other.booked }
  own.supply is not :withdrawn
    and other.supply is not :withdrawn
    and not connection.holds(own.slot(), other.slot())
}

// One of `own`'s connections with `other` is broken, or `other` keeps the traveler from it.
spec fn has_parted(own: Arrangement, other: Arrangement) -> Bool {
  is_ruled_out(own, other) or any dependency in own.booked.depends_on {
    dependency.service == other.booked.id and is_broken(dependency, own, other)
  }
}

// The lists line up, and whatever is taken away, disconnected or cut off is marked as lost.
pub spec fn Holiday.is_settled(self) -> Bool {
  size = @arrangements.size
  @dependents.size == size
    and @statuses.size == size
    and @arrangements.all(own => is_linked(own.booked, @arrangements))
    and has_unique_ids(@arrangements.map(each => each.booked))
    and every at, own in @arrangements {
      (@statuses[at] is not :usable
          or (own.supply is not :withdrawn
            and not own.is_unsuitable()
            and every other in @arrangements { not has_parted(own, other) }))
        and every next in @dependents[at] {
          next < size
            and next != at
            and (@statuses[at] is :usable or @statuses[next] is not :usable)
        }
    }
}

// All that the service depends on is among the arrangements.
pub spec fn is_linked(service: Service, arrangements: [Arrangement]) -> Bool {
  every dependency in service.depends_on {
    any other in arrangements { other.booked.id == dependency.service }
  }
}

// Returns a service's status, supposing that nothing that it depends on is lost.
fn own_status(own: Arrangement, arrangements: [Arrangement]) -> Status {
  proved require is_linked(own.booked, arrangements)

  claim never panics
  claim match result {
    :usable => own.supply is not :withdrawn and not own.is_unsuitable()
    :withdrawn => own.supply is :withdrawn
    :unsuitable => own.is_unsuitable()
    :disconnected(id) => any other in arrangements {
      other.booked.id == id and has_parted(own, other)
    }
    :cut_off(_) => false
  }

  claim if result is :usable and has_unique_ids(arrangements.map(each => each.booked)) {
    every other in arrangements { not has_parted(own, other) }
  }

  if own.supply is :withdrawn { return :withdrawn }
  if own.is_unsuitable() { return :unsuitable }

  for dependency in own.booked.depends_on {
    other = arrangements[position_of(dependency.service, arrangements)]
    if is_broken(dependency, own, other) { return :disconnected(dependency.service) }
  }

  journey = arrangements.first_where(other => is_ruled_out(own, other)) else return :usable
  :disconnected(journey.booked.id)
}

fn arrange(services: [Service], changes: [Change]) -> List<Arrangement> {
  proved require increases_fit(changes)

  claim never panics
  claim result.size == services.size
  claim every at in 0..services.size { is_current(result[at], services[at], changes) }
  claim identical(result.map(each => each.booked), services)

  // What can be seen in the arrangements is what the rules say in terms of the notices.
  claim every at in 0..services.size {
    is_taken_away(services[at], changes)
      == (result[at].supply is :withdrawn or result[at].is_unsuitable())
  }

  claim every at in 0..services.size {
    every other in 0..services.size {
      has_parted(result[at], result[other])
        == (misses(services[at], services[other], changes)
          and result[at].supply is not :withdrawn
          and result[other].supply is not :withdrawn)
    }
  }

  services.map(service => Arrangement(service, changes))
}

// The services and changes have to be those of a checked dossier.
pub fn Holiday.new(services: [Service], changes: [Change]) -> Holiday {
  proved require has_unique_ids(services)
  proved require every service in services { not relies_on(service, service) }
  proved require every service in services {
    every dependency in service.depends_on { is_booked(dependency.service, services) }
  }

  proved require increases_fit(changes)

  claim never panics
  claim result.is_settled()
  claim result.arrangements.size == services.size and result.statuses.size == services.size
  claim every at in 0..services.size { identical(result.arrangements[at].booked, services[at]) }
  claim every at in 0..services.size { is_current(result.arrangements[at], services[at], changes) }
  claim every at in 0..services.size {
    if is_taken_away(services[at], changes) { result.statuses[at] is not :usable }
  }

  claim every other in 0..services.size {
    every at in 0..services.size {
      if relies_on(services[at], services[other]) and result.statuses[other] is not :usable {
        result.statuses[at] is not :usable
      }
    }
  }

  claim every other in 0..services.size {
    every at in 0..services.size {
      if misses(services[at], services[other], changes) { result.statuses[at] is not :usable }
    }
  }

  claim every group: List<Bool> {
    if is_undisturbed(group, services, changes) {
      every at in 0..services.size {
        if group[at] { result.statuses[at] is :usable }
      }
    }
  }

  claim every at in 0..services.size { has_true_reason(result.statuses, at, services, changes) }
  claim every group: List<Bool> {
    if blames_itself(group, result.statuses, services) { not group.has(true) }
  }

  arrangements = arrange(services, changes)
  dependents = list_dependents(services)
  own_statuses = arrangements.map(own => own_status(own, arrangements))
  prove every at in 0..services.size {
    if own_statuses[at] is not :usable {
      is_taken_away(services[at], changes)
        or any other in 0..services.size { misses(services[at], services[other], changes) }
    }
  }

  fates = follow(dependents, own_statuses.map(status => status is not :usable))
  statuses = List.filled_by(services.size, at => {
    if fates[at] is :lost_with(other) {
      Status.cut_off(services[other].id)
    } else {
      own_statuses[at]
    }
  })

  Holiday { arrangements, dependents, statuses }
}
