// The whole holiday as it now stands, and which of its services the travelers can still use.
import ./access { Name, is_known_to_meet }
import ./arrangement { Arrangement, is_current }
import ./booking { Dependency, Service }
import ./changes { Change, is_last_word }
import ./knock_on { follow, list_dependents, relies_on }

pub type Status =
  | usable
  | withdrawn
  | unsuitable          // Its substitute isn't known to meet every confirmed need.
  | disconnected(Name)  // It no longer meets this service, in time or in place.
  | cut_off(Name)       // It depends on this service, which is lost.

// Each list is in the order of the booking's services.
pub data Holiday {
  arrangements: List<Arrangement>,
  dependents: List<List<Size>>,
  statuses: List<Status>,
}

// The change withdraws the service, or offers a substitute that isn't known to meet a need.
pub spec fn takes_away(change: Change, service: Service) -> Bool {
  change.service == service.id and match change.what {
    :withdrawal => true
    :substitution(substitute) => any need in service.needs {
      not is_known_to_meet(need, substitute.survey)
    }
    :new_times(_) | :price_increase(_) => false
  }
}

// A notice that takes the service away still stands.
pub spec fn is_taken_away(service: Service, changes: [Change]) -> Bool {
  any at in 0..changes.size {
    takes_away(changes[at], service) and is_last_word(changes, at)
  }
}

pub fn position_of(id: Str, arrangements: [Arrangement]) -> Size {
  arrangements.find_where(arrangement => arrangement.booked.id == id)
    else panic("a checked dossier names only booked services")
}

// A withdrawn service has no times or places, so its dependents are cut off and not disconnected.
pub fn is_broken(dependency: Dependency, own: Arrangement, other: Arrangement) -> Bool {
  own.supply is not :withdrawn
    and other.supply is not :withdrawn
    and not dependency.connects(own.slot(), other.slot())
}

// Returns a service's status, supposing that nothing that it depends on is lost.
fn own_status(own: Arrangement, arrangements: [Arrangement]) -> Status {
  if own.supply is :withdrawn { return :withdrawn }
  if own.is_unsuitable() { return :unsuitable }

  for dependency in own.booked.depends_on {
    other = arrangements[position_of(dependency.service, arrangements)]
    if is_broken(dependency, own, other) { return :disconnected(dependency.service) }
  }

  :usable
}

fn lost_dependency(service: Service, arrangements: [Arrangement], is_lost: [Bool]) -> Name {
  dependency = service.depends_on.first_where(
    each => is_lost[position_of(each.service, arrangements)]
  ) else panic("a loss only spreads along a dependency")
  dependency.service
}

// The services and changes have to be those of a checked dossier.
pub fn Holiday.new(services: [Service], changes: [Change]) -> Holiday {
  claim result.arrangements.size == services.size and result.statuses.size == services.size
  claim every at in 0..services.size { identical(result.arrangements[at].booked, services[at]) }
  claim every at in 0..services.size { is_current(result.arrangements[at], services[at], changes) }
  claim every at in 0..services.size {
    if is_taken_away(services[at], changes) { result.statuses[at] is not :usable }
  }

  claim every other in 0..services.size {
    every at in 0..services.size {
      if relies_on(services[at], services[other]) and result.statuses[other] is not :usable {
        result.statuses[at] is not :usable
      }
    }
  }

  arrangements = services.map(service => Arrangement(service, changes))
  dependents = list_dependents(services)
  own_statuses = arrangements.map(own => own_status(own, arrangements))
  is_lost = follow(dependents, own_statuses.map(status => status is not :usable))
  statuses = List.filled_by(services.size, at => {
    if is_lost[at] and own_statuses[at] is :usable {
      Status.cut_off(lost_dependency(services[at], arrangements, is_lost))
    } else {
      own_statuses[at]
    }
  })

  Holiday { arrangements, dependents, statuses }
}
