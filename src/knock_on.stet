// Follows the loss of some services to all that depend on them. A service is known here by its
// position in the booking.
import ./booking { Service }

pub fn relies_on(service: Service, other: Service) -> Bool {
  claim result == service.depends_on.map(dependency => dependency.service).has(other.id)

  service.depends_on.any(dependency => dependency.service == other.id)
}

// Lists, for each service, those that depend on it directly.
pub fn list_dependents(services: [Service]) -> List<List<Size>> {
  claim result.size == services.size
  claim every other in 0..services.size {
    every at in result[other] {
      at < services.size and relies_on(services[at], services[other])
    }
  }

  claim every other in 0..services.size {
    every at in 0..services.size {
      if relies_on(services[at], services[other]) { result[other].has(at) }
    }
  }

  services.map(other => {
    var dependents = List<Size>()
    for at, service in services {
      if relies_on(service, other) { dependents.push(at) }
    }

    dependents
  })
}

spec fn has_spread(dependents: [List<Size>], is_lost: [Bool], at: Int) -> Bool {
  require 0 <= at < dependents.size

  every next in dependents[at] { next < is_lost.size and is_lost[next] }
}

// No member of the group fails by itself, or depends on a service outside it.
pub spec fn is_out_of_reach(group: [Bool], dependents: [List<Size>], has_failed: [Bool]) -> Bool {
  group.size == dependents.size and group.size == has_failed.size and every at in 0..group.size {
    if group[at] {
      not has_failed[at]
    } else {
      every next in dependents[at] { next < group.size and not group[next] }
    }
  }
}

// Each lost service has failed by itself, or depends on one that's lost.
spec fn all_have_causes(is_lost: [Bool], dependents: [List<Size>], has_failed: [Bool]) -> Bool {
  is_lost.size == dependents.size
    and is_lost.size == has_failed.size
    and every at in 0..is_lost.size {
      if is_lost[at] and not has_failed[at] {
        any other in 0..is_lost.size { is_lost[other] and dependents[other].has(at) }
      }
    }
}

spec fn has_none_of(group: [Bool], is_lost: [Bool]) -> Bool {
  group.size == is_lost.size and every at in 0..group.size { not (group[at] and is_lost[at]) }
}

// Returns whether each service is lost, given those that fail by themselves. Services may depend
// on each other in a circle.
pub fn follow(dependents: [List<Size>], has_failed: [Bool]) -> List<Bool> {
  require has_failed.size == dependents.size
  proved require every list in dependents {
    every next in list { next < dependents.size }
  }

  claim never panics
  claim terminates
  claim result.size == has_failed.size
  claim every at in 0..result.size {
    if has_failed[at] { result[at] }
  }

  claim every at in 0..result.size {
    if result[at] { has_spread(dependents, result, at) }
  }

  // Nothing is lost without cause. The first claim also rules out a circle that loses itself.
  claim every group: List<Bool> {
    if is_out_of_reach(group, dependents, has_failed) { has_none_of(group, result) }
  }

  claim all_have_causes(result, dependents, has_failed)

  var is_lost = copy has_failed, pending = List<Size>()
  for at, failed in has_failed {
    if failed { pending.push(at) }
  }

  while pending.pop() is some(at) {
    decreases pending.size + is_lost.count(each => not each)

    // Each loss has been passed on, or is waiting to be. So when none are waiting, all have been.
    invariant every lost in 0..is_lost.size {
      if is_lost[lost] { pending.has(lost) or has_spread(dependents, is_lost, lost) }
    }

    invariant every waiting in pending { waiting < is_lost.size and is_lost[waiting] }
    invariant all_have_causes(is_lost, dependents, has_failed)

    spec left = pending.size + is_lost.count(each => not each)
    for done, next in dependents[at] {
      invariant pending.size + is_lost.count(each => not each) == left
      invariant is_lost[at]
      invariant all_have_causes(is_lost, dependents, has_failed)
      invariant every lost in 0..is_lost.size {
        if is_lost[lost] and lost != at {
          pending.has(lost) or has_spread(dependents, is_lost, lost)
        }
      }

      invariant every seen in dependents[at][..done] { seen < is_lost.size and is_lost[seen] }

      if not is_lost[next] {
        prove dependents[at].has(next)
        is_lost[next] = true
        pending.push(next)
      }
    }
  }

  is_lost
}
