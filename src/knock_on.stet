// Follows the loss of some services to all that depend on them. A service is known here by its
// position in the booking.
import ./booking { Service }

pub fn relies_on(service: Service, other: Service) -> Bool {
  claim result == service.depends_on.map(dependency => dependency.service).has(other.id)

  service.depends_on.any(dependency => dependency.service == other.id)
}

// Lists, for each service, those that depend on it directly.
pub fn list_dependents(services: [Service]) -> List<List<Size>> {
  claim result.size == services.size
  claim every other in 0..services.size {
    every at in result[other] {
      at < services.size and relies_on(services[at], services[other])
    }
  }

  claim every other in 0..services.size {
    every at in 0..services.size {
      if relies_on(services[at], services[other]) { result[other].has(at) }
    }
  }

  services.map(other => {
    var dependents = List<Size>()
    for at, service in services {
      if relies_on(service, other) { dependents.push(at) }
    }

    dependents
  })
}

// What becomes of a service. `lost_with` names the one that the loss reached it from.
pub type Fate = kept | failed | lost_with(Size)

spec fn has_spread(dependents: [List<Size>], fates: [Fate], at: Int) -> Bool {
  require 0 <= at < dependents.size

  every next in dependents[at] { next < fates.size and fates[next] is not :kept }
}

// No member of the group fails by itself, or depends on a service outside it.
pub spec fn is_out_of_reach(group: [Bool], dependents: [List<Size>], has_failed: [Bool]) -> Bool {
  group.size == dependents.size and group.size == has_failed.size and every at in 0..group.size {
    if group[at] {
      not has_failed[at]
    } else {
      every next in dependents[at] { next < group.size and not group[next] }
    }
  }
}

// Each lost service has failed by itself, or names a lost one that it depends on.
spec fn all_have_causes(fates: [Fate], dependents: [List<Size>], has_failed: [Bool]) -> Bool {
  fates.size == dependents.size and fates.size == has_failed.size and every at in 0..fates.size {
    (fates[at] is :failed) == has_failed[at]
      and if fates[at] is :lost_with(other) {
        other < fates.size and fates[other] is not :kept and dependents[other].has(at)
      }
  }
}

spec fn has_none_lost(group: [Bool], fates: [Fate]) -> Bool {
  group.size == fates.size and every at in 0..group.size { not group[at] or fates[at] is :kept }
}

// Any member of the group that's lost was lost with another member.
spec fn names_only_members(group: [Bool], fates: [Fate]) -> Bool {
  group.size == fates.size and every at in 0..group.size {
    not group[at]
      or fates[at] is :kept
      or (fates[at] is :lost_with(other) and other < group.size and group[other])
  }
}

// Returns each service's fate, given those that fail by themselves. Services may depend on each
// other in a circle.
pub fn follow(dependents: [List<Size>], has_failed: [Bool]) -> List<Fate> {
  require has_failed.size == dependents.size
  proved require every list in dependents {
    every next in list { next < dependents.size }
  }

  claim never panics
  claim terminates
  claim result.size == has_failed.size
  claim every at in 0..result.size {
    if has_failed[at] { result[at] is :failed }
  }

  claim every at in 0..result.size {
    if result[at] is not :kept { has_spread(dependents, result, at) }
  }

  // Nothing is lost without cause. The first claim also rules out a circle that loses itself.
  claim every group: List<Bool> {
    if is_out_of_reach(group, dependents, has_failed) { has_none_lost(group, result) }
  }

  claim all_have_causes(result, dependents, has_failed)

  // The causes that are named never go in a circle.
  claim every group: List<Bool> {
    if names_only_members(group, result) { has_none_lost(group, result) }
  }

  var fates = has_failed.map(failed => if failed { Fate.failed } else { Fate.kept })
  var pending = List<Size>()
  for at, failed in has_failed {
    if failed { pending.push(at) }
  }

  while pending.pop() is some(at) {
    decreases pending.size + fates.count(each => each is :kept)

    // Each loss has been passed on, or is waiting to be. So when none are waiting, all have been.
    invariant every lost in 0..fates.size {
      if fates[lost] is not :kept { pending.has(lost) or has_spread(dependents, fates, lost) }
    }

    invariant every waiting in pending { waiting < fates.size and fates[waiting] is not :kept }
    invariant all_have_causes(fates, dependents, has_failed)

    spec left = pending.size + fates.count(each => each is :kept)
    for done, next in dependents[at] {
      invariant pending.size + fates.count(each => each is :kept) == left
      invariant fates[at] is not :kept
      invariant all_have_causes(fates, dependents, has_failed)
      invariant every lost in 0..fates.size {
        if fates[lost] is not :kept and lost != at {
          pending.has(lost) or has_spread(dependents, fates, lost)
        }
      }

      invariant every seen in dependents[at][..done] {
        seen < fates.size and fates[seen] is not :kept
      }

      if fates[next] is :kept {
        fates[next] = :lost_with(at)
        pending.push(next)
      }
    }
  }

  fates
}
