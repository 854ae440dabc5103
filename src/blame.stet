// Which services are lost through one change, as opposed to any other.
import ./arrangement { Arrangement }
import ./booking { Dependency }
import ./changes { Topic }
import ./connection { Connection }
import ./holiday { Holiday, is_broken }
import ./knock_on { follow, is_out_of_reach }
import ./ruled_out { is_ruled_out, times_clash }
import ./time_away { is_plainly_clear, times_of }

// A service misses another if their connection is broken, or the other is a journey that rules it
// out.
type Way = connection(read Dependency) | journey

// One way in which the service `own` might miss `other`.
data Risk { own: read Arrangement, other: read Arrangement, way: Way }

// Which of the two services a change is to.
type End = own | other

fn Risk.is_missed(self) -> Bool {
  match @way {
    :connection(dependency) => is_broken(dependency, @own, @other)
    :journey => is_ruled_out(@own, @other)
  }
}

// Says whether it would be missed after just the changes on this topic, to both services or to
// `only` one. New times can break a connection's timing or rule a service out, and a substitute can
// only break a connection's place.
fn Risk.is_missed_after(self, topic: Topic, only: End? = none) -> Bool {
  own_times = if only == :other { times_of(@own).unmoved() } else { times_of(@own) }
  other_times = if only == :own { times_of(@other).unmoved() } else { times_of(@other) }
  :connection(dependency) =
    @way else return topic == :times and times_clash(@own.booked.kind, own_times, other_times)

  connection = Connection { dependency, own: @own.booked, other: @other.booked }
  match topic {
    :times => not connection.is_on_time(own_times.now, other_times.now)
    :supply => not connection.is_in_place(
      if only == :other { @own.booked.places } else { @own.slot().places },
      if only == :own { @other.booked.places } else { @other.slot().places },
    )
    :price => false
  }
}

// If both ends have changed, one is excused when it's harmless alone and the other isn't.
fn Risk.is_blamed_on(self, end: End, topic: Topic) -> Bool {
  claim if result { @is_missed() }

  far_end: End = if end is :own { :other } else { :own }
  @is_missed()
    and @is_missed_after(topic)
    and (@is_missed_after(topic, only: end) or not @is_missed_after(topic, only: far_end))
}

// Says whether `own` misses one of `others`, in either way, and the change at this end is to blame.
fn misses_one_of(own: Arrangement, others: [Arrangement], end: End, topic: Topic) -> Bool {
  if topic == :times
      and others.any(other => Risk { own, other, way: :journey }.is_blamed_on(end, topic)) {
    return true
  }

  own.booked.depends_on.any(
    dependency => others.first_where(each => each.booked.id == dependency.service) is some(other)
      and Risk { own, other, way: :connection(dependency) }.is_blamed_on(end, topic)
  )
}

// Lists the services that could fail through a change, so that no time is spent on the rest.
fn suspects(current: Holiday, changed_at: Size, topic: Topic) -> List<Size> {
  proved require current.is_settled()
  proved require changed_at < current.arrangements.size

  claim never panics
  claim every at in result { at < current.arrangements.size }

  changed = current.arrangements[changed_at]
  var found = [changed_at] + current.dependents[changed_at]
  if topic != :times or not changed.is_running_journey() { return found }

  for at, each in current.arrangements {
    if current.statuses[at] is not :usable and not is_plainly_clear(each, changed) {
      found.push(at)
    }
  }

  found
}

// Returns the services that are lost through the standing change to the service at `changed_at`.
pub fn losses(current: Holiday, changed_at: Size, topic: Topic) -> List<read Arrangement> {
  spec own = current.arrangements[changed_at]

  proved require current.is_settled()
  proved require changed_at < current.arrangements.size

  claim never panics
  claim if topic == :supply and (own.supply is :withdrawn or own.is_unsuitable()) {
    any each in result { identical(each, own) }
  }

  claim every each in result {
    any at in 0..current.arrangements.size {
      identical(each, current.arrangements[at]) and current.statuses[at] is not :usable
    }
  }

  arrangements = current.arrangements
  changed = arrangements[changed_at]
  loses_own_service = topic == :supply and (changed.supply is :withdrawn or changed.is_unsuitable())

  var has_failed = List.filled(arrangements.size, false)
  has_failed[changed_at] = loses_own_service
  for at in suspects(current, changed_at, topic) {
    invariant if loses_own_service { has_failed[changed_at] }

    // The changed service can have come to miss any other. The rest can only have come to miss it.
    has_failed[at] = has_failed[at]
      or if at == changed_at {
        misses_one_of(changed, arrangements, :own, topic)
      } else {
        misses_one_of(arrangements[at], arrangements[changed_at..=changed_at], :other, topic)
      }
  }

  if not has_failed.has(true) { return [] }

  // Nothing that's usable has failed, so the loss can't reach any of it.
  spec usable = current.statuses.map(status => status is :usable)
  prove is_out_of_reach(usable, current.dependents, has_failed)
  var lost = List<read Arrangement>()
  for at, fate in follow(current.dependents, has_failed) {
    invariant if changed_at < at and loses_own_service {
      any each in lost { identical(each, own) }
    }

    if fate is not :kept { lost.push(arrangements[at]) }
  }

  lost
}
