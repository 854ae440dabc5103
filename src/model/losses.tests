// The model's rules for which services are lost, and how much of a stay is left.
import ../access { Fit }
import ./world { Feature, Id, Part, State, Swap, Tie, World, spare }

// Replays the notices day by day.
pub fn states_of(world: World) -> List<State> {
  var states = world.parts.map(part => part.state())
  for notice in world.notices.sorted_by(each => each.day) {
    states[notice.to] = states[notice.to].after(notice.says, world.parts[notice.to])
  }

  states
}

pub fn fit_of(swap: Swap, feature: Feature) -> Fit {
  is_met = match feature {
    :door => swap.door.map(width => width != 84)
    :step => swap.step.map(height => height != 86)
    :hoist => swap.hoist
  }

  if is_met is none { :unknown } else if is_met == true { :met } else { :not_met }
}

pub fn is_gone(state: State, part: Part) -> Bool {
  state.is_dropped
    or (state.swap is some(swap) and part.needs.any(each => fit_of(swap, each) != :met))
}

fn Tie.is_late(self, own: State, other: State) -> Bool { spare(@timing, own, other) < @gap }

fn World.is_apart(self, tie: Tie, own: State, other: State) -> Bool {
  booked = @parts[tie.from].towns & @parts[tie.to].towns
  tie.same_place and (own.towns & other.towns).count_ones() < booked.count_ones()
}

fn World.is_left_waiting(self, tie: Tie, own: State, other: State) -> Bool {
  if tie.timing is :during | :any_time { return false }

  wait = spare(tie.timing, own, other)
  if tie.max_wait is some(longest) { return wait > longest }

  (from, to) = (@parts[tie.from], @parts[tie.to])
  longer_by = wait - spare(tie.timing, from.state(), to.state())
  from.kind is :transfer and to.kind is not :stay and longer_by * @pace.minutes > 180
}

fn State.ticks(self) -> List<Int> { List.filled_by(@end - @start, n => @start + n) }

fn State.overlaps(self, other: State) -> Bool { @ticks().any(tick => other.ticks().has(tick)) }

// Lists the ticks of a service that a journey takes by its late end, and by its early start.
fn World.ticks_away(self, id: Id, journey: Id, states: [State]) -> (List<Int>, List<Int>) {
  (booked, now) = (@parts[journey].state(), states[journey])
  if @parts[journey].kind is not :travel or now.is_dropped { return ([], []) }

  (was, own) = (@parts[id].state(), states[id])
  moves = [own.start - was.start, own.end - was.end]
  smaller = min(moves[0].abs(), moves[1].abs())
  from = booked.end + if moves.all(by => by > 0) { smaller } else { 0 }
  until = booked.start - if moves.all(by => by < 0) { smaller } else { 0 }
  late = own.ticks().filter(tick => was.end > booked.end and from <= tick < now.end)
  early = own.ticks().filter(tick => was.start < booked.start and now.start <= tick < until)
  (late, early)
}

fn World.is_unreached(self, stay: Id, journey: Id, states: [State]) -> Bool {
  (room, trip) = (@parts[stay].state(), @parts[journey].state())
  margins = [trip.start - room.start, room.end - trip.end]
  if margins.all(ticks => ticks * @pace.minutes > 24 * 60) { return false }

  leads_to = trip.start + trip.end < room.start + room.end
  is_missed = [(room, trip), (states[stay], states[journey])].map(((own, other)) => if leads_to {
    other.end >= own.end
  } else {
    other.start <= own.start
  })

  is_missed[1] and not is_missed[0]
}

// One service can miss another that it's tied to, or any journey.
pub type Bond = tie(Tie) | journey(from: Id, to: Id)

pub fn Bond.ends(self) -> (Id, Id) {
  match self {
    :tie(tie) => (tie.from, tie.to)
    :journey(from, to) => (from, to)
  }
}

pub fn bonds_of(world: World) -> List<Bond> {
  var bonds = world.ties().map(tie => Bond.tie(tie))
  for from in 0..=3 {
    for to in 0..=3 {
      if to != from and world.parts[to].kind is :travel { bonds.push(:journey(from, to)) }
    }
  }

  bonds
}

pub fn is_broken(world: World, bond: Bond, states: [State]) -> Bool {
  (from, to) = bond.ends()
  (own, other) = (states[from], states[to])
  if bond is :tie(tie) {
    return tie.is_late(own, other)
      or world.is_left_waiting(tie, own, other)
      or world.is_apart(tie, own, other)
  }

  (late, early) = world.ticks_away(from, to, states)
  is_new_overlap =
    own.overlaps(other) and not world.parts[from].state().overlaps(world.parts[to].state())
  not other.is_dropped and match world.parts[from].kind {
    :stay => max(late.size, early.size) == own.ticks().size or world.is_unreached(from, to, states)
    :travel => late.size > 0 or early.size > 0
    :transfer | :excursion => late.size > 0 or early.size > 0 or is_new_overlap
  }
}

pub fn ticks_left(world: World, id: Id, states: [State]) -> Int {
  var left = states[id].ticks()
  for journey in 0..=3 {
    (late, early) = world.ticks_away(id, journey, states)
    left.retain(tick => not late.has(tick) and not early.has(tick))
  }

  left.size
}

pub fn spread(world: World, edit lost: List<Bool>) {
  ties = world.ties()
  for _ in 0..4 {
    for tie in ties {
      if lost[tie.to] { lost[tie.from] = true }
    }
  }
}

pub fn losses_in(world: World) -> List<Bool> {
  states = states_of(world)
  var lost = List.filled_by(4, id => is_gone(states[id], world.parts[id]))
  for bond in bonds_of(world) {
    if is_broken(world, bond, states) { lost[bond.ends().0] = true }
  }

  spread(world, edit lost)
  lost
}
