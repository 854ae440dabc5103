// The model's rules for each notice's class, and for the losses that it's blamed for.
import ../access { Fit, Name }
import ../ruling { Severity }
import ./answers { is_breached, is_over_limit }
import ./losses { Bond, bonds_of, fit_of, is_broken, is_gone, spread, states_of }
import ./world { Id, Notice, World }

// Returns the position of the notice that stands about a service's times, or else its supply.
fn World.standing(self, id: Id, is_retiming: Bool) -> Int? {
  var found: Int? = none
  for day in 1..=3 {
    for at, notice in @notices {
      if notice.says is :rise(_) or notice.to != id or notice.day != day { continue }
      if notice.says is :drop { found = none }
      if notice.is_retiming() == is_retiming { found = at }
    }
  }

  found
}

// Says whether the bond would break if these were the only notices.
fn World.breaks(self, bond: Bond, take notices: List<Notice>) -> Bool {
  is_broken(self, bond, states_of(World { ..self, notices }))
}

// The notice has to be one that stands.
fn World.is_blamed(self, notice: Notice, bond: Bond) -> Bool {
  states = states_of(self)
  (from, to) = bond.ends()
  if notice.to != from and notice.to != to { return false }
  if states[from].is_dropped or states[to].is_dropped { return false }

  far_end = if notice.to == from { to } else { from }
  at = @standing(far_end, notice.is_retiming()) else return @breaks(bond, [notice])
  is_excused = not @breaks(bond, [notice]) and @breaks(bond, [@notices[at]])
  @breaks(bond, [notice, @notices[at]]) and not is_excused
}

pub data ModelRuling { severity: Severity, loses: List<Name> = [], fits: List<Fit> = [] }

pub fn model_ruling(world: World, at: Int) -> ModelRuling {
  notice = world.notices[at]
  if notice.says is :rise(_) {
    earlier = world.notices.filter(each => each.day < notice.day)
      + world.notices[..at + 1].filter(each => each.day == notice.day)
    is_over = is_over_limit(world, earlier.sum(each => each.rise()))
    return ModelRuling { severity: if is_over { :significant } else { :minor } }
  }

  is_moot = notice.is_retiming() and states_of(world)[notice.to].is_dropped
  if is_moot or world.standing(notice.to, notice.is_retiming()) != at {
    return ModelRuling { severity: :superseded }
  }

  part = world.parts[notice.to]
  alone = part.state().after(notice.says, part)
  var lost = List.filled(4, false)
  lost[notice.to] = is_gone(alone, part)
  for bond in bonds_of(world) {
    if world.is_blamed(notice, bond) { lost[bond.ends().0] = true }
  }

  spread(world, edit lost)
  ids = List.filled_by(4, id => id).filter(id => lost[id])
  is_significant = is_breached(world.contract, part, alone)
    or ids.any(id => world.contract.main.has(world.parts[id].kind))
  ModelRuling {
    severity: if ids.any(id => not world.parts[id].needs.is_empty()) {
      :access_lost
    } else if is_significant {
      :significant
    } else {
      :minor
    },
    loses: ids.map(id => Name("{id}")),
    fits: if alone.swap is some(swap) {
      part.needs.keys().map(each => fit_of(swap, each))
    } else {
      []
    },
  }
}
