// Compares `assess` with a plain model, on holidays of four services. The model works in whole
// hours and cents, and calls none of the library's rules.
import ./access { Survey }
import ./assessment { assess }
import ./booking { Booking, Dependency, Service }
import ./changes { Alteration, Change, Substitute }
import ./dossier { Dossier }
import ./money { Money }
import ./samples { change, date, hours, need, usual_terms }
import ./terms { Kind }

type Id = Int where 0 <= it <= 3
type Cents = Int where 0 <= it <= 1000
type Width = Int where 84 <= it <= 86
type Shift = Int where -14 <= it <= 14
type Length = Int where 1 <= it <= 6
type Gap = Int where 0 <= it <= 6
type Day = Int where 1 <= it <= 3
type DaysLeft = Int where -2 <= it <= 80

// Service n is booked in one town, for four hours from hour 10 × n. A need is for a width of 85.
data Part { kind: Kind, cents: Cents, has_need: Bool }
data Link { from: Id, to: Id, gap: Gap?, same_place: Bool }
data Notice { to: Id, day: Day, says: Says }

type Says =
  | swap(width: Width?, worth: Cents, is_elsewhere: Bool)
  | drop
  | move(shift: Shift, length: Length)
  | rise(u8)

data World {
  parts: [Part; 4],
  links: List<Link>,
  notices: List<Notice>,
  paid: Cents,
  days_left: DaysLeft,
}

fn service_of(world: World, id: Int) -> Service {
  part = world.parts[id]
  Service {
    id: "{id}",
    kind: part.kind,
    price: Money.units(part.cents),
    places: ["here"],
    period: hours(10 * id, 10 * id + 4),
    needs: if part.has_need { [need("width", :at_least(85))] } else { [] },
    depends_on: world.links
      .filter(link => link.from == id and link.to != id)
      .map(link => Dependency {
        service: "{link.to}",
        timing: if link.gap is none { :any_time } else if link.to < id { :after } else { :before },
        gap_minutes: 60 * (link.gap else 0),
        same_place: link.same_place,
      }),
  }
}

fn change_of(notice: Notice) -> Change {
  what: Alteration = match notice.says {
    :swap(width, worth, is_elsewhere) => {
      var survey = Survey {}
      if width is some(known) { survey.measurements["width"] = some(access.Figure(known)) }
      place = if is_elsewhere { "there" } else { "here" }
      :substitution(Substitute { worth: Money.units(worth), places: [place], survey })
    }
    :drop => :withdrawal
    :move(shift, length) =>
      :new_times(hours(10 * notice.to + shift, 10 * notice.to + shift + length))
    :rise(cents) => :price_increase(Money.units(cents))
  }

  change("{notice.to}", what, "2027-01-0{notice.day}")
}

fn dossier_of(world: World) -> Dossier {
  departure = date("2027-06-12")
  Dossier {
    assessed_on: departure.plus_days(-world.days_left) else panic("it's in the same year"),
    booking: Booking {
      reference: "model",
      currency: "GBP",
      departure,
      paid: Money.units(world.paid),
      services: List.filled_by(4, id => service_of(world, id)),
    },
    terms: usual_terms(),
    changes: world.notices.map(change_of),
  }
}

data State {
  start: Int,
  end: Int,
  worth: Int,
  is_elsewhere: Bool = false,
  is_lost: Bool = false,
  rise: Int = 0,
}

// Replays the notices day by day, and then spreads the losses.
fn replay(world: World) -> List<State> {
  var states = List.filled_by(4, id => State {
    start: 10 * id,
    end: 10 * id + 4,
    worth: world.parts[id].cents,
  })

  for notice in world.notices.sorted_by(each => each.day) {
    edit state = states[notice.to]
    match notice.says {
      :swap(width, worth, is_elsewhere) => {
        state.worth = worth
        state.is_elsewhere = is_elsewhere
        state.is_lost = world.parts[notice.to].has_need and not (width is some(85 | 86))
      }
      :drop => state.is_lost = true
      :move(shift, length) => {
        state.start = 10 * notice.to + shift
        state.end = state.start + length
      }
      :rise(cents) => state.rise += cents
    }
  }

  for _ in 0..4 {
    for link in world.links.filter(each => each.from != each.to) {
      first = states[min(link.from, link.to)]
      second = states[max(link.from, link.to)]
      is_late = link.gap is some(gap) and first.end + gap > second.start
      is_apart = link.same_place and first.is_elsewhere != second.is_elsewhere
      if is_late or is_apart or states[link.to].is_lost { states[link.from].is_lost = true }
    }
  }

  states
}

data Answer { lost: List<Bool>, is_free: Bool, travel_cost: Int?, fee: Int }

fn model(world: World) -> Answer {
  states = replay(world)
  var is_free = 100 * states.sum(state => state.rise) > 8 * world.parts.sum(part => part.cents)
  var kept = 0, charged = 0
  for id, state in states {
    part = world.parts[id]
    is_main = part.kind is :travel | :stay
    if state.is_lost {
      if is_main or part.has_need { is_free = true }
      continue
    }

    is_shifted = (state.start - 10 * id).abs() > 12 or (state.end - 10 * id - 4).abs() > 12
    is_downgraded = 100 * state.worth < 80 * part.cents
    if is_main and (is_shifted or is_downgraded or state.is_elsewhere) { is_free = true }

    quarters = if part.kind is :stay | :excursion { min(state.end - state.start, 4) } else { 4 }
    kept += min(state.worth, part.cents) * quarters / 4
    charged += state.rise
  }

  percent = if world.days_left > 70 { 10 } else if world.days_left > 14 { 50 } else { 100 }
  Answer {
    lost: states.map(state => state.is_lost),
    is_free,
    travel_cost: if states.all(state => state.is_lost) { none } else { kept + charged },
    fee: if is_free { 0 } else { kept * percent / 100 },
  }
}

test "an assessment agrees with the model" (world: World) {
  assessment = assess(dossier_of(world))
  expect model(world) == Answer {
    lost: assessment.services.map(outcome => outcome.status is not :usable),
    is_free: assessment.options.cancel.is_free,
    travel_cost: assessment.options.travel.map(travel => travel.settlement.cost.units),
    fee: assessment.options.cancel.settlement.cost.units,
  }
}

test "every loss and every free cancellation is traced to a change" (world: World) {
  assessment = assess(dossier_of(world))
  rulings = assessment.changes
  expect assessment.options.cancel.is_free
    == rulings.any(ruling => ruling.severity is :significant | :access_lost)
  expect assessment.services.any(outcome => not outcome.lost_needs.is_empty())
    == rulings.any(ruling => ruling.severity is :access_lost)
  for outcome in assessment.services {
    expect (outcome.status is not :usable)
      == rulings.any(ruling => ruling.loses.has(outcome.service))
  }
}
