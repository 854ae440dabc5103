// Compares `assess` with a plain model, on holidays of four services. The model works in whole
// ticks and cents, and calls none of the library's rules. Its ranges are small, so that limits
// are often met exactly.
import time
import ./access { Figure, Fit, Name, Need, Survey }
import ./appraisal { Verdict }
import ./assessment { Assessment, assess }
import ./booking { Booking, Dependency, Period, Places, Service, Timing }
import ./changes { Alteration, Change, Substitute }
import ./dossier { Dossier }
import ./money { Hundredths, Money }
import ./offer { Offer, OfferedChange }
import ./ruling { Severity }
import ./samples { change, date, need }
import ./terms { DaysToAnswer, Kind, LateFee, Minutes, Terms }

type Id = Int where 0 <= it <= 3
type Cents = Int where 0 <= it <= 1000
type Rate = Int where 0 <= it <= 10_000  // In hundredths of a percent.
type Tick = Int where 0 <= it <= 20
type Shift = Int where -4 <= it <= 4
type Slack = Int where 0 <= it <= 3
type Day = Int where 1 <= it <= 3
type DaysLeft = Int where -2 <= it <= 6
type BandDays = Int where 0 <= it <= 5
type Millimeters = Int where 84 <= it <= 86
type Towns = u8 where 1 <= it <= 7  // A bit for each of three towns.

// How long a tick is. The middle two meet a wait of 180 minutes exactly, and just pass it. The last
// meets 24 hours exactly.
table Pace | minutes: Int {
  minute   | 1
  hour     | 60
  long     | 181
  half_day | 720
}

// A door has to be at least 85, a step at most 85, and a hoist provided.
type Feature = door | step | hoist

data Part { kind: Kind, cents: Cents, start: Tick, extra: Tick, towns: Towns, needs: Set<Feature> }

// A link is made to work as booked, with `slack` ticks to spare. With none, any time will do. Its
// longest wait, if it gives one, is `patience` ticks more than the booked one.
data Link { from: Id, to: Id, slack: Slack?, patience: Slack?, same_place: Bool }

data Contract {
  main: List<Kind>,
  shift: Slack,
  downgrade: Rate,
  increase: Rate,
  fee: Rate,
  bands: List<(BandDays, Rate)>,
  days_to_spare: Shift?,  // From the assessment to the last day to answer a notice of day 2.
}

data Swap { worth: Cents, towns: Towns?, door: Millimeters?, step: Millimeters?, hoist: Bool? }
data Notice { to: Id, day: Day, says: Says }

type Says = swap(Swap) | drop | move(start: Shift, end: Shift) | rise(u8)

data World {
  parts: [Part; 4],
  links: List<Link>,
  contract: Contract,
  notices: List<Notice>,
  paid: Cents,
  days_left: DaysLeft,
  pace: Pace,
  listed_twice: Towns?,
}

data State { start: Int, end: Int, towns: Towns, swap: Swap? = none, is_dropped: Bool = false }

fn Part.state(self) -> State {
  State { start: @start, end: @start + 1 + @extra, towns: @towns }
}

fn State.after(self, says: Says, part: Part) -> State {
  match says {
    :swap(swap) => State { ..self, swap, towns: swap.towns else part.towns, is_dropped: false }
    :drop => State { ..part.state(), is_dropped: true }
    :move(by, end_by) => {
      start = part.start + by
      State { ..self, start, end: max(part.state().end + end_by, start + 1) }
    }
    :rise(_) => self
  }
}

// Returns the ticks that there are to spare, which are negative if the timing doesn't work.
fn spare(timing: Timing, own: State, other: State) -> Int {
  match timing {
    :after => own.start - other.end
    :before => other.start - own.end
    :during => min(own.start - other.start, other.end - own.end)
    :any_time => Int.max_value()
  }
}

data Tie { from: Id, to: Id, timing: Timing, gap: Size, max_wait: Size?, same_place: Bool }

fn World.ties(self) -> List<Tie> {
  @links.filter(link => link.from != link.to).map(link => {
    own = @parts[link.from].state()
    other = @parts[link.to].state()
    timing = Timing.all.first_where(each => spare(each, own, other) >= 0) else panic("any time")
    is_timed = link.slack is not none and timing is not :any_time
    Tie {
      from: link.from,
      to: link.to,
      timing: if is_timed { timing } else { :any_time },
      gap: if is_timed { max(spare(timing, own, other) - (link.slack else 0), 0) } else { 0 },
      max_wait: if is_timed and timing is :after | :before and link.patience is some(more) {
        spare(timing, own, other) + more
      } else {
        none
      },
      same_place: link.same_place and (own.towns & other.towns) != 0,
    }
  })
}

fn World.period(self, state: State) -> Period {
  noon = date("2027-06-12").start_of_day() + 12h
  tick = 1m * @pace.minutes
  Period { starts: noon + tick * state.start, ends: noon + tick * state.end }
}

fn names(towns: u8) -> List<Name> {
  bits: List<u8> = [1, 2, 4]
  bits.filter(bit => (towns & bit) != 0).map(bit => Name("town {bit}"))
}

fn World.places(self, towns: Towns) -> Places {
  names(towns) + names(towns & (@listed_twice else 0))
}

fn need_of(feature: Feature) -> Need {
  need(feature.name, match feature {
    :door => :at_least(85)
    :step => :at_most(85)
    :hoist => :provided
  })
}

fn World.service(self, id: Id) -> Service {
  part = @parts[id]
  Service {
    id: "{id}",
    kind: part.kind,
    price: Money.units(part.cents),
    places: @places(part.towns),
    period: @period(part.state()),
    needs: part.needs.keys().map(need_of),
    depends_on: @ties().filter(tie => tie.from == id).map(tie => Dependency {
      service: "{tie.to}",
      timing: tie.timing,
      gap_minutes: tie.gap * @pace.minutes,
      max_wait_minutes: tie.max_wait.map(ticks => Minutes(ticks * @pace.minutes)),
      same_place: tie.same_place,
    }),
  }
}

fn World.change(self, notice: Notice) -> Change {
  part = @parts[notice.to]
  state = part.state().after(notice.says, part)
  what: Alteration = match notice.says {
    :swap(swap) => {
      // An unknown door is left out, and the other unknowns are entered as null.
      var survey = Survey {}
      if swap.door is some(width) { survey.measurements["door"] = some(Figure(width)) }
      survey.measurements["step"] = swap.step.map(height => access.Measure(Figure(height)))
      survey.facilities["hoist"] = swap.hoist
      :substitution(Substitute {
        worth: Money.units(swap.worth),
        places: @places(state.towns),
        survey,
      })
    }
    :drop => :withdrawal
    :move(_, _) => :new_times(@period(state))
    :rise(cents) => :price_increase(Money.units(cents))
  }

  change("{notice.to}", what, "2027-01-0{notice.day}")
}

fn World.dossier(self) -> Dossier {
  first = @parts.min_by(part => part.start) else panic("there are four")
  departure = time.date(@period(first.state()).starts)
  assessed_on = departure.plus_days(-@days_left) else panic("it's in the same year")
  since_day_2 = time.days_between(date("2027-01-02"), assessed_on)
  Dossier {
    assessed_on,
    booking: Booking {
      reference: "model",
      currency: "GBP",
      departure,
      paid: Money.units(@paid),
      services: List.filled_by(4, id => @service(id)),
    },
    terms: Terms {
      main_services: @contract.main,
      max_shift_minutes: @contract.shift * @pace.minutes,
      max_downgrade_percent: Hundredths.units(@contract.downgrade),
      max_price_increase_percent: Hundredths.units(@contract.increase),
      cancellation_fee_percent: Hundredths.units(@contract.fee),
      late_cancellation_fees: @contract.bands.map(((days, rate)) => LateFee {
        within_days: days,
        percent: Hundredths.units(rate),
      }),
      days_to_answer: @contract.days_to_spare.map(days => DaysToAnswer(since_day_2 + days)),
    },
    changes: @notices.map(notice => @change(notice)),
  }
}

// Replays the notices day by day.
fn World.states(self) -> List<State> {
  var states = @parts.map(part => part.state())
  for notice in @notices.sorted_by(each => each.day) {
    states[notice.to] = states[notice.to].after(notice.says, @parts[notice.to])
  }

  states
}

fn Swap.fit(self, feature: Feature) -> Fit {
  is_met = match feature {
    :door => @door.map(width => width != 84)
    :step => @step.map(height => height != 86)
    :hoist => @hoist
  }

  if is_met is none { :unknown } else if is_met == true { :met } else { :not_met }
}

fn State.is_gone(self, part: Part) -> Bool {
  @is_dropped or (@swap is some(swap) and part.needs.any(each => swap.fit(each) != :met))
}

fn Tie.is_late(self, own: State, other: State) -> Bool { spare(@timing, own, other) < @gap }

fn World.is_apart(self, tie: Tie, own: State, other: State) -> Bool {
  booked = @parts[tie.from].towns & @parts[tie.to].towns
  tie.same_place and (own.towns & other.towns).count_ones() < booked.count_ones()
}

fn World.is_left_waiting(self, tie: Tie, own: State, other: State) -> Bool {
  if tie.timing is :during | :any_time { return false }

  wait = spare(tie.timing, own, other)
  if tie.max_wait is some(longest) { return wait > longest }

  (from, to) = (@parts[tie.from], @parts[tie.to])
  longer_by = wait - spare(tie.timing, from.state(), to.state())
  from.kind is :transfer and to.kind is not :stay and longer_by * @pace.minutes > 180
}

fn State.ticks(self) -> List<Int> { List.filled_by(@end - @start, n => @start + n) }

fn State.overlaps(self, other: State) -> Bool { @ticks().any(tick => other.ticks().has(tick)) }

// Lists the ticks of a service that a journey takes by its late end, and by its early start.
fn World.ticks_away(self, id: Id, journey: Id, states: [State]) -> (List<Int>, List<Int>) {
  (booked, now) = (@parts[journey].state(), states[journey])
  if @parts[journey].kind is not :travel or now.is_dropped { return ([], []) }

  (was, own) = (@parts[id].state(), states[id])
  moves = [own.start - was.start, own.end - was.end]
  smaller = min(moves[0].abs(), moves[1].abs())
  from = booked.end + if moves.all(by => by > 0) { smaller } else { 0 }
  until = booked.start - if moves.all(by => by < 0) { smaller } else { 0 }
  late = own.ticks().filter(tick => was.end > booked.end and from <= tick < now.end)
  early = own.ticks().filter(tick => was.start < booked.start and now.start <= tick < until)
  (late, early)
}

fn World.is_unreached(self, stay: Id, journey: Id, states: [State]) -> Bool {
  (room, trip) = (@parts[stay].state(), @parts[journey].state())
  margins = [trip.start - room.start, room.end - trip.end]
  if margins.all(ticks => ticks * @pace.minutes > 24 * 60) { return false }

  leads_to = trip.start + trip.end < room.start + room.end
  is_missed = [(room, trip), (states[stay], states[journey])].map(((own, other)) => if leads_to {
    other.end >= own.end
  } else {
    other.start <= own.start
  })

  is_missed[1] and not is_missed[0]
}

// One service can miss another that it's tied to, or any journey.
type Bond = tie(Tie) | journey(from: Id, to: Id)

fn Bond.ends(self) -> (Id, Id) {
  match self {
    :tie(tie) => (tie.from, tie.to)
    :journey(from, to) => (from, to)
  }
}

fn World.bonds(self) -> List<Bond> {
  var bonds = @ties().map(tie => Bond.tie(tie))
  for from in 0..=3 {
    for to in 0..=3 {
      if to != from and @parts[to].kind is :travel { bonds.push(:journey(from, to)) }
    }
  }

  bonds
}

fn World.is_broken(self, bond: Bond, states: [State]) -> Bool {
  (from, to) = bond.ends()
  (own, other) = (states[from], states[to])
  if bond is :tie(tie) {
    return tie.is_late(own, other)
      or @is_left_waiting(tie, own, other)
      or @is_apart(tie, own, other)
  }

  (late, early) = @ticks_away(from, to, states)
  is_new_overlap = own.overlaps(other) and not @parts[from].state().overlaps(@parts[to].state())
  not other.is_dropped and match @parts[from].kind {
    :stay => max(late.size, early.size) == own.ticks().size or @is_unreached(from, to, states)
    :travel => late.size > 0 or early.size > 0
    :transfer | :excursion => late.size > 0 or early.size > 0 or is_new_overlap
  }
}

fn World.ticks_left(self, id: Id, states: [State]) -> Int {
  var left = states[id].ticks()
  for journey in 0..=3 {
    (late, early) = @ticks_away(id, journey, states)
    left.retain(tick => not late.has(tick) and not early.has(tick))
  }

  left.size
}

fn World.spread(self, edit lost: List<Bool>) {
  ties = @ties()
  for _ in 0..4 {
    for tie in ties {
      if lost[tie.to] { lost[tie.from] = true }
    }
  }
}

fn World.lost(self) -> List<Bool> {
  states = @states()
  var lost = List.filled_by(4, id => states[id].is_gone(@parts[id]))
  for bond in @bonds() {
    if @is_broken(bond, states) { lost[bond.ends().0] = true }
  }

  @spread(edit lost)
  lost
}

// Says whether a main service has moved, been downgraded or shifted by too much.
fn Contract.is_breached(self, part: Part, state: State) -> Bool {
  booked = part.state()
  worth = state.swap?.worth else part.cents
  @main.has(part.kind)
    and ((state.towns & booked.towns) != booked.towns
      or 10_000 * worth < (10_000 - @downgrade) * part.cents
      or (state.start - booked.start).abs() > @shift
      or (state.end - booked.end).abs() > @shift)
}

fn Notice.rise(self) -> Int {
  if @says is :rise(cents) { cents } else { 0 }
}

fn World.is_over_limit(self, rises: Int) -> Bool {
  10_000 * rises > @contract.increase * @parts.sum(part => part.cents)
}

data ModelAnswer {
  lost: List<Bool>,
  is_free: Bool,
  days_to_spare: Int?,
  travel_cost: Int?,
  fee: Int,
}

fn World.answer(self) -> ModelAnswer {
  lost = @lost()
  var is_free_for_good = @is_over_limit(@notices.sum(notice => notice.rise()))
  var is_free_for_now = false, kept = 0, charged = 0
  for id, state in @states() {
    part = @parts[id]
    if lost[id] {
      if not part.needs.is_empty() or @contract.main.has(part.kind) { is_free_for_good = true }
      continue
    }

    if @contract.is_breached(part, state) { is_free_for_now = true }

    whole = part.extra + 1
    left = if part.kind is :stay | :excursion {
      min(@ticks_left(id, @states()), whole)
    } else {
      whole
    }

    kept += min(state.swap?.worth else part.cents, part.cents) * left / whole
    if state.swap is none and left > 0 {
      charged += @notices.filter(notice => notice.to == id).sum(notice => notice.rise())
    }
  }

  var days_to_spare: Int? = none
  if is_free_for_now and not is_free_for_good and @contract.days_to_spare is some(days) {
    for notice in @notices.sorted_by(each => each.day) { days_to_spare = days + notice.day - 2 }
  }

  is_free = is_free_for_good or (is_free_for_now and (days_to_spare else 0) >= 0)
  rate = @contract.bands.sorted().first_where(band => @days_left <= band.0)?.1 else @contract.fee
  ModelAnswer {
    lost,
    is_free,
    days_to_spare,
    travel_cost: if lost.has(false) { kept + charged } else { none },
    fee: if is_free { 0 } else { kept * rate / 10_000 },
  }
}

fn expect_answer(world: World) {
  dossier = world.dossier()
  assessment = assess(dossier)
  expect world.answer() == ModelAnswer {
    lost: assessment.services.map(outcome => outcome.status is not :usable),
    is_free: assessment.options.cancel.is_free,
    days_to_spare: assessment.options.cancel.answer_by.map(
      day => time.days_between(dossier.assessed_on, day)
    ),
    travel_cost: assessment.options.travel.map(travel => travel.settlement.cost.units),
    fee: assessment.options.cancel.settlement.cost.units,
  }
}

test "an assessment agrees with the model" (world: World) { expect_answer(world) }

test "every loss and every right to cancel is traced to a change" (world: World) {
  assessment = assess(world.dossier())
  rulings = assessment.changes
  expect (assessment.options.cancel.is_free or assessment.options.cancel.answer_by is not none)
    == rulings.any(ruling => ruling.severity is :significant | :access_lost)
  expect assessment.services.any(outcome => not outcome.lost_needs.is_empty())
    == rulings.any(ruling => ruling.severity is :access_lost)
  for outcome in assessment.services {
    expect (outcome.status is not :usable)
      == rulings.any(ruling => ruling.loses.has(outcome.service))
  }
}

fn Notice.is_retiming(self) -> Bool { @says is :move(_, _) }

// Returns the position of the notice that stands about a service's times, or else its supply.
fn World.standing(self, id: Id, is_retiming: Bool) -> Int? {
  var found: Int? = none
  for day in 1..=3 {
    for at, notice in @notices {
      if notice.says is :rise(_) or notice.to != id or notice.day != day { continue }
      if notice.says is :drop { found = none }
      if notice.is_retiming() == is_retiming { found = at }
    }
  }

  found
}

// Says whether the bond would break if these were the only notices.
fn World.breaks(self, bond: Bond, take notices: List<Notice>) -> Bool {
  @is_broken(bond, World { ..self, notices }.states())
}

// The notice has to be one that stands.
fn World.is_blamed(self, notice: Notice, bond: Bond) -> Bool {
  states = @states()
  (from, to) = bond.ends()
  if notice.to != from and notice.to != to { return false }
  if states[from].is_dropped or states[to].is_dropped { return false }

  far_end = if notice.to == from { to } else { from }
  at = @standing(far_end, notice.is_retiming()) else return @breaks(bond, [notice])
  is_excused = not @breaks(bond, [notice]) and @breaks(bond, [@notices[at]])
  @breaks(bond, [notice, @notices[at]]) and not is_excused
}

data ModelRuling { severity: Severity, loses: List<Name> = [], fits: List<Fit> = [] }

fn World.ruling(self, at: Int) -> ModelRuling {
  notice = @notices[at]
  if notice.says is :rise(_) {
    earlier = @notices.filter(each => each.day < notice.day)
      + @notices[..at + 1].filter(each => each.day == notice.day)
    is_over = @is_over_limit(earlier.sum(each => each.rise()))
    return ModelRuling { severity: if is_over { :significant } else { :minor } }
  }

  is_moot = notice.is_retiming() and @states()[notice.to].is_dropped
  if is_moot or @standing(notice.to, notice.is_retiming()) != at {
    return ModelRuling { severity: :superseded }
  }

  part = @parts[notice.to]
  alone = part.state().after(notice.says, part)
  var lost = List.filled(4, false)
  lost[notice.to] = alone.is_gone(part)
  for bond in @bonds() {
    if @is_blamed(notice, bond) { lost[bond.ends().0] = true }
  }

  @spread(edit lost)
  ids = List.filled_by(4, id => id).filter(id => lost[id])
  is_significant =
    @contract.is_breached(part, alone) or ids.any(id => @contract.main.has(@parts[id].kind))
  ModelRuling {
    severity: if ids.any(id => not @parts[id].needs.is_empty()) {
      :access_lost
    } else if is_significant {
      :significant
    } else {
      :minor
    },
    loses: ids.map(id => Name("{id}")),
    fits: if alone.swap is some(swap) { part.needs.keys().map(each => swap.fit(each)) } else { [] },
  }
}

fn expect_rulings(world: World) {
  for at, ruling in assess(world.dossier()).changes {
    expect world.ruling(at) == ModelRuling {
      severity: ruling.severity,
      loses: ruling.loses,
      fits: ruling.need_checks.map(checked => checked.fit),
    }
  }
}

test "each change is classed, and blamed for losses, as in the model" (world: World) {
  expect_rulings(world)
}

// Few worlds have new times at both ends of a connection, so this gives them to every service.
fn World.retimed(self, shifts: [(Shift, Shift); 4]) -> World {
  moves =
    List.filled_by(4, id => Notice { to: id, day: 1, says: :move(shifts[id].0, shifts[id].1) })
  World { ..self, notices: moves + @notices }
}

test "a wait is judged and blamed as in the model" (
  drawn: World,
  shifts: [(Shift, Shift); 4],
  patience: Slack?,
) {
  var world = drawn.retimed(shifts)
  for to in 1..=3 {
    world.links.push(Link { from: 0, to, slack: 3, patience, same_place: false })
  }

  for kind in Kind.all {
    world.parts[0].kind = kind
    expect_answer(world)
    expect_rulings(world)
  }
}

test "a meeting place is judged and blamed as in the model" (drawn: World, towns: [Towns?; 4]) {
  var world = drawn
  for to in 0..=3 {
    swap = Swap { worth: 1000, towns: towns[to], door: 85, step: 85, hoist: true }
    world.notices.push(Notice { to, day: 3, says: :swap(swap) })
    world.links.push(Link { from: 0, to, slack: none, patience: none, same_place: true })
  }

  expect_answer(world)
  expect_rulings(world)
}

// The services are drawn close together, so that both journeys often reach the same one.
test "time away is priced and blamed as in the model" (
  drawn: World,
  shifts: [(Shift, Shift); 4],
  times: [(Slack, Slack); 4],
) {
  var world = drawn.retimed(shifts)
  for id, kind in [Kind.travel, :travel, :stay, each(:excursion, :transfer)] {
    world.parts[id] = Part { ..world.parts[id], kind, start: times[id].0 * 2, extra: times[id].1 }
  }

  // It's tried again with nothing else that could lose the stay, and so hide its price.
  for tried in [world, World { ..world, links: [], notices: world.notices[..4] }] {
    expect_answer(tried)
    expect_rulings(tried)
  }
}

// A stay of four days, which moves, and a journey that's booked at each time near it.
test "a stay that's never reached is lost and blamed as in the model" (
  drawn: World,
  shifts: [(Shift, Shift); 4],
  extra: Slack,
) {
  var world = World { ..drawn, links: [], notices: [], pace: :half_day }.retimed(shifts)
  world.parts[0] = Part { ..world.parts[0], kind: :stay, start: 4, extra: 7 }
  for start in 0..=13 {
    world.parts[1] = Part { ..world.parts[1], kind: :travel, start, extra }
    expect_answer(world)
    expect_rulings(world)
  }
}

test "a holiday that moves as a whole is kept, at its price, as a notice or an offer" (
  drawn: World,
  by: Shift,
) {
  booked = World { ..drawn, notices: [] }
  moved = booked.retimed([(by, by); 4]).dossier()
  changes = moved.changes.map(each => OfferedChange { service: each.service, what: each.what })
  offered = assess(Dossier { ..booked.dossier(), offers: [Offer { id: "move", changes }] })
  expect offered.options.travel?.settlement.cost == offered.original_price
  expect assess(moved).options.travel == offered.options.travel
  expect offered.offers[0].travel == offered.options.travel
}

// A pitch is the model's offer. It's open for `days_open` more days, or with none for good.
data Pitch { first: Step, others: List<Step>, days_open: Shift?, goodwill: Cents }
data Step { to: Id, does: Does }

type Does = swap(Swap) | move(start: Shift, end: Shift)

// They're on the last day that any notice can be. Of two steps on one subject, the first is kept.
fn Pitch.notices(self) -> List<Notice> {
  var notices = List<Notice>()
  for step in [@first] + @others.first_items(2) {
    says: Says = match step.does {
      :swap(swap) => :swap(swap)
      :move(by, end_by) => :move(by, end_by)
    }

    notice = Notice { to: step.to, day: 3, says }
    if not notices.any(each => each.to == step.to and each.is_retiming() == notice.is_retiming()) {
      notices.push(notice)
    }
  }

  notices
}

fn World.notified(self, notices: [Notice]) -> World {
  World { ..self, notices: @notices + notices }
}

fn World.offering(self, pitches: [Pitch]) -> Dossier {
  var dossier = @dossier()
  for at, pitch in pitches {
    dossier.offers.push(Offer {
      id: "{at}",
      changes: pitch.notices()
        .map(notice => OfferedChange { service: "{notice.to}", what: @change(notice).what }),
      open_until: pitch.days_open.map(
        days => dossier.assessed_on.plus_days(days) else panic("it's near")
      ),
      goodwill: Money.units(pitch.goodwill),
    })
  }

  dossier
}

fn World.works(self, notices: [Notice]) -> Bool {
  (before, after) = (@lost(), @notified(notices).lost())
  notices.all(notice => not after[notice.to])
    and [0, 1, 2, 3].all(id => before[id] or not after[id] or @parts[id].needs.is_empty())
}

// Fills in each unknown with an answer that meets the need.
fn Notice.verified(self) -> Notice {
  :swap(swap) = @says else return self
  known = Swap {
    ..swap,
    door: swap.door else 85,
    step: swap.step else 85,
    hoist: swap.hoist else true,
  }

  Notice { ..self, says: :swap(known) }
}

fn World.lost_need_count(self) -> Int {
  var count = 0
  lost = @lost()
  for id, state in @states() {
    needs = @parts[id].needs
    failed = if state.swap is some(swap) { needs.count(each => swap.fit(each) != :met) } else { 0 }
    if lost[id] {
      count += if failed > 0 { failed } else { needs.size }
    }
  }

  count
}

data ModelAppraisal {
  id: Name,
  verdict: Verdict,
  restores: List<Name>,
  loses: List<Name>,
  fits: List<Fit>,
  cost: Int?,
}

fn World.appraisal(self, at: Int, pitch: Pitch) -> ModelAppraisal {
  notices = pitch.notices()
  (before, after) = (@lost(), @notified(notices).answer())
  verdict: Verdict = if (pitch.days_open else 0) < 0 {
    :expired
  } else if @works(notices) {
    :open
  } else if @works(notices.map(notice => notice.verified())) {
    :unverified
  } else {
    :unsuitable
  }

  var fits = List<Fit>()
  for notice in notices {
    if notice.says is :swap(swap) {
      fits += @parts[notice.to].needs.keys().map(each => swap.fit(each))
    }
  }

  ModelAppraisal {
    id: "{at}",
    verdict,
    restores: [0, 1, 2, 3].filter(id => before[id] and not after.lost[id]).map(id => Name("{id}")),
    loses: [0, 1, 2, 3].filter(id => after.lost[id] and not before[id]).map(id => Name("{id}")),
    fits,
    cost: if verdict is :open {
      after.travel_cost.map(cost => max(cost - pitch.goodwill, 0))
    } else {
      none
    },
  }
}

fn World.appraisals(self, pitches: [Pitch]) -> List<ModelAppraisal> {
  var open = List<(Int, Int, Int, Int)>(), others = List<ModelAppraisal>()
  for at, pitch in pitches {
    (appraisal, taken) = (@appraisal(at, pitch), @notified(pitch.notices()))
    if appraisal.cost is some(cost) {
      open.push((taken.lost_need_count(), taken.lost().count(is_lost => is_lost), cost, at))
    } else {
      others.push(appraisal)
    }
  }

  open.sorted().map(key => @appraisal(key.3, pitches[key.3])) + others
}

fn expect_appraisals(world: World, pitches: [Pitch]) {
  assessment = assess(world.offering(pitches))
  appraisals = world.appraisals(pitches)
  expect appraisals == assessment.offers.map(each => ModelAppraisal {
    id: each.id,
    verdict: each.verdict,
    restores: each.restores,
    loses: each.loses,
    fits: each.need_checks.map(checked => checked.fit),
    cost: each.travel.map(travel => travel.settlement.cost.units),
  })

  for at, pitch in pitches {
    expect assessment.offers.first_where(each => each.id == "{at}")?.services
      == assess(world.notified(pitch.notices()).dossier()).services
  }

  fee = world.answer().fee
  lowering = appraisals
    .filter(appraisal => (appraisal.cost else fee) < fee)
    .min_by(appraisal => appraisal.cost else fee)
  expect assessment.options.cancel.settlement.cost.units == (lowering?.cost else fee)
  expect assessment.offer_lowering_fee() == lowering?.id

  // Nothing else differs from the assessment without offers.
  plain = assess(world.dossier())
  var rest = Assessment { ..assessment, offers: [] }
  rest.options.cancel.settlement = plain.options.cancel.settlement
  expect rest == plain
}

test "offers are judged, priced and ranked as in the model" (world: World, pitches: [Pitch; 4]) {
  expect_appraisals(world, pitches)

  // After most notices canceling is free, so it's tried again with none, and the highest fee.
  var intact = World { ..world, notices: [] }
  intact.contract.bands.clear()
  intact.contract.fee = 10_000
  expect_appraisals(intact, pitches)
}

// Every service is retimed on day 1, and one is withdrawn at the end of that day. It may then be
// replaced by a notice or an offer.
test "what was said of a service before its withdrawal decides nothing" (
  drawn: World,
  shifts: [(Shift, Shift); 4],
  to: Id,
  worth: Cents,
) {
  world = drawn.retimed(shifts).notified([Notice { to, day: 1, says: :drop }])
  var forgotten = copy world
  forgotten.notices.retain(
    notice => notice.to != to or notice.day > 1 or notice.says is :drop | :rise(_)
  )

  swap = Swap { worth, towns: none, door: 85, step: 85, hoist: true }
  pitch = Pitch { first: Step { to, does: :swap(swap) }, others: [], days_open: none, goodwill: 0 }
  replacements: List<Notice> = each([], pitch.notices())
  expect Assessment { ..assess(world.notified(replacements).offering([pitch])), changes: [] }
    == Assessment { ..assess(forgotten.notified(replacements).offering([pitch])), changes: [] }
}

// Most worlds give a right that lasts, so it's tried again with no needs and no increases, and then
// with nothing that could lose a main service.
test "a right lapses as in the model, and nothing else changes" (
  drawn: World,
  days_to_spare: Shift,
  pitches: [Pitch; 2],
) {
  var lapsing = World { ..drawn, notices: drawn.notices.filter(notice => notice.rise() == 0) }
  for edit part in lapsing.parts { part.needs = Set() }
  lapsing.contract.main = Kind.all

  var intact = World {
    ..lapsing,
    links: [],
    notices: lapsing.notices.filter(each => each.says is not :drop),
  }

  for edit part in intact.parts { part.kind = :stay }

  for tried in [drawn, lapsing, intact] {
    var limited = copy tried, unlimited = copy tried
    limited.contract.days_to_spare = days_to_spare
    unlimited.contract.days_to_spare = none
    expect_answer(limited)
    expect_appraisals(limited, pitches)

    before = assess(unlimited.offering(pitches))
    var rest = assess(limited.offering(pitches))
    rest.options.cancel.answer_by = none
    if (limited.answer().days_to_spare else 0) < 0 { rest.options.cancel = before.options.cancel }
    expect rest == before
  }
}
