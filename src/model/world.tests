// What the tests draw: a holiday of four services, its terms, its notices and any offers. It's all
// in whole ticks and cents, and the ranges are small, so that limits are often met exactly.
import ../booking { Timing }
import ../terms { Kind }

pub type Id = Int where 0 <= it <= 3
pub type Cents = Int where 0 <= it <= 1000
pub type Rate = Int where 0 <= it <= 10_000  // In hundredths of a percent.
pub type Tick = Int where 0 <= it <= 20
pub type Shift = Int where -4 <= it <= 4
pub type Slack = Int where 0 <= it <= 3
pub type Day = Int where 1 <= it <= 3
pub type DaysLeft = Int where -2 <= it <= 6
pub type BandDays = Int where 0 <= it <= 5
pub type Millimeters = Int where 84 <= it <= 86
pub type Towns = u8 where 1 <= it <= 7  // A bit for each of three towns.

// How long a tick is. The middle two meet a wait of 180 minutes exactly, and just pass it. The last
// meets 24 hours exactly.
pub table Pace | minutes: Int {
  minute       | 1
  hour         | 60
  long         | 181
  half_day     | 720
}

// A door has to be at least 85, a step at most 85, and a hoist provided.
pub type Feature = door | step | hoist

// A part is a service. It lasts for one tick, and `extra` more.
pub data Part {
  kind: Kind,
  cents: Cents,
  start: Tick,
  extra: Tick,
  towns: Towns,
  needs: Set<Feature>,
}

// A link is made to work as booked, with `slack` ticks to spare. With none, any time will do. Its
// longest wait, if it gives one, is `patience` ticks more than the booked one.
pub data Link { from: Id, to: Id, slack: Slack?, patience: Slack?, same_place: Bool }

pub data Contract {
  main: List<Kind>,
  shift: Slack,
  downgrade: Rate,
  increase: Rate,
  fee: Rate,
  bands: List<(BandDays, Rate)>,
  days_to_spare: Shift?,  // From the assessment to the last day to answer a notice of day 2.
}

pub data Swap { worth: Cents, towns: Towns?, door: Millimeters?, step: Millimeters?, hoist: Bool? }
pub data Notice { to: Id, day: Day, says: Says }

pub type Says = swap(Swap) | drop | move(start: Shift, end: Shift) | rise(u8)

pub data World {
  parts: [Part; 4],
  links: List<Link>,
  contract: Contract,
  notices: List<Notice>,
  paid: Cents,
  days_left: DaysLeft,
  pace: Pace,
  listed_twice: Towns?,
}

// A part as it was booked, or as some notices leave it.
pub data State { start: Int, end: Int, towns: Towns, swap: Swap? = none, is_dropped: Bool = false }

pub fn Part.state(self) -> State {
  State { start: @start, end: @start + 1 + @extra, towns: @towns }
}

pub fn State.after(self, says: Says, part: Part) -> State {
  match says {
    :swap(swap) => State { ..self, swap, towns: swap.towns else part.towns, is_dropped: false }
    :drop => State { ..part.state(), is_dropped: true }
    :move(by, end_by) => {
      start = part.start + by
      State { ..self, start, end: max(part.state().end + end_by, start + 1) }
    }
    :rise(_) => self
  }
}

// Returns the ticks that there are to spare, which are negative if the timing doesn't work.
pub fn spare(timing: Timing, own: State, other: State) -> Int {
  match timing {
    :after => own.start - other.end
    :before => other.start - own.end
    :during => min(own.start - other.start, other.end - own.end)
    :any_time => Int.max_value()
  }
}

// A link as a dependency that works as booked.
pub data Tie { from: Id, to: Id, timing: Timing, gap: Size, max_wait: Size?, same_place: Bool }

pub fn World.ties(self) -> List<Tie> {
  @links.filter(link => link.from != link.to).map(link => {
    own = @parts[link.from].state()
    other = @parts[link.to].state()
    timing = Timing.all.first_where(each => spare(each, own, other) >= 0) else panic("any time")
    is_timed = link.slack is not none and timing is not :any_time
    Tie {
      from: link.from,
      to: link.to,
      timing: if is_timed { timing } else { :any_time },
      gap: if is_timed { max(spare(timing, own, other) - (link.slack else 0), 0) } else { 0 },
      max_wait: if is_timed and timing is :after | :before and link.patience is some(more) {
        spare(timing, own, other) + more
      } else {
        none
      },
      same_place: link.same_place and (own.towns & other.towns) != 0,
    }
  })
}

pub fn Notice.rise(self) -> Int {
  if @says is :rise(cents) { cents } else { 0 }
}

pub fn Notice.is_retiming(self) -> Bool { @says is :move(_, _) }

// Few worlds have new times at both ends of a connection, so this gives them to every service.
pub fn World.retimed(self, shifts: [(Shift, Shift); 4]) -> World {
  moves =
    List.filled_by(4, id => Notice { to: id, day: 1, says: :move(shifts[id].0, shifts[id].1) })
  World { ..self, notices: moves + @notices }
}

pub fn World.notified(self, notices: [Notice]) -> World {
  World { ..self, notices: @notices + notices }
}

// A pitch is the model's offer. It's open for `days_open` more days, or with none for good.
pub data Pitch { first: Step, others: List<Step>, days_open: Shift?, goodwill: Cents }
pub data Step { to: Id, does: Does }

pub type Does = swap(Swap) | move(start: Shift, end: Shift)

// They're on the last day that any notice can be. Of two steps on one subject, the first is kept.
pub fn Pitch.notices(self) -> List<Notice> {
  var notices = List<Notice>()
  for step in [@first] + @others.first_items(2) {
    says: Says = match step.does {
      :swap(swap) => :swap(swap)
      :move(by, end_by) => :move(by, end_by)
    }

    notice = Notice { to: step.to, day: 3, says }
    if not notices.any(each => each.to == step.to and each.is_retiming() == notice.is_retiming()) {
      notices.push(notice)
    }
  }

  notices
}
