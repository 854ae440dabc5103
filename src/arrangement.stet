// A service as it stands after its supplier's changes.
import ./booking { Period, Places, Service, Slot, has_unique_ids, is_booked }
import ./changes {
  Change, Substitute, find_last_word, increases_fit, is_last_word, last_word, notified_times,
}
import ./money { Amount }

pub type Supply = as_booked | substituted(Substitute) | withdrawn

pub data Arrangement { booked: Service, supply: Supply, period: Period, increase: Amount }

pub spec fn supply_now(service: Service, changes: [Change]) -> Supply {
  match last_word(changes, service.id, :supply) {
    some(:substitution(substitute)) => :substituted(substitute)
    some(:withdrawal) => :withdrawn
    else => :as_booked
  }
}

pub spec fn places_now(service: Service, changes: [Change]) -> Places {
  supply = supply_now(service, changes)
  if supply is :substituted(substitute) { substitute.places } else { service.places }
}

pub spec fn period_now(service: Service, changes: [Change]) -> Period {
  latest = last_word(changes, service.id, :times)
  if latest is some(:new_times(period)) { period } else { service.period }
}

// The service's own increases, added together, in cents.
pub spec fn increase_on(service: Service, changes: [Change]) -> Int {
  changes.sum(change => if change.service == service.id { change.increase().units } else { 0 })
}

// No increase belongs to two services.
pub proof fn increases_count_once(services: [Service], changes: [Change]) {
  require has_unique_ids(services)

  claim services.sum(service => increase_on(service, changes))
    == changes.sum(change => if is_booked(change.service, services) {
      change.increase().units
    } else {
      0
    })

  if services.last() is some(last) {
    rest = services[..services.size - 1]
    increases_count_once(rest, changes)
  }
}

// What the service is worth to a traveler who can use `length` microseconds of it, in cents,
// rounded down.
pub spec fn cents_worth(booked: Service, supply: Supply, length: Int) -> Int {
  cents = match supply {
    :as_booked => booked.price.units
    :substituted(substitute) => min(substitute.worth.units, booked.price.units)
    :withdrawn => 0
  }

  booked_length = booked.period.ends.micros() - booked.period.starts.micros()
  is_cut_short = booked.kind is :stay | :excursion and length < booked_length
  if is_cut_short { cents * length / booked_length } else { cents }
}

// The arrangement is this service, as these changes leave it.
pub spec fn is_current(arrangement: Arrangement, service: Service, changes: [Change]) -> Bool {
  identical(arrangement.booked, service)
    and identical(arrangement.supply, supply_now(service, changes))
    and arrangement.period == period_now(service, changes)
    and arrangement.increase.units == increase_on(service, changes)
}

fn supply_of(service: Service, changes: [Change]) -> Supply {
  claim identical(result, supply_now(service, changes))
  claim every at in 0..changes.size {
    if changes[at].service == service.id and is_last_word(changes, at) {
      match changes[at].what {
        :substitution(substitute) => identical(result, :substituted(substitute))
        :withdrawal => result is :withdrawn
        :new_times(_) | :price_increase(_) => true
      }
    }
  }

  at = find_last_word(changes, service.id, :supply) else return :as_booked
  if changes[at].what is :substitution(substitute) { :substituted(substitute) } else { :withdrawn }
}

fn period_of(service: Service, changes: [Change]) -> Period {
  claim result == period_now(service, changes)

  notified_times(changes, service.id) else service.period
}

pub fn Arrangement.new(booked: Service, changes: [Change]) -> Arrangement {
  proved require increases_fit(changes)

  claim never panics
  claim is_current(result, booked, changes)

  prove every n in 0..=changes.size {
    increase_on(booked, changes[..n]) <= changes[..n].sum(change => change.increase().units)
  }

  Arrangement {
    booked,
    supply: supply_of(booked, changes),
    period: period_of(booked, changes),
    increase: changes.sum(change => if change.service == booked.id {
      change.increase()
    } else {
      0
    }),
  }
}

pub fn Arrangement.slot(self) -> Slot {
  places = if @supply is :substituted(substitute) { substitute.places } else { @booked.places }
  Slot { places, period: @period }
}

pub fn Arrangement.is_running_journey(self) -> Bool {
  @booked.kind is :travel and @supply is not :withdrawn
}

pub fn Arrangement.is_unsuitable(self) -> Bool {
  @supply is :substituted(substitute) and not substitute.survey.suits(@booked.needs)
}

// Returns what the service is now worth to a traveler who can use it for `length`. A better or
// longer one is worth no more than was agreed, since the traveler didn't ask for it.
pub fn Arrangement.value(self, length: Duration) -> Amount {
  require length >= 0s

  claim result.units == cents_worth(@booked, @supply, length.micros())
  claim result <= @booked.price
  claim if @supply is :substituted(substitute) { result <= substitute.worth }
  claim if @supply is :as_booked and length == @booked.period.length() { result == @booked.price }

  worth: Amount = match @supply {
    :as_booked => @booked.price
    :substituted(substitute) => min(substitute.worth, @booked.price)
    :withdrawn => 0
  }

  booked_length = @booked.period.length()
  if not @booked.kind.is_sold_by_time or length >= booked_length { return worth }
  worth.mul_div(length.micros(), booked_length.micros(), :down) else never
}
