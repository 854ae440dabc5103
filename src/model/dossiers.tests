// Enters a drawn world as a dossier, for the library to assess.
import time
import ../access { Figure, Measure, Name, Need, Survey }
import ../booking { Booking, Dependency, Period, Places, Service }
import ../changes { Alteration, Change, Substitute }
import ../dossier { Dossier }
import ../money { Hundredths, Money }
import ../offer { Offer, OfferedChange }
import ../samples { change, date, need }
import ../terms { DaysToAnswer, LateFee, Minutes, Terms }
import ./world { Feature, Id, Notice, Pitch, State, Towns, World }

fn World.period(self, state: State) -> Period {
  noon = date("2027-06-12").start_of_day() + 12h
  tick = 1m * @pace.minutes
  Period { starts: noon + tick * state.start, ends: noon + tick * state.end }
}

fn names(towns: u8) -> List<Name> {
  bits: List<u8> = [1, 2, 4]
  bits.filter(bit => (towns & bit) != 0).map(bit => Name("town {bit}"))
}

fn World.places(self, towns: Towns) -> Places {
  names(towns) + names(towns & (@listed_twice else 0))
}

fn need_of(feature: Feature) -> Need {
  need(feature.name, match feature {
    :door => :at_least(85)
    :step => :at_most(85)
    :hoist => :provided
  })
}

fn World.service(self, id: Id) -> Service {
  part = @parts[id]
  Service {
    id: "{id}",
    kind: part.kind,
    price: Money.units(part.cents),
    places: @places(part.towns),
    period: @period(part.state()),
    needs: part.needs.keys().map(need_of),
    depends_on: @ties().filter(tie => tie.from == id).map(tie => Dependency {
      service: "{tie.to}",
      timing: tie.timing,
      gap_minutes: tie.gap * @pace.minutes,
      max_wait_minutes: tie.max_wait.map(ticks => Minutes(ticks * @pace.minutes)),
      same_place: tie.same_place,
    }),
  }
}

fn World.change(self, notice: Notice) -> Change {
  part = @parts[notice.to]
  state = part.state().after(notice.says, part)
  what: Alteration = match notice.says {
    :swap(swap) => {
      // An unknown door is left out, and the other unknowns are entered as null.
      var survey = Survey {}
      if swap.door is some(width) { survey.measurements["door"] = some(Figure(width)) }
      survey.measurements["step"] = swap.step.map(height => Measure(Figure(height)))
      survey.facilities["hoist"] = swap.hoist
      :substitution(Substitute {
        worth: Money.units(swap.worth),
        places: @places(state.towns),
        survey,
      })
    }
    :drop => :withdrawal
    :move(_, _) => :new_times(@period(state))
    :rise(cents) => :price_increase(Money.units(cents))
  }

  change("{notice.to}", what, "2027-01-0{notice.day}")
}

pub fn dossier_of(world: World) -> Dossier {
  first = world.parts.min_by(part => part.start) else panic("there are four")
  departure = time.date(world.period(first.state()).starts)
  assessed_on = departure.plus_days(-world.days_left) else panic("it's in the same year")
  since_day_2 = time.days_between(date("2027-01-02"), assessed_on)
  Dossier {
    assessed_on,
    booking: Booking {
      reference: "model",
      currency: "GBP",
      departure,
      paid: Money.units(world.paid),
      services: List.filled_by(4, id => world.service(id)),
    },
    terms: Terms {
      main_services: world.contract.main,
      max_shift_minutes: world.contract.shift * world.pace.minutes,
      max_downgrade_percent: Hundredths.units(world.contract.downgrade),
      max_price_increase_percent: Hundredths.units(world.contract.increase),
      cancellation_fee_percent: Hundredths.units(world.contract.fee),
      late_cancellation_fees: world.contract.bands.map(((days, rate)) => LateFee {
        within_days: days,
        percent: Hundredths.units(rate),
      }),
      days_to_answer: world.contract.days_to_spare.map(days => DaysToAnswer(since_day_2 + days)),
    },
    changes: world.notices.map(notice => world.change(notice)),
  }
}

pub fn dossier_offering(world: World, pitches: [Pitch]) -> Dossier {
  var dossier = dossier_of(world)
  for at, pitch in pitches {
    dossier.offers.push(Offer {
      id: "{at}",
      changes: pitch.notices()
        .map(notice => OfferedChange { service: "{notice.to}", what: world.change(notice).what }),
      open_until: pitch.days_open.map(
        days => dossier.assessed_on.plus_days(days) else panic("it's near")
      ),
      goodwill: Money.units(pitch.goodwill),
    })
  }

  dossier
}
