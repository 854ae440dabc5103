// The contract's terms: how much change a traveler has to put up with, and what canceling costs.
// No term bears on access needs.
import json { Json }
import ./money { Amount, Percent, share }

pub type Minutes = Int where it >= 0
pub type Days = Int where it >= 0
pub type DaysToAnswer = Int where 1 <= it <= 365

// A shorter stay is worth less, but a shorter flight isn't.
pub table Kind | is_sold_by_time: Bool {
  travel       | false
  stay         | true
  transfer     | false
  excursion    | true
}

pub data LateFee { within_days: Days, percent: Percent }

pub data Terms {
  // Losing, moving, shifting or downgrading a service of these kinds is significant.
  main_services: List<Kind>,
  max_shift_minutes: Minutes,
  max_downgrade_percent: Percent,
  max_price_increase_percent: Percent,
  cancellation_fee_percent: Percent,  // This applies until one of the late fees does.
  late_cancellation_fees: List<LateFee> = [],
  days_to_answer: DaysToAnswer? = none,  // With none, a right to cancel never lapses.
}

pub Terms is Json

internal fn Terms.is_main(self, kind: Kind) -> Bool {
  claim result == any listed in @main_services { listed == kind }

  @main_services.has(kind)
}

// Returns the most that all of a booking's increases may come to without a right to cancel.
internal fn Terms.increase_limit(self, original_price: Amount) -> Amount {
  // Rounding the limit to a cent never changes which side of it a total is on.
  claim every total: Amount {
    (total > result)
      == (total.units * 10_000 > original_price.units * @max_price_increase_percent.units)
  }

  share(original_price, @max_price_increase_percent)
}

// The percentage is that of a band that covers the day and that no other such band beats, or the
// standing fee if none covers it.
pub spec fn is_fee_for(percent: Percent, days_left: Int, terms: Terms) -> Bool {
  bands = terms.late_cancellation_fees
  if bands.all(band => band.within_days < days_left) {
    return percent == terms.cancellation_fee_percent
  }

  any band in bands {
    band.percent == percent and days_left <= band.within_days and every other in bands {
      other.within_days < days_left
        or other.within_days > band.within_days
        or (other.within_days == band.within_days and other.percent >= percent)
    }
  }
}

// The narrowest band that covers the day applies, and of two that are as narrow, the cheaper.
// `days_left` is negative after departure.
internal fn Terms.fee_percent(self, days_left: Int) -> Percent {
  claim is_fee_for(result, days_left, self)

  bands = @late_cancellation_fees.filter(band => days_left <= band.within_days)
  bands.min_by(band => (band.within_days, band.percent))?.percent else @cancellation_fee_percent
}
