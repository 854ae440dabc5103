// Uses the library as another project would. Importing it by name hides all that it doesn't export.
import time
import holiday_altered {
  Alteration, Assessment, Booking, Cancellation, Change, Dependency, Dossier, Increases, LateFee,
  Mistake, Need, NeedCheck, Options, Outcome, Period, Ruling, Service, Settlement, Substitute,
  Survey, Terms, Travel, assess,
}

fn june(day: Int) -> time.Date { time.Date.of(2027, 6, day) else panic("not a day in June") }

fn days(first: Int, last: Int) -> Period {
  Period { starts: june(first).start_of_day(), ends: june(last).start_of_day() }
}

fn hoist() -> Need {
  Need { traveler: "Maya", feature: "hoist", must_be: :provided, confirmed_in: "letter" }
}

fn dossier_with(service: Str, take what: Alteration) -> Dossier {
  hotel = Service { id: "hotel", kind: :stay, price: 900, places: ["Faro"], period: days(12, 19) }
  boat = Service {
    id: "boat",
    kind: :excursion,
    price: 100,
    places: ["Faro"],
    period: days(14, 15),
    needs: [hoist()],
    depends_on: [Dependency { service: "hotel", timing: :during, same_place: true }],
  }

  Dossier {
    assessed_on: june(2),
    booking: Booking {
      reference: "AH-1",
      currency: "GBP",
      departure: june(12),
      paid: 300,
      services: [hotel, boat],
    },
    terms: Terms {
      main_services: [:stay],
      max_shift_minutes: 720,
      max_downgrade_percent: 20,
      max_price_increase_percent: 8,
      cancellation_fee_percent: 10,
      late_cancellation_fees: [LateFee { within_days: 14, percent: 50 }],
    },
    changes: [Change { service, notified: june(1), what }],
  }
}

test "a caller can build every part of a dossier, and read every part of its assessment" {
  survey = Survey { facilities: Map.of_pairs([("hoist", some(false))]) }
  other_boat = Substitute { worth: 100, places: ["Faro"], survey }
  expect assess(dossier_with("boat", :substitution(other_boat))) == Assessment {
    original_price: 1000,
    changes: [
      Ruling {
        service: "boat",
        severity: :access_lost,
        need_checks: [NeedCheck { need: hoist(), fit: :not_met, measured: none }],
        loses: ["boat"],
      },
    ],
    services: [
      Outcome {
        service: "hotel",
        status: :usable,
        lost_needs: [],
        grounds: [],
        price_reduction: 0,
        price_increase: 0,
      },
      Outcome {
        service: "boat",
        status: :unsuitable,
        lost_needs: [hoist()],
        grounds: [:access_need_lost],
        price_reduction: 100,
        price_increase: 0,
      },
    ],
    increases: Increases { total: 0, limit: 80, is_over_limit: false },
    options: Options {
      travel: Travel {
        without: ["boat"],
        price_reduction: 100,
        price_increase: 0,
        settlement: Settlement { cost: 900, refund: 0, still_to_pay: 600 },
      },
      cancel: Cancellation {
        is_free: true,
        fee_percent: 0,
        settlement: Settlement { cost: 0, refund: 300, still_to_pay: 0 },
      },
    },
  }
}

test "a caller can tell which mistake a dossier has" {
  expect assess(dossier_with("taxi", :withdrawal)) fails Mistake.unknown_service(1, "taxi")
}
