// Values that the tests of several modules start from.
import time
import ./access { Name, Need, Requirement, Measure, Survey }
import ./booking { Booking, Dependency, Period, Service, Timing }
import ./changes { Alteration, Change, Substitute }
import ./dossier { Dossier }
import ./money { Amount }
import ./offer { Offer, OfferedChange }
import ./terms { LateFee, Minutes, Terms }

pub fn usual_terms() -> Terms {
  Terms {
    main_services: [:travel, :stay],
    max_shift_minutes: 720,
    max_downgrade_percent: 20,
    max_price_increase_percent: 8,
    cancellation_fee_percent: 10,
    late_cancellation_fees: [
      LateFee { within_days: 70, percent: 50 },
      LateFee { within_days: 14, percent: 100 },
    ],
  }
}

pub fn date(text: Str) -> time.Date { time.Date.read(text) else panic("not a date") }

// Counts hours from the midnight before departure.
pub fn hours(from: Int, to: Int) -> Period {
  midnight = date("2027-06-12").start_of_day()
  Period { starts: midnight + 1h * from, ends: midnight + 1h * to }
}

pub fn need(feature: Name, must_be: Requirement) -> Need {
  Need { traveler: "Maya", feature, must_be, confirmed_in: "letter of 4 January" }
}

pub fn link(service: Name, timing: Timing, gap_minutes: Minutes = 0) -> Dependency {
  Dependency { service, timing, gap_minutes, same_place: true }
}

// A holiday for 2,000, of which 1,500 is paid. The flight and the hotel feed the transfer, the
// boat trip leaves from the hotel, and the dinner follows the boat trip.
pub fn usual_booking() -> Booking {
  Booking {
    reference: "AH-1",
    currency: "GBP",
    departure: date("2027-06-12"),
    paid: 1500,
    services: [
      Service {
        id: "flight",
        kind: :travel,
        price: 600,
        places: ["Gatwick", "Faro"],
        period: hours(8, 11),
      },
      Service {
        id: "transfer",
        kind: :transfer,
        price: 100,
        places: ["Faro", "Hotel Mar"],
        period: hours(13, 14),
        needs: [need("step_free", :provided)],
        depends_on: [link("flight", :after, 60), link("hotel", :any_time)],
      },
      Service {
        id: "hotel",
        kind: :stay,
        price: 1100,
        places: ["Hotel Mar"],
        period: hours(14, 114),
        needs: [need("door_width_mm", :at_least(850))],
      },
      Service {
        id: "boat",
        kind: :excursion,
        price: 150,
        places: ["Hotel Mar", "Marina"],
        period: hours(58, 64),
        depends_on: [link("hotel", :during)],
      },
      Service {
        id: "dinner",
        kind: :excursion,
        price: 50,
        places: ["Marina"],
        period: hours(65, 67),
        depends_on: [link("boat", :after)],
      },
    ],
  }
}

pub fn change(service: Name, take what: Alteration, notified: Str = "2027-03-01") -> Change {
  Change { service, notified: date(notified), what }
}

pub fn offer(id: Name, changes: [(Str, Alteration)], goodwill: Amount = 0) -> Offer {
  Offer { id, changes: changes.map(((service, what)) => OfferedChange { service, what }), goodwill }
}

pub fn room(door_width: Measure?, worth: Amount = 1100, hotel: Name = "Hotel Mar") -> Alteration {
  survey = Survey { measurements: Map.of_pairs([("door_width_mm", door_width)]) }
  :substitution(Substitute { worth, places: [hotel], survey })
}

// It's assessed 42 days before departure, when the fee is 50%.
pub fn dossier_with(changes: [Change]) -> Dossier {
  Dossier {
    assessed_on: date("2027-05-01"),
    booking: usual_booking(),
    terms: usual_terms(),
    changes,
  }
}

pub fn van(is_step_free: Bool?, to: Name = "Hotel Mar") -> Alteration {
  survey = Survey { facilities: Map.of_pairs([("step_free", is_step_free)]) }
  :substitution(Substitute { worth: 100, places: ["Faro", to], survey })
}
