// What's proved of `assess` for particular dossiers, or by comparing two assessments. The sections
// are in the order of its own claims.
part of assessment

// ---- Losses ----

spec fn are_apart(one: Period, other: Period) -> Bool {
  one.ends <= other.starts or other.ends <= one.starts
}

// Anything but a stay is lost if it would run before a late journey has brought me, or after an
// early one has taken me away. So is a transfer or an excursion that newly overlaps a journey.
pub proof fn nothing_runs_without_me(dossier: Dossier, at: Size, journey_at: Size) {
  spec services = dossier.booking.services

  require at < services.size and services[at].kind is not :stay
  require journey_at < services.size and services[journey_at].kind is :travel
  require supply_now(services[journey_at], dossier.changes) is not :withdrawn

  spec booked = services[at].period
  spec now = period_now(services[at], dossier.changes)
  spec booked_journey = services[journey_at].period
  spec journey = period_now(services[journey_at], dossier.changes)

  // What was booked for after I arrive, and isn't brought forward, is lost if it starts before I
  // do.
  claim if assess(dossier) returns assessed {
    if booked_journey.ends <= booked.starts <= now.starts < journey.ends { is_lost(assessed, at) }
  }

  // What was booked for before I leave, and isn't put back, is lost if it ends after I do.
  claim if assess(dossier) returns assessed {
    if journey.starts < now.ends <= booked.ends <= booked_journey.starts { is_lost(assessed, at) }
  }

  // However they move, I'm never newly expected on a journey and a transfer or an excursion at
  // once.
  claim if assess(dossier) returns assessed and services[at].kind is not :travel {
    if are_apart(booked, booked_journey) and not are_apart(now, journey) { is_lost(assessed, at) }
  }
}

// A room that a journey was to take me to or from is lost if I now arrive after it ends, or leave
// before it starts.
pub proof fn no_room_is_out_of_reach(dossier: Dossier, at: Size, journey_at: Size) {
  spec services = dossier.booking.services

  require at < services.size and services[at].kind is :stay
  require journey_at < services.size and services[journey_at].kind is :travel
  require supply_now(services[journey_at], dossier.changes) is not :withdrawn

  spec booked = services[at].period
  spec now = period_now(services[at], dossier.changes)
  spec booked_journey = services[journey_at].period
  spec journey = period_now(services[journey_at], dossier.changes)

  // These are how long after check-in I was to arrive, and how long before check-out I was to
  // leave.
  spec arrival = booked_journey.ends.micros() - booked.starts.micros()
  spec departure = booked.ends.micros() - booked_journey.starts.micros()
  spec near = min(86_400_000_000, (booked.ends.micros() - booked.starts.micros()) / 2)

  // If I was to arrive by a room's first day and its halfway point, it's lost if I now miss it all.
  claim if assess(dossier) returns assessed {
    if arrival <= near and journey.ends >= now.ends { is_lost(assessed, at) }
  }

  // So is one that I wasn't to leave before its last day and its halfway point.
  claim if assess(dossier) returns assessed {
    if departure <= near and journey.starts <= now.starts { is_lost(assessed, at) }
  }
}

// If every service moves by the same time, and nothing else changes, I lose nothing and the price
// is the same.
pub proof fn moving_everything_does_no_harm(dossier: Dossier, micros: Int) {
  spec services = dossier.booking.services

  require dossier.changes.all(change => change.what is :new_times(_))
  require every service in services { is_moved_by(micros, service, dossier.changes) }

  claim if assess(dossier) returns moved {
    every outcome in moved.services {
      outcome.status is :usable and outcome.price_reduction == 0 and outcome.price_increase == 0
    }
  }

  claim if assess(dossier) returns moved {
    moved.options.travel?.settlement.cost == moved.original_price
  }

  if assess(dossier) returns moved {
    prove every service in services { supply_now(service, dossier.changes) is :as_booked }
    prove every service in services { increase_on(service, dossier.changes) == 0 }
    prove every service in services { not is_taken_away(service, dossier.changes) }
    prove every service in services {
      every other in services { not misses(service, other, dossier.changes) }
    } by {
      moving_together_keeps_connections(micros, service, services, dossier.changes)
    }

    prove is_undisturbed(services.map(_ => true), services, dossier.changes)
    prove every at in 0..services.size { not is_lost(moved, at) }
    prove every service in services {
      micros_left(service, services, dossier.changes)
        == service.period.ends.micros() - service.period.starts.micros()
    } by {
      moving_together_takes_no_time(micros, service, services, dossier.changes)
    }

    prove every at in 0..services.size {
      moved.services[at].price_reduction == 0 and moved.services[at].price_increase == 0
    }
  }
}

// ---- The right to cancel ----

// This gathers the first three claims that `assess` makes on losses into one.
proof fn usable_services_are_undisturbed(dossier: Dossier) {
  claim if assess(dossier) returns assessed {
    is_undisturbed(
      assessed.services.map(each => each.status is :usable),
      dossier.booking.services,
      dossier.changes,
    )
  }
}

// Up to and including my last day, canceling is free just when it would be with no time to answer.
// On any day, traveling costs the same.
pub proof fn time_to_answer_does_no_harm(dossier: Dossier, unlimited: Dossier) {
  require identical(unlimited, Dossier {
    ..dossier,
    terms: Terms { ..dossier.terms, days_to_answer: none },
  })

  spec services = dossier.booking.services

  claim if assess(dossier) returns limited and assess(unlimited) returns plain {
    if not is_too_late(dossier.assessed_on, dossier.changes, dossier.terms) {
      limited.options.cancel.is_free == plain.options.cancel.is_free
    }
  }

  claim if assess(dossier) returns limited and assess(unlimited) returns plain {
    limited.options.travel?.settlement.cost == plain.options.travel?.settlement.cost
  }

  if assess(dossier) returns limited and assess(unlimited) returns plain {
    // Each holiday's usable services are undisturbed, so the other loses none of them.
    usable_services_are_undisturbed(dossier)
    usable_services_are_undisturbed(unlimited)
    prove every at in 0..services.size { is_lost(limited, at) == is_lost(plain, at) }
    prove every at in 0..services.size {
      every ground: Ground {
        limited.services[at].grounds.has(ground) == plain.services[at].grounds.has(ground)
      }
    }

    prove every at in 0..services.size {
      if limited.services[at].grounds.size > 0 {
        plain.services[at].grounds.has(limited.services[at].grounds[0])
      }
    }

    prove every at in 0..services.size {
      if plain.services[at].grounds.size > 0 {
        limited.services[at].grounds.has(plain.services[at].grounds[0])
      }
    }

    prove limited.services.any(each => each.grounds.size > 0)
      == plain.services.any(each => each.grounds.size > 0)
    prove has_lasting_right(limited) == has_lasting_right(plain)
    prove every at in 0..services.size {
      limited.services[at].price_reduction == plain.services[at].price_reduction
        and limited.services[at].price_increase == plain.services[at].price_increase
    }
  }
}

// ---- Offers ----

// An offer's services are just what they'd be if its changes had been notified.
pub proof fn offer_is_judged_as_if_notified(dossier: Dossier, offer: Offer, notified: Dossier) {
  require any each in dossier.offers { identical(each, offer) }
  require identical(notified.booking, dossier.booking) and identical(notified.terms, dossier.terms)
  require is_notified(notified.changes, offer, dossier)

  claim if assess(dossier) returns offered and assess(notified) returns taken {
    every appraisal in offered.offers {
      if appraisal.id == offer.id { identical(appraisal.services, taken.services) }
    }
  }

  if assess(dossier) returns offered and assess(notified) returns taken {
    prove are_outcomes_of(taken.services, dossier.booking.services, notified.changes, dossier.terms)
    prove every appraisal in offered.offers {
      if appraisal.id == offer.id {
        are_outcomes_of(
          appraisal.services, dossier.booking.services, notified.changes, dossier.terms,
        )
      }
    }
  }
}

// Being made offers never takes away my right to cancel, or makes traveling or canceling cost more.
pub proof fn offers_do_no_harm(dossier: Dossier, without_offers: Dossier) {
  require identical(without_offers, Dossier { ..dossier, offers: [] })

  claim if assess(dossier) returns offered and assess(without_offers) returns plain {
    identical(offered.services, plain.services)
      and offered.options.cancel.is_free == plain.options.cancel.is_free
      and offered.options.cancel.answer_by == plain.options.cancel.answer_by
      and offered.options.cancel.settlement.cost <= plain.options.cancel.settlement.cost
      and offered.options.travel?.settlement.cost == plain.options.travel?.settlement.cost
  }
}
