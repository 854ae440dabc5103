// Why an offer's changes stand once they're notified, and why one that works does no harm.
part of appraisal

proof fn offer_adds_no_increase(offer: Offer, dossier: Dossier, changes: [Change]) {
  require is_notified(changes, offer, dossier) and is_well_formed(offer, dossier.booking.services)

  claim changes.sum(change => change.increase().units)
    == dossier.changes.sum(change => change.increase().units)
}

proof fn other_supplies_stand(offer: Offer, dossier: Dossier, changes: [Change]) {
  require is_notified(changes, offer, dossier)

  claim every service in dossier.booking.services {
    if every change in offer.changes { change.service != service.id } {
      identical(supply_now(service, changes), supply_now(service, dossier.changes))
    }
  }
}

proof fn working_offer_suits(
  offer: Offer,
  dossier: Dossier,
  changes: [Change],
  standing: [Outcome],
  after: [Outcome],
) {
  spec services = dossier.booking.services

  require is_notified(changes, offer, dossier) and is_well_formed(offer, services)
  require dossier.changes.all(change => change.notified <= dossier.assessed_on)
  require after.size == services.size and every at, service in services {
    if is_taken_away(service, changes) { after[at].status is not :usable }
  }

  claim if keeps_enough(offer, services, standing, after) { is_known_to_suit(offer, services) }

  // Nothing supersedes the offer's changes, so an unsuitable substitute would lose its service.
  prove every at in dossier.changes.size..changes.size { is_last_word(changes, at) }
}

proof fn working_offer_loses_no_need(
  offer: Offer,
  dossier: Dossier,
  changes: [Change],
  standing: [Outcome],
  after: [Outcome],
) {
  spec services = dossier.booking.services

  require is_notified(changes, offer, dossier)
  require names_lost_needs(standing, services, dossier.changes)
    and names_lost_needs(after, services, changes)

  claim if keeps_enough(offer, services, standing, after) { loses_no_need(standing, after) }

  other_supplies_stand(offer, dossier, changes)
}
