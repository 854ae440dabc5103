// Helpers for the tests of ruled_out.stet and time_left.stet.
import ./assessment { Assessment, assess }
import ./samples { change, dossier_with, hours }

// The flight lands at hour 11, the hotel is from 14 to 114, and the boat trip from 58 to 64. The
// transfer is left out, and a second journey, "ferry", is added.
pub fn assess_with_ferry(changes: [Change], ferry: Period = hours(116, 118)) -> Assessment {
  var dossier = dossier_with(changes)
  dossier.terms.main_services.clear()
  dossier.booking.services[1] = Service {
    id: "ferry",
    kind: :travel,
    price: 100,
    places: ["Faro"],
    period: ferry,
  }

  assess(dossier)
}

pub fn moved(service: Str, from: Int, to: Int) -> Change {
  change(service, :new_times(hours(from, to)))
}
