// A range, which is entered as two needs.
import holiday_altered { Alteration, Dossier, Measure, assess }
import ../src/holiday-altered/report { describe }
import ../src/samples { need, offer }
import ./algarve { assessed, example, notice, room, severities, substitute, travel_cost }

fn example_with_bed_between(lowest: Measure, highest: Measure) -> Dossier {
  var dossier = example()
  dossier.booking.services[2].needs += [
    need("bed_height_mm", :at_least(lowest)),
    need("bed_height_mm", :at_most(highest)),
  ]
  dossier
}

fn room_with_bed(height: Measure) -> Alteration {
  :substitution(other) = room() else panic("a room is a substitute")
  var survey = copy other.survey
  survey.measurements["bed_height_mm"] = some(height)
  substitute(other.worth, other.places, survey)
}

test "a bed at the top of a range meets both of its needs" {
  met = assessed([notice("hotel", room_with_bed(550))], example_with_bed_between(450, 550))
  expect severities(met) == [:minor] and met.options.cancel.settlement.cost == 1000
}

test "a bed just over a range loses only the need for its top" {
  high = assessed([notice("hotel", room_with_bed(550.01))], example_with_bed_between(450, 550))
  expect severities(high) == [:access_lost] and travel_cost(high) == 600
  expect high.services[2].lost_needs == [need("bed_height_mm", :at_most(550))]
}

test "an offer that's unknown for a range that nothing can meet is unverified, and asked about once" {
  dossier = Dossier {
    ..example_with_bed_between(560, 550),
    changes: [notice("hotel", :withdrawal)],
    offers: [offer("hotel", [("hotel", room())])],  // An offer may have a service's id.
  }

  assessment = assess(dossier)
  expect assessment.offers[0].verdict is :unverified
  expect describe(dossier, assessment).count("Ask about bed_height_mm for hotel, which is unknown.")
    == 1
}
