// Which notices stand, and which are superseded.
import holiday_altered { Alteration, Change }
import ../src/samples { offer, van }
import ./algarve { assessed, notice, offer_costs, room, severities, times }

fn three_nights() -> Alteration { times("12T14:00", "15T10:00") }

fn cut_short_and_withdrawn() -> List<Change> {
  [notice("hotel", three_nights(), "2027-04-01"), notice("hotel", :withdrawal, "2027-04-20")]
}

test "a room that's offered after a withdrawal is for the booked week" {
  expect offer_costs(assessed(cut_short_and_withdrawn(), offers: [
    offer("twin", [("hotel", room())]),
  ])) == [2000]
}

test "a room that's notified after a withdrawal is for the booked week, and the old times stay superseded" {
  assessment = assessed(cut_short_and_withdrawn() + [notice("hotel", room())])
  expect assessment.changes.map(ruling => ruling.severity) == [:superseded, :superseded, :minor]
  expect assessment.options.travel?.settlement.cost == 2000
  expect assessment.options.cancel.settlement.cost == 1000
}

test "a withdrawn transfer's new times don't rule out an offer of another" {
  changes: List<Change> = [
    notice("transfer", times("12T18:00", "12T19:00"), "2027-04-01"),
    notice("transfer", :withdrawal),
  ]
  expect offer_costs(assessed(changes, offers: [offer("van", [("transfer", van(true))])])) == [2000]
}

test "an offered room has any new times that no withdrawal follows" {
  earlier: List<Change> = each([], [notice("hotel", :withdrawal, "2027-04-01")])
  changes = earlier + [notice("hotel", three_nights(), each("2027-04-01", "2027-04-28"))]
  expect offer_costs(assessed(changes, offers: [offer("twin", [("hotel", room())])])) == [1326.82]
}

fn late_flight() -> Change {
  notice("flight", times("12T09:00", "12T12:00"), "2027-04-01")
}

test "if a transfer is moved to meet a late flight and then moved back, the flight is blamed" {
  back = assessed([
    late_flight(),
    notice("transfer", times("12T14:00", "12T15:00"), "2027-04-02"),
    notice("transfer", times("12T13:00", "12T14:00"), "2027-04-03"),
  ])
  expect severities(back) == [:access_lost, :superseded, :minor] and back.options.cancel.is_free
}

test "a right to cancel ends when the flight that gave it is moved back" {
  back = assessed([late_flight(), notice("flight", times("12T08:00", "12T11:00"), "2027-04-02")])
  expect severities(back) == [:superseded, :minor] and back.options.cancel.settlement.cost == 1000
}
