import ./assessment { assess }
import ./samples { change, dossier_with, hours, need, room, van }

fn rulings(changes: [Change]) -> List<Ruling> { assess(dossier_with(changes)).changes }

fn severities(changes: [Change]) -> List<Severity> { rulings(changes).map(each => each.severity) }

test "a substitute is checked against each need, and followed to what it loses" {
  expect rulings([change("hotel", room(780))]) == [
    Ruling {
      service: "hotel",
      severity: :access_lost,
      need_checks: [
        NeedCheck { need: need("door_width_mm", :at_least(850)), fit: :not_met, measured: 780 },
      ],
      loses: ["transfer", "hotel", "boat", "dinner"],
    },
  ]
}

test "each kind of change is classified" {
  expect severities([change("hotel", room(900))]) == [:minor]
  expect severities([change("hotel", room(900, worth: 500))]) == [:significant]
  expect severities([change("hotel", room(none))]) == [:access_lost]
  expect severities([change("boat", :withdrawal)]) == [:minor]
  expect severities([change("flight", :withdrawal)]) == [:access_lost]
  expect severities([change("flight", :new_times(hours(9, 12)))]) == [:minor]

  earlier = change("flight", :new_times(hours(-8, -5)))
  expect severities([earlier]) == [:access_lost]
  expect severities([earlier, change("transfer", :new_times(hours(-3, -2)))])
    == [:significant, :minor]
}

test "a replaced notice is superseded, and so are new times for a withdrawn service" {
  expect severities([change("hotel", room(700)), change("hotel", room(900))])
    == [:superseded, :minor]
  expect severities([change("boat", :withdrawal), change("boat", :new_times(hours(1, 2)))])
    == [:minor, :superseded]
}

test "the increase that passes the limit is significant, by the order of the notices" {
  expect severities([
    change("hotel", :price_increase(60), "2027-03-03"),
    change("flight", :price_increase(60), "2027-03-01"),
    change("flight", :price_increase(60), "2027-03-02"),
  ]) == [:significant, :minor, :minor]
}

test "a harmless change isn't blamed for a connection that another one broke" {
  expect severities([change("hotel", room(900)), change("transfer", van(true, to: "Hotel Sol"))])
    == [:minor, :access_lost]
  expect severities([
    change("flight", :new_times(hours(13, 16))),
    change("transfer", :new_times(hours(14, 15))),
  ]) == [:access_lost, :minor]
}

test "two changes share the blame if it takes both to break a connection, or if either would" {
  by = each(1, 3)
  expect severities([
    change("flight", :new_times(hours(8 + by, 11 + by))),
    change("transfer", :new_times(hours(13 - by, 14 - by))),
  ]) == [:access_lost, :access_lost]
}
