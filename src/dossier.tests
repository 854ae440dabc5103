import ./booking { Dependency, Period }
import ./samples { change, date, dossier_with, hours, link }

fn check_with_dinner_needing(take dependency: Dependency) {
  var dossier = dossier_with([])
  dossier.booking.services[4].depends_on.push(dependency)
  dossier.check()
}

test "a change has to be to a booked service, and already notified" {
  dossier_with([change("boat", :withdrawal, "2027-05-01")]).check()
  expect dossier_with([change("boat", :withdrawal, "2027-05-02")]).check() fails :notified_later(1)
  expect dossier_with([change("boat", :withdrawal), change("Hotel", :withdrawal)])
    .check() fails :unknown_service(2, "Hotel")
}

test "ids can't be repeated" {
  var dossier = dossier_with([])
  dossier.booking.services[4].id = "flight"
  expect dossier.check() fails :repeated_id("flight")
}

test "a dependency has to name another service, and work as booked" {
  expect check_with_dinner_needing(link("taxi", :after)) fails :unknown_dependency("dinner", "taxi")
  expect check_with_dinner_needing(link("dinner", :any_time)) fails :depends_on_itself("dinner")
  expect check_with_dinner_needing(link("boat", :before)) fails :never_connected("dinner", "boat")
  expect check_with_dinner_needing(link("hotel", :during)) fails :never_connected("dinner", "hotel")
}

test "a longest wait is only for one service that follows another, and has to hold as booked" {
  check_with_dinner_needing(Dependency { ..link("boat", :after), max_wait_minutes: 60 })
  expect check_with_dinner_needing(Dependency {
    ..link("boat", :after),
    max_wait_minutes: 59,
  }) fails :booked_wait_too_long("dinner", "boat")

  untimed = Dependency { ..link("hotel", each(:during, :any_time)), same_place: false }
  expect check_with_dinner_needing(Dependency {
    ..untimed,
    max_wait_minutes: 9999,
  }) fails :no_wait_to_limit("dinner", "hotel")
}

test "money is refused only when its total can't be held" {
  dossier_with([change("boat", :price_increase(92_233_720_368_545_758.07))]).check()
  expect dossier_with([change("boat", :price_increase(92_233_720_368_545_758.08))])
    .check() fails :too_much_money
}

test "the departure is compared with the earliest start's date in UTC, wherever that's listed" {
  (starts, departure, is_near) = each(
    (hours(-24, 0).starts, "2027-06-12", true),
    (hours(-24, 0).starts - 1us, "2027-06-12", false),
    (hours(0, 1).starts - 1us, "2027-06-10", true),
    (hours(0, 1).starts, "2027-06-10", false),
  )
  var dossier = dossier_with([])
  dossier.booking.departure = date(departure)
  dossier.booking.services[2].period = Period { starts, ends: hours(14, 114).ends }
  if is_near {
    dossier.check()
  } else {
    expect dossier.check() fails :wrong_departure(date(departure), starts)
  }
}

test "a start after the year 9999 is still named by its own date" {
  last = date("9999-12-31")
  expect message(:wrong_departure(last, last.start_of_day() + 48h)).ends_with("+010000-01-02 (UTC)")
}

fn message(mistake: Mistake) -> Text { mistake.text() }

test message {
  :unknown_dependency("boat", "taxi")  => "'boat' depends on 'taxi', which isn't booked"
  :depends_on_itself("boat")           => "'boat' depends on itself"
  :never_connected("boat", "hotel")    => "as booked, the times or places of 'boat' don't connect with 'hotel'"
  :unknown_service(2, "taxi")          => "change 2 is to 'taxi', which isn't booked"
  :no_wait_to_limit("boat", "hotel")   => "'boat' isn't after or before 'hotel', so it can't have max_wait_minutes"
  :booked_wait_too_long("van", "boat") => "as booked, the wait between 'van' and 'boat' is longer than max_wait_minutes"
  :notified_later(2)                   => "change 2 was notified after the day of the assessment"
}
