import ./samples { hours, link, usual_booking }

test "a connection needs its whole gap, and no more" {
  flight = hours(8, 11)
  expect link("flight", :after, 60).is_on_time(hours(12, 13), flight)
  expect not link("flight", :after, 61).is_on_time(hours(12, 13), flight)
  expect link("flight", :before, 120).is_on_time(hours(5, 6), flight)
  expect not link("flight", :before, 121).is_on_time(hours(5, 6), flight)
  expect not link("flight", :after, Int.max_value()).is_on_time(hours(12, 13), flight)
}

test "an excursion has to fit inside the stay" {
  stay = hours(10, 20)
  expect link("hotel", :during).is_on_time(hours(10, 20), stay)
  expect link("hotel", :during, 60).is_on_time(hours(11, 19), stay)
  expect not link("hotel", :during, 60).is_on_time(each(hours(10, 19), hours(11, 20)), stay)
  expect link("hotel", :any_time).is_on_time(hours(0, 1), stay)
}

test "two services meet if they have a place in common" {
  meets = link("hotel", :any_time)
  expect meets.is_in_place(["Faro", "Hotel Mar"], ["Hotel Mar"])
  expect not meets.is_in_place(["Faro", "Hotel Mar"], ["Hotel Sol"])
  expect Dependency { ..meets, same_place: false }.is_in_place(["Faro"], ["Hotel Sol"])
}

test "a shift is the larger move of either end, earlier or later" {
  expect hours(6, 12).shift_from(hours(8, 11)) == 2h
  expect hours(9, 15).shift_from(hours(8, 11)) == 4h
}

expect usual_booking().original_price() == 2000
