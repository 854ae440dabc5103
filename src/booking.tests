import ./samples { hours, link, usual_booking }

test "a connection needs its whole gap, and no more" {
  flight = hours(8, 11)
  expect link("flight", :after, 60).has_time_to_spare(hours(12, 13), flight)
  expect not link("flight", :after, 61).has_time_to_spare(hours(12, 13), flight)
  expect link("flight", :before, 120).has_time_to_spare(hours(5, 6), flight)
  expect not link("flight", :before, 121).has_time_to_spare(hours(5, 6), flight)
  expect not link("flight", :after, Int.max_value()).has_time_to_spare(hours(12, 13), flight)
}

test "an excursion has to fit inside the stay" {
  stay = hours(10, 20)
  expect link("hotel", :during).has_time_to_spare(hours(10, 20), stay)
  expect link("hotel", :during, 60).has_time_to_spare(hours(11, 19), stay)
  expect not link("hotel", :during, 60).has_time_to_spare(each(hours(10, 19), hours(11, 20)), stay)
  expect link("hotel", :any_time).has_time_to_spare(hours(0, 1), stay)
}

test "two services meet if they have a place in common" {
  meets = link("hotel", :any_time)
  expect meets.has_meeting_place(["Faro", "Hotel Mar"], ["Hotel Mar"])
  expect not meets.has_meeting_place(["Faro", "Hotel Mar"], ["Hotel Sol"])
  expect Dependency { ..meets, same_place: false }.has_meeting_place(["Faro"], ["Hotel Sol"])
}

test "a shift is the larger move of either end, earlier or later" {
  expect hours(6, 12).shift_from(hours(8, 11)) == 2h
  expect hours(9, 15).shift_from(hours(8, 11)) == 4h
}

expect usual_booking().original_price() == 2000
