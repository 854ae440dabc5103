import ./samples { usual_terms }

test "a late fee starts on its own day, whatever order the bands are listed in" {
  var terms = usual_terms()
  if each(false, true) { terms.late_cancellation_fees.reverse() }

  expect [1_000_000, 71, 70, 15, 14, 0, -3].map(days => terms.fee_percent(days))
    == [10, 10, 50, 50, 100, 100, 100]
}

test "of two bands that start on the same day, the cheaper applies" {
  var terms = usual_terms()
  terms.late_cancellation_fees.push(LateFee { within_days: 14, percent: 90 })
  expect terms.fee_percent(3) == 90
}

test "the limit on increases isn't rounded up" {
  expect usual_terms().increase_limit(1000) == 80
  expect usual_terms().increase_limit(999.99) == 79.99
}
