import ./samples { usual_booking }

expect list_dependents(usual_booking().services) == [[1], [], [1, 3], [4], []]

test "a loss spreads to dependents at any distance, and never the other way" {
  dependents = list_dependents(usual_booking().services)
  expect follow(dependents, [false, false, true, false, false])
    == [:kept, :lost_with(2), :failed, :lost_with(2), :lost_with(3)]
  expect follow(dependents, [false, false, false, false, true])
    == [:kept, :kept, :kept, :kept, :failed]
}

test "services that depend on each other are lost together, and only if one fails" {
  circle: List<List<Size>> = [[1], [0], []]
  expect follow(circle, [false, true, false]) == [:lost_with(1), :failed, :kept]
  expect follow(circle, [false, false, true]) == [:kept, :kept, :failed]
}
