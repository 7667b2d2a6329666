import ./helpers { levels_of }

test "the cycle ends with the largest service" {
  nested = levels_of([30, 90, 180])
  expect length(nested) == 6
  expect List.filled_by(6, i => visits_until(nested, 0, i + 1)) == [0, 0, 0, 0, 0, 0]
  expect List.filled_by(6, i => visits_until(nested, 1, i + 1)) == [2, 1, 0, 2, 1, 0]
  expect List.filled_by(6, i => visits_until(nested, 2, i + 1)) == [5, 4, 3, 2, 1, 0]
}

test "a single level is a cycle of one visit" {
  expect length(levels_of([45])) == 1
  expect visits_until(levels_of([45]), 0, 1) == 0
}
