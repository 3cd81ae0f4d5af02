fn lengths_of(spans: [(Cm, Cm)], kerf: Cm) -> (Int, Int, Int) {
  logs = spans.map(((start, end)) => Log { start, end, grade: 0, cents: 0 })
  total = lengths(logs, 1000, kerf)
  (total.logs, total.saw_cuts, total.waste)
}

test "a stem with no logs is all waste" { expect lengths_of([], 1) == (0, 0, 1000) }

test "the ends of the stem need no cut" {
  expect lengths_of([(0, 1000)], 1) == (1000, 0, 0)
  expect lengths_of([(0, 500), (501, 1000)], 1) == (999, 1, 0)
}

test "waste is cut off at the butt, between logs and at the top" {
  expect lengths_of([(50, 450), (500, 900)], 1) == (800, 4, 196)
  expect lengths_of([(50, 450), (500, 900)], 0) == (800, 0, 200)
}

test "a sliver that's thinner than the saw is all sawdust" {
  expect lengths_of([(1, 450), (453, 999)], 2) == (995, 5, 0)
}
