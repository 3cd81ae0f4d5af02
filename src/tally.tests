import ./grade { PriceRow }
import ./helpers { pulp, sawlog, stem_of }

fn tally_of(trees: [Tree]) -> List<Tally> { by_species(review.review_day(trees), trees) }

test "a log counts under the last listed length that it reaches" {
  overlapping = Grade { ..sawlog(), overlength_cm: 150 }
  var felled = Tree("1", "pine", stem_of([(0, 200), (1401, 200)]), [overlapping], 1)
  for length in [500, 499, 400] { felled.cut_log(length, 0) }
  expect tally_of([felled])[0].rows.map(row => (row.length_cm, row.cut.logs))
    == [(400, 2), (500, 1)]
}

test "a log that's paid under a cent has its grade, and only one that meets none is waste" {
  twigs = Grade { ..pulp(), prices: [PriceRow { top_mm: 0, eur_per_m3: [1] }] }
  var felled = Tree("1", "pine", stem_of([(0, 20), (1000, 20)]), [sawlog(), twigs], 0)
  felled.cut_log(300, 1)
  felled.cut_log(300, 0)
  felled.cut_log(299, 1)

  // Each centimeter holds 3,141 mm³.
  tally = tally_of([felled])[0]
  expect tally.rows.map(row => (row.grade, row.cut)) == [(1, Amount { logs: 2, cm3: 2 * 942 })]
  expect tally.waste_cm3(:cut) == 3141 - 2 * 942
}
