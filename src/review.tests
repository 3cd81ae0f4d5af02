import ./helpers { as_pulp, as_sawlog, cut_cylinder, pulp, sawlog, stem_of }
import ./tree { PieceLength }

test "the loss is what the best plan would have added" {
  review = Review(cut_cylinder([(500, as_pulp), (400, as_sawlog)]), 0)
  expect review.loss == (1427 + 1015) - (471 + 1005)
}

test "a plan that can't be beaten is suggested as it is" {
  felled =
    cut_cylinder(each([(505, as_sawlog), (404, as_sawlog)], [(404, as_sawlog), (505, as_sawlog)]))
  review = Review(felled, 0)
  expect review.loss == 0 and review.suggested == felled.logs
}

test "a worthless log is never suggested, even if nothing better can be cut" {
  var felled = Tree("1", "pine", stem_of([(0, 50), (400, 40)]), [pulp()], 1)
  felled.cut_log(300, 0)
  review = Review(felled, 0)
  expect review.loss == 0 and review.suggested == []
}

// The suggested logs on a cylinder of this length, with a margin of 2.
fn suggested_on(stem_cm: Cm, logs: [(PieceLength, Size)]) -> List<(Int, Int, Int)> {
  Review(cut_cylinder(logs, stem_cm), 2).suggested
    .map(log => (Int(log.start), Int(log.end), Int(log.grade)))
}

test "her own length is suggested only if no plan that has the margin is as good" {
  expect suggested_on(505, [(500, as_sawlog)]) == [(0, 503, as_sawlog)]
  expect suggested_on(505, [(505, as_sawlog)]) == [(0, 505, as_sawlog)]
  expect suggested_on(500, [(500, as_pulp)]) == [(0, 500, as_sawlog)]
  expect suggested_on(808, [(505, as_sawlog)]) == [(0, 403, as_sawlog), (404, 807, as_sawlog)]
  expect suggested_on(908, [(505, as_sawlog)]) == [(0, 505, as_sawlog), (506, 908, as_sawlog)]
}

test "one of her logs may stay while another is cut anew" {
  expect suggested_on(909, [(505, as_sawlog), (400, as_sawlog)])
    == [(0, 505, as_sawlog), (506, 909, as_sawlog)]
  expect suggested_on(909, [(400, as_pulp), (2, as_pulp), (505, as_sawlog)])
    == [(0, 403, as_sawlog), (404, 909, as_sawlog)]
}

test "if cutting anew only ties, her regraded logs stay in their order" {
  expect suggested_on(1413, [(505, as_sawlog), (503, as_sawlog), (403, as_pulp)])
    == [(0, 505, as_sawlog), (506, 1009, as_sawlog), (1010, 1413, as_sawlog)]
  expect suggested_on(1413, [(505, as_sawlog), (403, as_pulp), (503, as_sawlog)])
    == [(0, 505, as_sawlog), (506, 909, as_sawlog), (910, 1413, as_sawlog)]
}

test "a paid reject may stay in the suggestion, but a worthless one doesn't" {
  expect suggested_on(310, [(300, as_sawlog), (9, as_pulp)]) == [(0, 310, as_pulp)]
  expect suggested_on(301, [(301, as_sawlog)]) == [(0, 301, as_pulp)]
  expect suggested_on(510, [(505, as_sawlog), (4, as_pulp)]) == [(0, 505, as_sawlog)]

  var felled = Tree("1", "pine", stem_of([(0, 140), (510, 140)]), [sawlog(), pulp()], 1)
  felled.cut_log(500, as_sawlog)
  felled.cut_log(9, as_pulp)
  review = Review(felled, 2)
  expect review.loss == 0 and review.suggested == felled.logs[..1]
}

test "the largest losses come first, and ties keep the day's order" {
  reviews = review_day([
    cut_cylinder([(505, as_sawlog), (404, as_sawlog)], name: "good"),
    cut_cylinder([(500, as_sawlog)], name: "z"),
    cut_cylinder([], name: "uncut"),
    cut_cylinder([(500, as_sawlog)], name: "a"),
  ])
  expect reviews.map(review => review.tree.name) == ["uncut", "z", "a", "good"]
}

test "a long day's ties keep their order too, whichever core finishes first" {
  // The even ones are uncut, and so lose more. All are short, so that the search is quick.
  trees = List.filled_by(60, number => {
    var felled = Tree("{number}", "pine", stem_of([(0, 200), (310, 200)]), [pulp()], 1)
    if number % 2 == 1 { felled.cut_log(300, 0) }
    felled
  })

  expect review_day(trees).map(review => review.tree.name)
    == List.filled_by(30, n => "{2 * n}") + List.filled_by(30, n => "{2 * n + 1}")
}
