import ./grade { PriceRow }
import ./helpers { pulp, sawlog, stem_of }

fn pine(kerf: Cm = 1) -> Tree {
  firewood = Grade {
    ..pulp(),
    name: "firewood",
    prices: [PriceRow { top_mm: 0, eur_per_m3: [10] }],
  }

  birch = Grade { ..pulp(), species: "birch", prices: [PriceRow { top_mm: 0, eur_per_m3: [1] }] }
  Tree("1", "pine", stem_of([(0, 200), (1000, 200)]), [birch, sawlog(), pulp(), firewood], kerf)
}

test "each piece begins after the saw cut that ended the one before" {
  var tree = pine(kerf: 2)
  tree.cut_waste(30)
  tree.cut_log(500, 0)
  tree.cut_log(400, 1)
  expect tree.logs == [
    Log { start: 32, end: 532, grade: 0, cents: 1413 },
    Log { start: 534, end: 934, grade: 1, cents: 376 },
  ]
  expect tree.rejects == []
}

test "a piece may end at the top, but not past it" {
  var tree = pine()
  tree.cut_log(500, 0)
  expect tree.cut_log(500, 0) fails PastTheTop { end: 1001 }
  expect tree.cut_waste(500) fails PastTheTop { end: 1001 }
  tree.cut_log(499, 1)
  expect tree.cut_waste(1) fails PastTheTop { end: 1002 }
}

test "a reject is paid as its species' cheapest grade that it meets, or not at all" {
  var tree = pine()
  tree.cut_log(499, 0)
  tree.cut_log(299, 1)
  expect tree.logs == [
    Log { start: 0, end: 499, grade: 2, cents: 156 },
    Log { start: 500, end: 799, grade: 1, cents: 0 },
  ]
  expect tree.rejects == [
    Reject { log: 0, cut_for: 0, miss: :wrong_length },
    Reject { log: 1, cut_for: 1, miss: :wrong_length },
  ]
}

test "a reject's cheapest grade may be listed first, and of two that tie, the first is named" {
  dear = Grade { ..pulp(), name: "dear", prices: [PriceRow { top_mm: 0, eur_per_m3: [99] }] }
  grades = [sawlog(), pulp(), dear, Grade { ..pulp(), name: "twin" }]
  var tree = Tree("1", "pine", stem_of([(0, 200), (1000, 200)]), grades, 1)
  tree.cut_log(499, 0)
  expect tree.logs == [Log { start: 0, end: 499, grade: 1, cents: 470 }]
}
