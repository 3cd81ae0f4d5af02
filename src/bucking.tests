import ./grade { PriceRow }
import ./helpers { pulp, sawlog, stem_of }
import ./stem { Zone }

fn cuts(stem: Stem, grades: [Grade], kerf: Cm = 1) -> List<(Int, Int, Text)> {
  best_plan(stem, grades, kerf).map(log => (Int(log.start), Int(log.end), grades[log.grade].name))
}

test "nothing is cut from a stem that's too short or too thin, or that nobody buys" {
  expect cuts(stem_of([(0, 200), (299, 200)]), [sawlog(), pulp()]) == []
  expect cuts(stem_of([(0, 59), (900, 50)]), [sawlog(), pulp()]) == []
  expect cuts(stem_of([(0, 200), (900, 200)]), []) == []
}

test "two cheaper logs beat the one with the best price, if the saw fits between them" {
  expect cuts(stem_of([(0, 200), (801, 200)]), [sawlog()])
    == [(0, 400, "sawlog"), (401, 801, "sawlog")]
  expect cuts(stem_of([(0, 200), (800, 200)]), [sawlog()]) == [(0, 505, "sawlog")]
  expect cuts(stem_of([(0, 200), (800, 200)]), [sawlog()], kerf: 0).size == 2
}

test "a short rotten butt is cut off, and a long one goes to pulp" {
  short = stem_of([(0, 200), (550, 200)], [Zone { kind: "rot", from: 0, to: 45 }])
  expect cuts(short, [sawlog(), pulp()]) == [(45, 550, "sawlog")]
  long = stem_of([(0, 200), (806, 200)], [Zone { kind: "rot", from: 0, to: 250 }])
  expect cuts(long, [sawlog(), pulp()]) == [(0, 300, "pulp"), (301, 806, "sawlog")]
}
