import ./helpers { pulp, sawlog, stem_of }
import ./small_world { Small, SmallGrades, SmallStem, most_by_trying_all, small_stem }
import ./stem { Zone }

fn cuts(stem: Stem, grades: [Grade], kerf: Cm = 1, margin: Cm = 0) -> List<(Int, Int, Text)> {
  Search(stem, grades, kerf, margin)
    .best_plan()
    .map(log => (Int(log.start), Int(log.end), grades[log.grade].name))
}

test "nothing is cut from a stem that's too short or too thin, or that nobody buys" {
  expect cuts(stem_of([(0, 200), (299, 200)]), [sawlog(), pulp()]) == []
  expect cuts(stem_of([(0, 59), (900, 50)]), [sawlog(), pulp()]) == []
  expect cuts(stem_of([(0, 200), (900, 200)]), []) == []
}

test "two cheaper logs beat the one with the best price, if the saw fits between them" {
  expect cuts(stem_of([(0, 200), (801, 200)]), [sawlog()])
    == [(0, 400, "sawlog"), (401, 801, "sawlog")]
  expect cuts(stem_of([(0, 200), (800, 200)]), [sawlog()]) == [(0, 505, "sawlog")]
  expect cuts(stem_of([(0, 200), (800, 200)]), [sawlog()], kerf: 0).size == 2
}

test "a short rotten butt is cut off, and a long one goes to pulp" {
  short = stem_of([(0, 200), (550, 200)], [Zone { kind: "rot", from: 0, to: 45 }])
  expect cuts(short, [sawlog(), pulp()]) == [(45, 550, "sawlog")]
  long = stem_of([(0, 200), (806, 200)], [Zone { kind: "rot", from: 0, to: 250 }])
  expect cuts(long, [sawlog(), pulp()]) == [(0, 300, "pulp"), (301, 806, "sawlog")]
}

// The lengths that are cut from a cylinder, for a sawlog of 400 or 500 cm.
fn lengths_cut(stem_cm: Cm, overlength_cm: Cm, margin: Cm) -> List<Int> {
  cuts(stem_of([(0, 200), (stem_cm, 200)]), [Grade { ..sawlog(), overlength_cm }], margin: margin)
    .map(((start, end, _)) => end - start)
}

test lengths_cut {
  510, 4, 0      => [504]
  510, 4, 1      => [503]
  501, 4, 1      => [501]
  500, 4, 1      => [403]
  510, 4, 2      => [502]
  510, 0, 2      => [500]
  510, 1, 2      => [501]
  510, 5, 10     => [503]
  502, 5, 10     => [502]
  401, 5, 10     => []
  510, 4, 15_000 => [502]
  509, 120, 10   => [509]
  515, 120, 20   => [500]
}

fn cuts_keeping(start: Cm, end: Cm, kerf: Cm) -> List<(Int, Int)> {
  kept = Log { start, end, grade: 0, cents: 0 }
  Search(stem_of([(0, 200), (700, 200)]), [pulp()], kerf, margin: 0)
    .best_plan([kept])
    .map(log => (Int(log.start), Int(log.end)))
}

test cuts_keeping {
  302, 398, 2 => [(0, 300), (302, 398), (400, 700)]
  301, 399, 2 => [(301, 399)]
  300, 400, 0 => [(0, 300), (300, 400), (400, 700)]
  0, 199, 1   => [(0, 199), (200, 700)]
  501, 700, 1 => [(0, 500), (501, 700)]
  0, 700, 900 => [(0, 700)]
}

test "the search agrees with trying every plan" (
  slices: SmallStem,
  grades: SmallGrades,
  kerf: Small,
  margin: Small,
) {
  (stem, diameters) = small_stem(slices)
  logs = Search(stem, grades.map(grade => grade.as_grade()), kerf, margin).best_plan()
  rot = slices.map(slice => slice.1)
  paid = logs.sum(log => {
    grades[log.grade].pays(diameters[log.start..log.end + 1], rot[log.start..log.end])
      else panic("a suggested log misses its grade")
  })

  expect logs.all(log => grades[log.grade].has_margin(log.end - log.start, margin))
  expect paid == plan.value(logs)
  expect paid == most_by_trying_all(diameters, rot, grades, kerf, margin)
}
