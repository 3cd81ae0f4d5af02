import ./grade { Euros, Price, PriceRow }
import ./profile { Mm }
import ./helpers { pulp, sawlog, stem_of }
import ./stem { Zone }

fn cuts(stem: Stem, grades: [Grade], kerf: Cm = 1) -> List<(Int, Int, Text)> {
  best_plan(stem, grades, kerf).map(log => (Int(log.start), Int(log.end), grades[log.grade].name))
}

test "nothing is cut from a stem that's too short or too thin, or that nobody buys" {
  expect cuts(stem_of([(0, 200), (299, 200)]), [sawlog(), pulp()]) == []
  expect cuts(stem_of([(0, 59), (900, 50)]), [sawlog(), pulp()]) == []
  expect cuts(stem_of([(0, 200), (900, 200)]), []) == []
}

test "two cheaper logs beat the one with the best price, if the saw fits between them" {
  expect cuts(stem_of([(0, 200), (801, 200)]), [sawlog()])
    == [(0, 400, "sawlog"), (401, 801, "sawlog")]
  expect cuts(stem_of([(0, 200), (800, 200)]), [sawlog()]) == [(0, 505, "sawlog")]
  expect cuts(stem_of([(0, 200), (800, 200)]), [sawlog()], kerf: 0).size == 2
}

test "a short rotten butt is cut off, and a long one goes to pulp" {
  short = stem_of([(0, 200), (550, 200)], [Zone { kind: "rot", from: 0, to: 45 }])
  expect cuts(short, [sawlog(), pulp()]) == [(45, 550, "sawlog")]
  long = stem_of([(0, 200), (806, 200)], [Zone { kind: "rot", from: 0, to: 250 }])
  expect cuts(long, [sawlog(), pulp()]) == [(0, 300, "pulp"), (301, 806, "sawlog")]
}

fn cuts_keeping(start: Cm, end: Cm, kerf: Cm) -> List<(Int, Int)> {
  kept = Log { start, end, grade: 0, cents: 0 }
  best_plan_keeping([kept], stem_of([(0, 200), (700, 200)]), [pulp()], kerf)
    .map(log => (Int(log.start), Int(log.end)))
}

test cuts_keeping {
  302, 398, 2 => [(0, 300), (302, 398), (400, 700)]
  301, 399, 2 => [(301, 399)]
  300, 400, 0 => [(0, 300), (300, 400), (400, 700)]
  0, 199, 1   => [(0, 199), (200, 700)]
  501, 700, 1 => [(0, 500), (501, 700)]
  0, 700, 900 => [(0, 700)]
}

// A world that's small enough to try every plan. Its stems are thick and its prices high, so that
// a centimeter of wood is worth many cents.
type Small = Int where 0 <= it <= 3

data SmallGrade {
  shortest: Small,
  overlength: Small,
  top: Small,
  thickest: Small,
  rot: Small,
  prices: [Small; 4],
}

type SmallGrades = List<SmallGrade> where it.size <= 2

// each centimeter's taper, and its rot
type SmallStem = List<(Small, Bool)> where 1 <= it.size <= 11

fn SmallGrade.as_grade(self) -> Grade {
  eur = @prices.map(price => Price(Euros.units(price * 10_000)))
  Grade {
    species: "pine",
    name: "small",
    lengths_cm: [@shortest + 1, @shortest + 3],
    overlength_cm: @overlength,
    max_diameter_mm: 1000 - 20 * @thickest,
    max_defect_cm: Map.of_pairs([("rot", Cm(@rot))]),
    prices: [
      PriceRow { top_mm: 800 + 40 * @top, eur_per_m3: copy eur[..2] },
      PriceRow { top_mm: 940, eur_per_m3: copy eur[2..] },
    ],
  }
}

// What a log brings, from the README's words. `diameters` has one more item than `rot`.
fn SmallGrade.pays(self, diameters: [Int], rot: [Bool]) -> Int? {
  length = rot.size
  top = diameters[length]
  over = if length >= @shortest + 3 { length - @shortest - 3 } else { length - @shortest - 1 }
  if over < 0 or over > @overlength or top < 800 + 40 * @top { return none }
  if diameters.any(d => d > 1000 - 20 * @thickest) or rot.count(is_rot => is_rot) > @rot {
    return none
  }

  eur = 100 * @prices[2 * Int(top >= 940) + Int(length >= @shortest + 3)]
  if eur == 0 { return none }

  var mm3 = 0
  for cm in 0..length {
    (a, b) = (diameters[cm], diameters[cm + 1])

    // a cut cone, with π as 355/113
    mm3 += (3 * (a + b).pow(2) + (a - b).pow(2)) * 3550 / (48 * 113)
  }

  mm3 / 1000 * eur / 10_000
}

fn most_by_trying_all(diameters: [Int], rot: [Bool], grades: [SmallGrade], kerf: Int) -> Int {
  if rot.is_empty() { return 0 }
  var most = most_by_trying_all(diameters[1..], rot[1..], grades, kerf)
  for length in 1..=rot.size {
    cents = grades.filter_map(grade => grade.pays(diameters[..length + 1], rot[..length])).max()
      else continue
    next = min(length + kerf, rot.size)
    most = max(most, cents + most_by_trying_all(diameters[next..], rot[next..], grades, kerf))
  }

  most
}

test "the search agrees with trying every plan" (
  slices: SmallStem,
  grades: SmallGrades,
  kerf: Small,
) {
  var diameters: List<Int> = [1000], zones = List<Zone>(), points: List<(Cm, Mm)> = [(0, 1000)]
  for cm, (taper, is_rot) in slices {
    diameters.push(diameters[cm] - 10 * taper)
    points.push((cm + 1, diameters[cm + 1]))
    if is_rot { zones.push(Zone { kind: "rot", from: cm, to: cm + 1 }) }
  }

  logs = best_plan(stem_of(points, zones), grades.map(grade => grade.as_grade()), kerf)
  rot = slices.map(slice => slice.1)
  paid = logs.sum(log => {
    grades[log.grade].pays(diameters[log.start..log.end + 1], rot[log.start..log.end])
      else panic("a suggested log misses its grade")
  })

  expect paid == plan.value(logs)
  expect paid == most_by_trying_all(diameters, rot, grades, kerf)
}
