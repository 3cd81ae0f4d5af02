// A world that's small enough to try every plan. Its stems are thick and its prices high, so that
// a centimeter of wood is worth many cents.
import ./grade { Euros, Grade, Price, PriceRow }
import ./helpers { stem_of }
import ./profile { Cm, Mm }
import ./stem { Stem, Zone }

pub type Small = Int where 0 <= it <= 3

type Overlength = Int where 0 <= it <= 5

pub data SmallGrade {
  shortest: Small,
  overlength: Overlength,
  top: Small,
  thickest: Small,
  rot: Small,
  prices: [Small; 4],
}

pub type SmallGrades = List<SmallGrade> where it.size <= 2

// each centimeter's taper, and its rot
pub type SmallStem = List<(Small, Bool)> where 1 <= it.size <= 11

pub fn SmallGrade.as_grade(self) -> Grade {
  eur = @prices.map(price => Price(Euros.units(price * 10_000)))
  Grade {
    species: "pine",
    name: "small",
    lengths_cm: [@shortest + 1, @shortest + 3],
    overlength_cm: @overlength,
    max_diameter_mm: 1000 - 20 * @thickest,
    max_defect_cm: Map.of_pairs([("rot", Cm(@rot))]),
    prices: [
      PriceRow { top_mm: 800 + 40 * @top, eur_per_m3: copy eur[..2] },
      PriceRow { top_mm: 940, eur_per_m3: copy eur[2..] },
    ],
  }
}

// What a log brings, from the README's words. `diameters` has one more item than `rot`.
pub fn SmallGrade.pays(self, diameters: [Int], rot: [Bool]) -> Int? {
  length = rot.size
  top = diameters[length]
  over = if length >= @shortest + 3 { length - @shortest - 3 } else { length - @shortest - 1 }
  if over < 0 or over > @overlength or top < 800 + 40 * @top { return none }
  if diameters.any(d => d > 1000 - 20 * @thickest) or rot.count(is_rot => is_rot) > @rot {
    return none
  }

  eur = 100 * @prices[2 * Int(top >= 940) + Int(length >= @shortest + 3)]
  if eur == 0 { return none }

  var mm3 = 0
  for cm in 0..length {
    (a, b) = (diameters[cm], diameters[cm + 1])

    // a cut cone, with π as 355/113
    mm3 += (3 * (a + b).pow(2) + (a - b).pow(2)) * 3550 / (48 * 113)
  }

  mm3 / 1000 * eur / 10_000
}

// Whether the program may choose this length, from the README's words.
pub fn SmallGrade.has_margin(self, length: Int, margin: Int) -> Bool {
  [@shortest + 1, @shortest + 3].any(listed => {
    to_nearer_end = min(length - listed, listed + @overlength - length)
    to_nearer_end >= margin or to_nearer_end == @overlength / 2
  })
}

// A log at one of her `own` places needs no margin. `from` is where this wood is in her stem.
pub fn most_by_trying_all(
  diameters: [Int],
  rot: [Bool],
  grades: [SmallGrade],
  kerf: Int,
  margin: Int,
  own: [(Int, Int)] = [],
  from: Int = 0,
) -> Int {
  if rot.is_empty() { return 0 }
  var most = most_by_trying_all(diameters[1..], rot[1..], grades, kerf, margin, own, from + 1)
  for length in 1..=rot.size {
    cents = grades
        .filter(grade => grade.has_margin(length, margin) or own.has((from, from + length)))
        .filter_map(grade => grade.pays(diameters[..length + 1], rot[..length]))
        .max()
      else continue
    next = min(length + kerf, rot.size)
    above =
      most_by_trying_all(diameters[next..], rot[next..], grades, kerf, margin, own, from + next)
    most = max(most, cents + above)
  }

  most
}

// The stem, and its diameters as the model has them.
pub fn small_stem(slices: SmallStem) -> (Stem, List<Int>) {
  var diameters: List<Int> = [1000], zones = List<Zone>(), points: List<(Cm, Mm)> = [(0, 1000)]
  for cm, (taper, is_rot) in slices {
    diameters.push(diameters[cm] - 10 * taper)
    points.push((cm + 1, diameters[cm + 1]))
    if is_rot { zones.push(Zone { kind: "rot", from: cm, to: cm + 1 }) }
  }

  (stem_of(points, zones), diameters)
}
