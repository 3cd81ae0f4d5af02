import ./grade { Grade, PriceRow }
import ./profile { Cm, Mm, Reading }
import ./stem { Stem, Zone }
import ./tree { PieceLength, Tree }

// A stem from its (position, diameter) pairs.
pub fn stem_of(points: [(Cm, Mm)], zones: [Zone] = []) -> Stem {
  Stem(points.map(((at, diameter)) => Reading { at, diameter }), zones)
}

pub fn sawlog() -> Grade {
  Grade {
    species: "pine",
    name: "sawlog",
    lengths_cm: [400, 500],
    overlength_cm: 5,
    max_diameter_mm: 400,
    max_defect_cm: Map.of_pairs([("crook", 20)]),
    prices: [
      PriceRow { top_mm: 150, eur_per_m3: [0, 70] },
      PriceRow { top_mm: 200, eur_per_m3: [80, 90] },
    ],
  }
}

pub fn pulp() -> Grade {
  Grade {
    species: "pine",
    name: "pulp",
    lengths_cm: [300],
    overlength_cm: 200,
    max_defect_cm: Map.of_pairs([("crook", 500), ("rot", 500)]),
    prices: [PriceRow { top_mm: 60, eur_per_m3: [30] }],
  }
}

// The positions of those two grades in a cylinder's price list.
pub const as_sawlog = 0
pub const as_pulp = 1

// A pine of 200 mm that's cut into these logs, with a kerf of 1 cm. If it's 910 cm long, its best
// logs are sawlogs of 505 and 404 cm, for 1427 and 1015 cents. Those of 504 and 405 cm tie with
// them.
pub fn cut_cylinder(logs: [(PieceLength, Size)], stem_cm: Cm = 910, name: Str = "1") -> Tree {
  var felled = Tree(name, "pine", stem_of([(0, 200), (stem_cm, 200)]), [sawlog(), pulp()], 1)
  for (length, grade) in logs { felled.cut_log(length, grade) }
  felled
}
