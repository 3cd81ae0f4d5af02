import ./grade { Grade, PriceRow }
import ./profile { Cm, Mm, Reading }
import ./stem { Stem, Zone }

// A stem from its (position, diameter) pairs.
pub fn stem_of(points: [(Cm, Mm)], zones: [Zone] = []) -> Stem {
  Stem(points.map(((at, diameter)) => Reading { at, diameter }), zones)
}

pub fn sawlog() -> Grade {
  Grade {
    species: "pine",
    name: "sawlog",
    lengths_cm: [400, 500],
    overlength_cm: 5,
    max_diameter_mm: 400,
    max_defect_cm: Map.of_pairs([("crook", 20)]),
    prices: [
      PriceRow { top_mm: 150, eur_per_m3: [0, 70] },
      PriceRow { top_mm: 200, eur_per_m3: [80, 90] },
    ],
  }
}

pub fn pulp() -> Grade {
  Grade {
    species: "pine",
    name: "pulp",
    lengths_cm: [300],
    overlength_cm: 200,
    max_defect_cm: Map.of_pairs([("crook", 500), ("rot", 500)]),
    prices: [PriceRow { top_mm: 60, eur_per_m3: [30] }],
  }
}
