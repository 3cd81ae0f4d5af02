import ./profile { Cm, Mm, Reading }
import ./stem { Stem, Zone }

// A stem from its (position, diameter) pairs.
pub fn stem_of(points: [(Cm, Mm)], zones: [Zone] = []) -> Stem {
  Stem(points.map(((at, diameter)) => Reading { at, diameter }), zones)
}
