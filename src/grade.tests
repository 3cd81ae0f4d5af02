import ./helpers { sawlog, stem_of }
import ./stem { Zone }

fn appraise_cylinder(length: Cm, diameter: Mm) -> Appraisal {
  sawlog().appraise(stem_of([(0, diameter), (600, diameter)]), 0, length)
}

// The values were worked out by hand, as π × radius² × length × price.
test appraise_cylinder {
  399, 200 => :misses(:wrong_length)
  400, 200 => :worth(1005)
  405, 200 => :worth(1017)
  406, 200 => :misses(:wrong_length)
  500, 200 => :worth(1413)
  506, 200 => :misses(:wrong_length)
  500, 199 => :worth(1088)
  500, 150 => :worth(618)
  500, 149 => :misses(:too_thin)
  400, 199 => :misses(:size_not_bought)
  500, 400 => :worth(5654)
  500, 401 => :misses(:too_thick)
}

test "the top sets the price, and the butt has to fit the saw" {
  stem = stem_of([(0, 401), (10, 400), (510, 150), (600, 100)])
  expect sawlog().appraise(stem, 0, 500) == :misses(:too_thick)
  expect sawlog().appraise(stem, 10, 510) == :worth(stem.volume_cm3(10, 510) * 7000 / 1_000_000)
  expect sawlog().appraise(stem, 11, 511) == :misses(:too_thin)
}

test "a defect is allowed up to its limit" {
  stem = stem_of([(0, 200), (600, 200)], [Zone { kind: "crook", from: 380, to: 450 }])
  expect sawlog().appraise(stem, 0, 400) is :worth(_)
  expect sawlog().appraise(stem, 1, 401) == :misses(:defective)
}
