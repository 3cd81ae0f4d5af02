import ./helpers { pulp, sawlog, stem_of }
import ./profile { Cm, Mm }
import ./stem { Zone }

test "a bump of up to a meter is taken for a branch" {
  expect about_readings(stem_of([(0, 200), (100, 240), (200, 240), (300, 200)])) == []
  expect about_readings(stem_of([(0, 200), (100, 210), (250, 210), (300, 200)])) == []
}

test "a reading that's too thin is noticed, even at the butt" {
  expect about_readings(stem_of([(0, 20), (100, 200), (201, 190)]))
    == ["The bump from 100 to 201 cm is too long for a branch. Is a reading below it too thin?"]
}

// How far a reading is over the true stem. These are on each side of both limits.
table Bump | mm: Int {
  flat     | 0
  noise    | 10
  low      | 11
  branch   | 50
  high     | 51
  mistyped | 900
}

type Bumps = List<Bump> where 1 <= it.size <= 7

test "the first bump that's too high is named, unless one is too long" (bumps: Bumps) {
  spacing = each(50, 100, 101)
  var points: List<(Cm, Mm)> = [(0, 200)]
  for i, bump in bumps { points.push(((i + 1) * spacing, 200 + bump.mm)) }
  found = about_readings(stem_of(points))

  is_too_long = any from in 0..bumps.size {
    any to in from..bumps.size {
      (to - from) * spacing > 100 and bumps[from..=to].all(bump => bump.mm > 10)
    }
  }

  if is_too_long {
    expect not found.is_empty() and found.all(doubt => doubt.contains("too long"))
  } else if bumps.find_where(bump => bump.mm > 50) is some(i) {
    expect found == [
      "The bump at {(i + 1) * spacing} cm is {bumps[i].mm} mm high, too much for a branch. Is it mistyped, or a reading below it too thin?",
    ]
  } else {
    expect found == []
  }
}

test "an unknown defect is mentioned once" {
  zones = ["crok", "rot", "crok"].map(kind => Zone { kind, from: 0, to: 10 })
  felled = Tree("1", "pine", stem_of([(0, 200), (500, 150)], zones), [sawlog(), pulp()], 1)
  expect about(felled, [sawlog(), pulp()])
    == ["The price list never mentions crok, so no log may have any."]
}
