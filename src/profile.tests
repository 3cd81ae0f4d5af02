fn smoothed(points: [(Cm, Mm)]) -> List<Mm> {
  smooth(points.map(((at, diameter)) => Reading { at, diameter }))
}

test "straight lines join the readings, rounding down" {
  expect smoothed([(0, 100), (4, 90), (6, 90)]) == [100, 97, 95, 92, 90, 90, 90]
}

test "a bump is bridged, however many readings it covers" {
  expect smoothed([(0, 100), (2, 130), (4, 92)]) == [100, 98, 96, 94, 92]
  expect smoothed([(0, 100), (1, 130), (2, 125), (3, 101), (4, 92)]) == [100, 98, 96, 94, 92]
}

test "a bump at the top keeps the diameter below it" {
  expect smoothed([(0, 100), (2, 96), (4, 120)]) == [100, 98, 96, 96, 96]
}

test "the longest and thickest stem that can be given" {
  diameters = smoothed([(0, 15_000), (15_000, 0)])
  expect every cm in 0..=15_000 { diameters[cm] == 15_000 - cm }
}

type Step = Int where 1 <= it <= 6
type Thickness = Int where 0 <= it <= 12

// From the butt up: how far the next reading is, and its diameter.
type Steps = List<(Step, Thickness)> where 1 <= it.size <= 8

test "a branch anywhere on the stem changes no diameter" (
  butt: Thickness,
  steps: Steps,
  swelling: Step,
) {
  var points: List<(Cm, Mm)> = [(0, butt)]
  for i, (step, diameter) in steps { points.push((points[i].0 + step, diameter)) }

  for i in 1..points.size {
    thinnest_below = points[..i].map(point => point.1).min() else panic("the butt is below it")
    for at in points[i - 1].0 + 1..points[i].0 {
      var branched = copy points
      branched.insert(i, (at, thinnest_below + swelling))
      expect smoothed(branched) == smoothed(points)
    }
  }
}
