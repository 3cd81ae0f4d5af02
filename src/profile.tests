fn smoothed(points: [(Cm, Mm)]) -> List<Mm> {
  smooth(points.map(((at, diameter)) => Reading { at, diameter }))
}

test "straight lines join the readings, rounding down" {
  expect smoothed([(0, 100), (4, 90), (6, 90)]) == [100, 97, 95, 92, 90, 90, 90]
}

test "a bump is bridged, however many readings it covers" {
  expect smoothed([(0, 100), (2, 130), (4, 92)]) == [100, 98, 96, 94, 92]
  expect smoothed([(0, 100), (1, 130), (2, 125), (3, 101), (4, 92)]) == [100, 98, 96, 94, 92]
}

test "a bump at the top keeps the diameter below it" {
  expect smoothed([(0, 100), (2, 96), (4, 120)]) == [100, 98, 96, 96, 96]
}

test "the longest and thickest stem that can be given" {
  diameters = smoothed([(0, 15_000), (15_000, 0)])
  expect every cm in 0..=15_000 { diameters[cm] == 15_000 - cm }
}
