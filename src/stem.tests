import math { pi }
import ./helpers { stem_of }

test "a cylinder has its textbook volume" {
  // π × 10² × 500 is 157,079.6.
  expect stem_of([(0, 200), (900, 200)]).volume_cm3(100, 600) == 157_079
}

test "a cone has its textbook volume, up to the largest stem" {
  length: Cm = each(300, 15_000)
  exact = pi / 12.0 * F64(length).powi(3) / 100.0
  volume = F64(stem_of([(0, length), (length, 0)]).volume_cm3(0, length))
  expect (volume - exact).abs() <= 1.0 + exact / 1e7
}

test "a bump adds no volume" {
  bumpy = stem_of([(0, 200), (50, 260), (100, 190)])
  expect bumpy.volume_cm3(0, 100) == stem_of([(0, 200), (100, 190)]).volume_cm3(0, 100)
}

test "a log may touch a defect zone, but not enter it" {
  stem = stem_of([(0, 200), (900, 100)], [Zone { kind: "rot", from: 300, to: 400 }])
  expect stem.excess_defect(0, 300, Map()) is none
  expect stem.excess_defect(400, 900, Map()) is none
  expect stem.excess_defect(0, 301, Map()) == "rot"
  expect stem.excess_defect(399, 900, Map()) == "rot"
}

test "zones of one kind add up, and their overlap counts once" {
  stem = stem_of(
    [(0, 200), (900, 100)],
    [
      Zone { kind: "crook", from: 500, to: 510 },
      Zone { kind: "crook", from: 100, to: 130 },
      Zone { kind: "crook", from: 120, to: 140 },
    ],
  )
  expect stem.excess_defect(0, 900, Map.of_pairs([("crook", 50)])) is none
  expect stem.excess_defect(0, 900, Map.of_pairs([("crook", 49), ("rot", 900)])) == "crook"
}
