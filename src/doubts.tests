import ./helpers { pulp, sawlog, stem_of }
import ./stem { Zone }

test "a bump of up to a meter is taken for a branch" {
  expect about_readings(stem_of([(0, 200), (100, 240), (200, 240), (300, 200)])) == []
  expect about_readings(stem_of([(0, 200), (100, 210), (250, 210), (300, 200)])) == []
}

test "a reading that's too thin is noticed, even at the butt" {
  expect about_readings(stem_of([(0, 20), (100, 200), (201, 190)]))
    == ["The bump from 100 to 201 cm is too long for a branch. Is a reading below it too thin?"]
}

test "an unknown defect is mentioned once" {
  zones = ["crok", "rot", "crok"].map(kind => Zone { kind, from: 0, to: 10 })
  felled = Tree("1", "pine", stem_of([(0, 200), (500, 150)], zones), [sawlog(), pulp()], 1)
  expect about(felled, [sawlog(), pulp()])
    == ["The price list never mentions crok, so no log may have any."]
}
