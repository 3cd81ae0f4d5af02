import random
import ./helpers { as_pulp, as_sawlog, cut_cylinder }
import ./small_world { Small, SmallGrade, SmallStem, most_by_trying_all, small_stem }
import ./tree { PieceLength }

fn causes_of(felled: Tree, margin: Cm) -> (Int, Int, Int, Int) {
  causes = improve(felled, margin).causes
  (causes.grade, causes.waste, causes.rejects, causes.lengths)
}

fn causes_on_cylinder(logs: [(PieceLength, Size)], margin: Cm = 0) -> (Int, Int, Int, Int) {
  causes_of(cut_cylinder(logs), margin)
}

test causes_on_cylinder {
  [(505, as_sawlog), (404, as_sawlog)] => (0, 0, 0, 0)
  [(505, as_sawlog), (404, as_pulp)]   => (1015 - 380, 0, 0, 0)
  [(505, as_sawlog)]                   => (0, 1015, 0, 0)
  []                                   => (0, 1427 + 1015, 0, 0)
  [(505, as_sawlog), (399, as_sawlog)] => (0, 0, 1015 - 376, 0)
  [(505, as_sawlog), (200, as_pulp)]   => (0, 0, 1015, 0)
  [(404, as_pulp), (505, as_pulp)]     => (1015 - 380, 0, 0, 0)
  [(505, as_sawlog), (400, as_sawlog)] => (0, 0, 0, 1015 - 1005)
}

test "a step cuts with the margin, or leaves her logs if those bring more" {
  // Sawlogs of 403, 502 and 503 cm bring 1012, 1419 and 1422 cents.
  expect causes_on_cylinder([], 2) == (0, 1422 + 1012, 0, 0)
  expect causes_on_cylinder([(502, as_sawlog), (399, as_sawlog)], 2) == (0, 0, 1012 - 376, 3)
  expect causes_on_cylinder([(505, as_sawlog), (404, as_sawlog)], 2) == (0, 0, 0, 0)
  expect causes_on_cylinder([(505, as_sawlog), (404, as_pulp)], 2) == (1015 - 380, 0, 0, 0)
  expect causes_on_cylinder([(505, as_sawlog)], 2) == (0, 1012, 0, 0)

  // The reject is paid 283 cents as pulp, and its wood is too short for any log that has the
  // margin.
  expect causes_on_cylinder([(301, as_sawlog), (505, as_sawlog)], 2)
    == (0, 0, 0, 1422 + 1012 - 283 - 1427)
}

// The most that can be cut from the wood that's a whole saw cut clear of these logs.
fn most_around(
  logs: [(Int, Int)],
  diameters: [Int],
  rot: [Bool],
  grades: [SmallGrade],
  kerf: Int,
  margin: Int,
  own: [(Int, Int)] = [],
) -> Int {
  List
    .filled_by(rot.size, cm => Int(cm))
    .split_where(cm => logs.any(((start, end)) => start - kerf <= cm < end + kerf))
    .filter(free => not free.is_empty())
    .sum(free => {
      (from, to) = (free[0], free[0] + free.size)
      most_by_trying_all(diameters[from..to + 1], rot[from..to], grades, kerf, margin, own, from)
    })
}

// Each piece's length less one, and the grade that it's cut for. A 3 stands for waste.
type Pieces = List<(Small, Small)> where it.size <= 5

fn check_steps(
  slices: SmallStem,
  grades: [SmallGrade],
  pieces: Pieces,
  kerf: Small,
  margin: Small,
) {
  (stem, diameters) = small_stem(slices)
  rot = slices.map(slice => slice.1)
  var felled = Tree("1", "pine", stem, grades.map(grade => grade.as_grade()), kerf)
  var all = List<(Int, Int)>(), valid = List<(Int, Int)>(), start = 0
  var for_valid = 0, for_rejects = 0, as_dearest = 0
  for (size, cut_for) in pieces {
    end = start + size + 1
    if end > rot.size { break }
    if cut_for == 3 {
      felled.cut_waste(size + 1)
    } else {
      felled.cut_log(size + 1, cut_for)
      all.push((start, end))
      offers = grades.map(grade => grade.pays(diameters[start..end + 1], rot[start..end]))
      met = offers.filter_map(offer => offer)
      if offers[cut_for] is some(cents) {
        valid.push((start, end))
        for_valid += cents
        as_dearest += met.max() else panic("it meets its own grade")
      } else {
        for_rejects += met.min() else 0
      }
    }

    start = end + kerf
  }

  anew = most_by_trying_all(diameters, rot, grades, kerf, margin)
  steps = [
    for_valid + for_rejects,
    as_dearest + for_rejects,
    as_dearest + for_rejects + most_around(all, diameters, rot, grades, kerf, margin),
    as_dearest + most_around(valid, diameters, rot, grades, kerf, margin, own: all),
    most_by_trying_all(diameters, rot, grades, kerf, margin, own: all),
  ]

  expect steps.is_sorted()

  improved = improve(felled, margin)
  expect plan.value(improved.logs) == steps[4]
  for log in improved.logs {
    grade = grades[log.grade]
    expect grade.pays(diameters[log.start..log.end + 1], rot[log.start..log.end]) == log.cents
    expect grade.has_margin(log.end - log.start, margin)
      or (all.has((log.start, log.end)) and steps[4] > anew)
  }

  // If the last step adds nothing, her valid logs only give way to a plan that has the margin.
  if steps[4] == steps[3] and steps[4] > anew {
    expect valid.all(place => improved.logs.any(log => (Int(log.start), Int(log.end)) == place))
  }

  expect causes_of(felled, margin)
    == (steps[1] - steps[0], steps[2] - steps[1], steps[3] - steps[2], steps[4] - steps[3])
}

test "the causes agree with taking the steps by trying every plan" (
  slices: SmallStem,
  grades: [SmallGrade; 3],
  pieces: Pieces,
  kerf: Small,
  margin: Small,
) {
  check_steps(slices, grades, pieces, kerf, margin)
}

// A mix needs a long stem, a margin and logs that sell, which seldom all come up by chance.
test "the causes agree on stems where her logs often lack the margin" (seed: u64) {
  var rng = random.new(seed)
  slices = List.filled_by(9, _ => (Small(rng.below(2)), rng.below(5) == 0))
  grades = List.filled_by(3, _ => SmallGrade {
    shortest: rng.below(3),
    overlength: 2 + rng.below(3),
    top: rng.below(4),
    thickest: rng.below(2),
    rot: rng.below(2),
    prices: [rng.below(4), rng.below(4), rng.below(4), rng.below(4)],
  })

  pieces = List.filled_by(4, _ => (Small(rng.below(4)), Small(rng.below(4))))
  check_steps(slices, grades, pieces, kerf: rng.below(2), margin: 1 + rng.below(2))
}
