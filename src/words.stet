// How the chart and the tables word their amounts and remarks.
import ./grade { Euros }
import ./tree { Reject, Tree }

pub fn euros(cents: Int) -> Text { "€{Euros.units(cents).text().with_commas()}" }

test euros {
  0       => "€0.00"
  5       => "€0.05"
  123_456 => "€1,234.56"
}

type CubicMeters = Decimal(3)

// The bare number, rounded down to a liter.
pub fn cubic_meters(cm3: Int) -> Text { CubicMeters.units(cm3 / 1000).text() }

test cubic_meters {
  999           => "0.000"
  1000          => "0.001"
  1_234_567_999 => "1234.567"
}

pub fn loss(cents: Int) -> Text {
  if cents == 0 { "Nothing lost" } else { "{euros(cents)} lost" }
}

// This rounds down, so that 100% means that nothing was lost.
pub fn share(part: Int, whole: Int) -> Text {
  if whole == 0 { return "" }
  permille = i128(part) * 1000 / whole
  " ({permille / 10}.{permille % 10}%)"
}

test share {
  0, 0            => ""
  99_999, 100_000 => " (99.9%)"
  7, 7            => " (100.0%)"
}

// Says why a log misses the grade that it was cut for, and what it's paid.
pub fn reject_remark(tree: Tree, reject: Reject) -> Text {
  log = tree.logs[reject.log]
  grade = tree.grades[reject.cut_for]
  length = log.end - log.start
  top = tree.stem.diameters[log.end]
  reason = match reject.miss {
    :wrong_length => "{length} cm isn't one of its lengths"
    :too_thin if grade.thinnest_top(length) is some(needed) =>
      "the top is {top} mm, and has to be {needed}"
    :too_thin | :size_not_bought => "there's no price for {length} cm with a top of {top} mm"
    :too_thick => "the butt is too thick, at {tree.stem.diameters[log.start]} mm"
    :defective => {
      kind = tree.stem.excess_defect(log.start, log.end, grade.max_defect_cm)
        else panic("it's defective")
      if grade.max_defect_cm.get(kind) is some(limit) and limit > 0 {
        "it has more than {limit} cm of {kind}"
      } else {
        "it has {kind}"
      }
    }
  }

  paid = if log.cents == 0 {
    "It's worth nothing"
  } else {
    "It's paid as {tree.grades[log.grade].name}"
  }

  "Log {reject.log + 1} doesn't pass as {grade.name}: {reason}. {paid}."
}
