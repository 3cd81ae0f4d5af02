import ./grade { Grade, Price, PriceRow }
import ./helpers { pulp, sawlog, stem_of }
import ./profile { Mm }
import ./stem { Zone }
import ./tree { PieceLength }

fn remark_on_sawlog(length: PieceLength, diameter: Mm, defect: Str) -> Text {
  stem = stem_of([(0, diameter), (600, diameter)], [Zone { kind: defect, from: 470, to: 600 }])
  var felled = Tree("1", "pine", stem, [sawlog(), pulp()], 1)
  felled.cut_log(length, 0)
  reject_remark(felled, felled.rejects[0]).trim_prefix("Log 1 doesn't pass as sawlog: ")
}

test remark_on_sawlog {
  450, 200, "rot"   => "450 cm isn't one of its lengths. It's paid as pulp."
  500, 149, "crook" => "the top is 149 mm, and has to be 150. It's paid as pulp."
  400, 149, "rot"   => "the top is 149 mm, and has to be 200. It's paid as pulp."
  400, 401, "rot"   => "the butt is too thick, at 401 mm. It's paid as pulp."
  400, 160, "rot"   => "there's no price for 400 cm with a top of 160 mm. It's paid as pulp."
  500, 200, "crook" => "it has more than 20 cm of crook. It's paid as pulp."
  500, 200, "metal" => "it has metal. It's worth nothing."
}

// For each row of prices, whether it buys 400 and 500 cm.
type Bought = List<[Bool; 2]> where 1 <= it.size <= 4

fn price_if(is_bought: Bool) -> Price {
  if is_bought { 70 } else { 0 }
}

test "a thin log is told the thinnest top with which it would have passed" (bought: Bought) {
  length: PieceLength = each(400, 405, 500)
  prices = List.filled_by(bought.size, row => PriceRow {
    top_mm: 150 + 2 * row,
    eur_per_m3: bought[row].map(is_bought => price_if(is_bought)),
  })

  grade = Grade { ..sawlog(), prices }
  var felled = Tree("1", "pine", stem_of([(0, 149), (500, 149)]), [grade], 1)
  felled.cut_log(length, 0)
  tops = List.filled_by(12, n => Mm(149 + n))
  passing =
    tops.first_where(top => grade.appraise(stem_of([(0, top), (500, top)]), 0, length) is :worth(_))
  reason = if passing is some(top) {
    "the top is 149 mm, and has to be {top}"
  } else {
    "there's no price for {length} cm with a top of 149 mm"
  }

  expect reject_remark(felled, felled.rejects[0])
    == "Log 1 doesn't pass as sawlog: {reason}. It's worth nothing."
}
