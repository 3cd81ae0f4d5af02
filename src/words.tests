import ./helpers { pulp, sawlog, stem_of }
import ./profile { Mm }
import ./stem { Zone }
import ./tree { PieceLength }

fn remark_on_sawlog(length: PieceLength, diameter: Mm, defect: Str) -> Text {
  stem = stem_of([(0, diameter), (600, diameter)], [Zone { kind: defect, from: 470, to: 600 }])
  var felled = Tree("1", "pine", stem, [sawlog(), pulp()], 1)
  felled.cut_log(length, 0)
  reject_remark(felled, felled.rejects[0]).trim_prefix("Log 1 doesn't pass as sawlog: ")
}

test remark_on_sawlog {
  450, 200, "rot"   => "450 cm isn't one of its lengths. It's paid as pulp."
  500, 149, "crook" => "the top is 149 mm, and has to be 150. It's paid as pulp."
  400, 149, "rot"   => "the top is 149 mm, and has to be 200. It's paid as pulp."
  400, 401, "rot"   => "the butt is too thick, at 401 mm. It's paid as pulp."
  400, 160, "rot"   => "there's no price for 400 cm with a top of 160 mm. It's paid as pulp."
  500, 200, "crook" => "it has more than 20 cm of crook. It's paid as pulp."
  500, 200, "metal" => "it has metal. It's worth nothing."
}
