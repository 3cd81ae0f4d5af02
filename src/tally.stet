// Adds up both plans' logs over the day, by species, grade and listed length.
import ./bucking { is_possible, worth }
import ./grade { Grade }
import ./plan { Log }
import ./profile { Cm }
import ./review { Review }
import ./tree { Tree }

pub type Plan = cut | best

pub data Amount { logs: Int = 0, cm3: Int = 0, cents: Int = 0 }

// The logs that are paid as one of the species' grades, under one of its listed lengths.
pub data Row { grade: Size, length_cm: Cm, cut: Amount = Amount {}, best: Amount = Amount {} }

pub fn Row.amount(self, plan: Plan) -> Amount {
  if plan == :cut { @cut } else { @best }
}

// One species. `cm3` is the volume of its whole stems.
pub data Tally { species: Text, grades: List<Grade>, cm3: Int = 0, rows: List<Row> = [] }

pub fn Tally.waste_cm3(self, plan: Plan) -> Int { @cm3 - @rows.sum(row => row.amount(plan).cm3) }

spec fn cut_worth(rows: [Row]) -> Int { rows.sum(row => row.cut.cents) }
spec fn best_worth(rows: [Row]) -> Int { rows.sum(row => row.best.cents) }

// Each plan is worth as much in the rows as it is on the stems.
pub spec fn agree(tallies: [Tally], reviews: [Review]) -> Bool {
  tallies.sum(tally => cut_worth(tally.rows)) == reviews.sum(review => worth(review.tree.logs))
    and tallies.sum(tally => best_worth(tally.rows))
      == reviews.sum(review => worth(review.suggested))
}

// The reviews are ranked, so it takes the day's `trees` to put the species in order. Each one's
// rows follow the price list, with their lengths rising.
pub fn by_species(reviews: [Review], trees: [Tree]) -> List<Tally> {
  claim agree(result, reviews)

  var tallies = List<Tally>()
  for tree in trees {
    if not tallies.any(tally => tally.species == tree.species) {
      tallies.push(Tally { species: tree.species, grades: tree.grades })
    }
  }

  for review in reviews {
    at = tallies.find_where(tally => tally.species == review.tree.species)
      else panic("each review is of one of the trees")
    tallies[at].add(review)
  }

  tallies
}

fn Tally.add(edit self, review: Review) {
  claim cut_worth(@rows) == cut_worth(old @rows) + worth(review.tree.logs)
  claim best_worth(@rows) == best_worth(old @rows) + worth(review.suggested)

  tree = review.tree
  @cm3 += tree.stem.volume_cm3(0, tree.stem.length)
  add_logs(edit @rows, :cut, tree.logs, tree)
  add_logs(edit @rows, :best, review.suggested, tree)
  @rows.sort_by(row => (row.grade, row.length_cm))
}

fn add_logs(edit rows: List<Row>, plan: Plan, logs: [Log], tree: Tree) {
  proved require is_possible(logs, tree.stem, tree.grades, tree.kerf)
  claim cut_worth(rows) == cut_worth(old rows) + if plan == :cut { worth(logs) } else { 0 }
  claim best_worth(rows) == best_worth(old rows) + if plan == :best { worth(logs) } else { 0 }

  for log in logs {
    // A reject that meets no grade is waste. Its cents can't tell, since a tiny log's are 0 too.
    grade = tree.grades[log.grade]
    if grade.appraise(tree.stem, log.start, log.end) is :misses(_) { continue }

    length_cm = grade.lengths_cm.last_where(listed => listed <= log.end - log.start)
      else panic("it meets its grade")
    at = rows.find_where(row => row.grade == log.grade and row.length_cm == length_cm)
      else rows.size
    if at == rows.size { rows.push(Row { grade: log.grade, length_cm }) }

    edit amount = if plan == :cut { rows[at].cut } else { rows[at].best }
    amount.logs += 1
    amount.cm3 += tree.stem.volume_cm3(log.start, log.end)
    amount.cents += log.cents
  }
}
