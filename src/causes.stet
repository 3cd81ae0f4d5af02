// Splits a stem's loss into its causes, by improving the operator's cuts a step at a time.
import ./bucking { best_plan_keeping, is_possible, is_sold, keeps, worth }
import ./grade { Grade }
import ./plan { Log }
import ./stem { Stem }
import ./tree { Tree }

// In the order of their steps.
pub type Cause = grade | waste | rejects | lengths

// The cents that each step adds.
pub data Causes { grade: Int, waste: Int, rejects: Int, lengths: Int }

pub fn Causes.cents(self, cause: Cause) -> Int {
  match cause {
    :grade => @grade
    :waste => @waste
    :rejects => @rejects
    :lengths => @lengths
  }
}

pub spec fn Causes.is_split_of(self, loss: Int) -> Bool {
  @grade >= 0
    and @waste >= 0
    and @rejects >= 0
    and @lengths >= 0
    and @grade + @waste + @rejects + @lengths == loss
}

// `best` is the most valuable plan for the whole stem, which is the last step.
pub fn split(tree: Tree, best: [Log]) -> Causes {
  proved require every rival: List<Log> {
    if is_possible(rival, tree.stem, tree.grades, tree.kerf) { worth(rival) <= worth(best) }
  }

  claim result.is_split_of(worth(best) - worth(tree.logs))

  var regraded = List<Log>(), valid = List<Log>()
  for at, log in tree.logs {
    invariant regraded.size == at and worth(regraded) >= worth(tree.logs[..at])
    invariant every i in 0..at {
      regraded[i].start == tree.logs[i].start and regraded[i].end == tree.logs[i].end
    }

    invariant is_possible(regraded, tree.stem, tree.grades, tree.kerf)
    invariant is_possible(valid, tree.stem, tree.grades, tree.kerf)
    invariant keeps(regraded, valid)
    invariant valid.is_empty() or (at > 0 and valid[valid.size - 1].end <= tree.logs[at - 1].end)

    if tree.rejects.any(reject => reject.log == at) {
      regraded.push(log)
    } else {
      dearest = as_dearest(log, tree.stem, tree.grades)
      regraded.push(dearest)
      valid.push(dearest)
    }
  }

  after_grade = plan.value(regraded)
  after_waste = plan.value(best_plan_keeping(regraded, tree.stem, tree.grades, tree.kerf, 0))
  after_rejects = if tree.rejects.is_empty() {
    after_waste  // The same logs stay, so the search needn't be repeated.
  } else {
    plan.value(best_plan_keeping(valid, tree.stem, tree.grades, tree.kerf, 0))
  }

  Causes {
    grade: after_grade - plan.value(tree.logs),
    waste: after_waste - after_grade,
    rejects: after_rejects - after_waste,
    lengths: plan.value(best) - after_rejects,
  }
}

// The log stays where it is, and is sold as the dearest grade that it meets.
fn as_dearest(log: Log, stem: Stem, grades: [Grade]) -> Log {
  require log.start <= log.end <= stem.length
  claim result.start == log.start and result.end == log.end and result.cents >= log.cents
  claim result == log or is_sold(result, stem, grades)
  claim every grade in grades {
    if grade.offer(stem, log.start, log.end) is some(cents) { cents <= result.cents }
  }

  var dearest = log
  for index, grade in grades {
    :worth(cents) = grade.appraise(stem, log.start, log.end) else continue
    if cents > dearest.cents { dearest = Log { ..log, grade: index, cents } }
  }

  dearest
}
