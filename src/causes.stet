// Splits a stem's loss into its causes, by improving the operator's cuts a step at a time.
import ./bucking {
  best_plan, best_plan_keeping, has_margin, is_allowed, is_possible, is_sold, keeps, worth,
}
import ./grade { Grade }
import ./plan { Log, fits }
import ./profile { Cm }
import ./stem { Stem }
import ./tree { Tree }

// In the order of their steps.
pub type Cause = grade | waste | rejects | lengths

// The cents that each step adds.
pub data Causes { grade: Int, waste: Int, rejects: Int, lengths: Int }

pub fn Causes.cents(self, cause: Cause) -> Int {
  match cause {
    :grade => @grade
    :waste => @waste
    :rejects => @rejects
    :lengths => @lengths
  }
}

pub spec fn Causes.is_split_of(self, loss: Int) -> Bool {
  @grade >= 0
    and @waste >= 0
    and @rejects >= 0
    and @lengths >= 0
    and @grade + @waste + @rejects + @lengths == loss
}

// Each log has the margin, or else is just where the operator cut one.
pub spec fn can_be_hit(logs: [Log], tree: Tree, margin: Int) -> Bool {
  every log in logs {
    has_margin(log, tree.grades, margin)
      or any own in tree.logs { own.start == log.start and own.end == log.end }
  }
}

// The plan that the steps end with, and what each of them added.
pub data Improved { logs: List<Log>, causes: Causes }

// Her own logs needn't have the margin, so cutting them anew can lose money. Such a step is
// skipped.
pub fn improve(tree: Tree, margin: Cm) -> Improved {
  claim fits(result.logs, tree.stem.length, tree.kerf) and can_be_hit(result.logs, tree, margin)
  claim every log in result.logs { is_sold(log, tree.stem, tree.grades) }
  claim result.causes.is_split_of(worth(result.logs) - worth(tree.logs))
  claim every rival: List<Log> {
    if is_possible(rival, tree.stem, tree.grades, tree.kerf)
        and is_allowed(rival, [], tree.grades, margin) {
      worth(rival) <= worth(result.logs)
    }
  }

  // A length of hers that lacks the margin stays only if no plan that has it is worth as much.
  claim (every log in result.logs { has_margin(log, tree.grades, margin) })
    or every rival: List<Log> {
      if is_possible(rival, tree.stem, tree.grades, tree.kerf)
          and is_allowed(rival, [], tree.grades, margin) {
        worth(rival) < worth(result.logs)
      }
    }

  // The causes' searches have the margin too, even where their logs aren't suggested.
  claim before best_plan_keeping(_, _, _, _, used) { used == margin }

  var regraded = List<Log>(), valid = List<Log>()
  for at, log in tree.logs {
    invariant regraded.size == at and worth(regraded) >= worth(tree.logs[..at])
    invariant every i in 0..at {
      regraded[i].start == tree.logs[i].start and regraded[i].end == tree.logs[i].end
    }

    invariant keeps(regraded, valid)
    invariant can_be_hit(regraded, tree, margin)
    invariant valid.is_empty() or (at > 0 and valid[valid.size - 1].end <= tree.logs[at - 1].end)

    if tree.rejects.any(reject => reject.log == at) {
      regraded.push(log)
    } else {
      dearest = as_dearest(log, tree.stem, tree.grades)
      regraded.push(dearest)
      valid.push(dearest)
    }
  }

  filled = best_plan_keeping(regraded, tree.stem, tree.grades, tree.kerf, margin)
  recut = if tree.rejects.is_empty() {
    copy filled  // The same logs stay, so the search needn't be repeated.
  } else {
    unless_worse(best_plan_keeping(valid, tree.stem, tree.grades, tree.kerf, margin), filled)
  }

  anew = best_plan(tree.stem, tree.grades, tree.kerf, margin)
  logs = unless_worse(anew, without_worthless(recut, tree))
  causes = Causes {
    grade: plan.value(regraded) - plan.value(tree.logs),
    waste: plan.value(filled) - plan.value(regraded),
    rejects: plan.value(recut) - plan.value(filled),
    lengths: plan.value(logs) - plan.value(recut),
  }

  Improved { logs, causes }
}

fn unless_worse(take next: List<Log>, before: [Log]) -> List<Log> {
  if plan.value(next) < plan.value(before) { copy before } else { next }
}

// A reject that meets no grade is never suggested.
fn without_worthless(logs: [Log], tree: Tree) -> List<Log> {
  proved require fits(logs, tree.stem.length, tree.kerf)
  claim fits(result, tree.stem.length, tree.kerf) and worth(result) == worth(logs)
  claim every log in result { log.cents != 0 and logs.has(log) }

  var paid = List<Log>()
  for at, log in logs {
    invariant paid.is_empty() or (at > 0 and paid[paid.size - 1].end <= logs[at - 1].end)

    if log.cents != 0 { paid.push(log) }
  }

  paid
}

// The log stays where it is, and is sold as the dearest grade that it meets.
fn as_dearest(log: Log, stem: Stem, grades: [Grade]) -> Log {
  require log.start <= log.end <= stem.length
  claim result.start == log.start and result.end == log.end and result.cents >= log.cents
  claim result == log or is_sold(result, stem, grades)
  claim every grade in grades {
    if grade.offer(stem, log.start, log.end) is some(cents) { cents <= result.cents }
  }

  var dearest = log
  for index, grade in grades {
    :worth(cents) = grade.appraise(stem, log.start, log.end) else continue
    if cents > dearest.cents { dearest = Log { ..log, grade: index, cents } }
  }

  dearest
}
