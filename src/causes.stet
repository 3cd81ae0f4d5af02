// Splits a stem's loss into its causes, by improving the operator's cuts a step at a time.
import ./bucking { Search, has_margin, is_possible, is_sold, keeps, worth }
import ./grade { Grade }
import ./plan { Log, fits }
import ./profile { Cm }
import ./stem { Stem }
import ./tree { Tree }

// In the order of their steps.
pub type Cause = grade | waste | rejects | lengths

// The cents that each step adds.
pub data Causes { grade: Int, waste: Int, rejects: Int, lengths: Int }

pub fn Causes.cents(self, cause: Cause) -> Int {
  match cause {
    :grade => @grade
    :waste => @waste
    :rejects => @rejects
    :lengths => @lengths
  }
}

pub spec fn Causes.is_split_of(self, loss: Int) -> Bool {
  @grade >= 0
    and @waste >= 0
    and @rejects >= 0
    and @lengths >= 0
    and @grade + @waste + @rejects + @lengths == loss
}

// The log has the margin, or else is just where the operator cut one.
pub spec fn has_margin_or_is_hers(log: Log, tree: Tree, margin: Int) -> Bool {
  has_margin(log, tree.grades, margin)
    or any hers in tree.logs { hers.start == log.start and hers.end == log.end }
}

// A valid mix of her logs, each sold as any grade that it meets, and new ones that have the margin.
pub spec fn is_mix(logs: [Log], tree: Tree, margin: Int) -> Bool {
  is_possible(logs, tree.stem, tree.grades, tree.kerf)
    and every log in logs { log.cents == 0 or has_margin_or_is_hers(log, tree, margin) }
}

// A valid plan that needs none of her logs, since each that's worth something has the margin.
pub spec fn is_all_new(logs: [Log], tree: Tree, margin: Int) -> Bool {
  is_possible(logs, tree.stem, tree.grades, tree.kerf)
    and every log in logs { log.cents == 0 or has_margin(log, tree.grades, margin) }
}

// The plan that the steps end with, and what each of them added.
pub data Improved { logs: List<Log>, causes: Causes }

// Her own logs may stay wherever wood is cut anew, so no step can lose money.
pub fn improve(tree: Tree, margin: Cm) -> Improved {
  claim fits(result.logs, tree.stem.length, tree.kerf)
  claim every log in result.logs {
    is_sold(log, tree.stem, tree.grades) and has_margin_or_is_hers(log, tree, margin)
  }

  claim result.causes.is_split_of(worth(result.logs) - worth(tree.logs))
  claim every rival: List<Log> {
    if is_mix(rival, tree, margin) { worth(rival) <= worth(result.logs) }
  }

  // A length of hers that lacks the margin stays only if no plan that has it is worth as much.
  claim (every log in result.logs { has_margin(log, tree.grades, margin) })
    or every rival: List<Log> {
      if is_all_new(rival, tree, margin) { worth(rival) < worth(result.logs) }
    }

  // The causes' searches have the margin too, even where their logs aren't suggested.
  claim before Search.best_plan(used, _) { used.margin == margin }

  // Where wood is cut anew, the search has to match every mix around the logs that stay.
  claim before cut_anew(used, kept, _) {
    every rival: List<Log> {
      if is_mix(rival, tree, margin) and keeps(rival, kept) { used.is_rival(rival, kept) }
    }
  }

  her_logs = her_logs_at_dearest(tree)
  search = Search(tree.stem, tree.grades, tree.kerf, margin, her_logs)

  // These are the four steps. With no rejects, the third would only repeat the second's search.
  Regraded { logs: regraded, valid } = regrade(tree, her_logs)
  filled = search.best_plan(kept: regraded)
  recut = if tree.rejects.is_empty() { copy filled } else { cut_anew(search, valid, filled) }
  logs = cut_anew(search, kept: [], before: without_worthless(recut, tree))

  causes = Causes {
    grade: plan.value(regraded) - plan.value(tree.logs),
    waste: plan.value(filled) - plan.value(regraded),
    rejects: plan.value(recut) - plan.value(filled),
    lengths: plan.value(logs) - plan.value(recut),
  }

  Improved { logs, causes }
}

// These are her logs, each where she cut it and paid no less.
spec fn is_regrading(logs: [Log], tree: Tree) -> Bool {
  logs.size == tree.logs.size
    and is_possible(logs, tree.stem, tree.grades, tree.kerf)
    and every at, log in tree.logs {
      logs[at].start == log.start and logs[at].end == log.end and logs[at].cents >= log.cents
    }
}

// All her logs after step 1, and those of them that aren't rejects.
data Regraded { logs: List<Log>, valid: List<Log> }

// Each valid log is sold as it is in `dearest`, and the rejects stay as they were paid.
fn regrade(tree: Tree, dearest: [Log]) -> Regraded {
  proved require is_regrading(dearest, tree)
  claim is_regrading(result.logs, tree) and worth(result.logs) >= worth(tree.logs)
  claim is_possible(result.valid, tree.stem, tree.grades, tree.kerf)
    and keeps(result.logs, result.valid)

  var logs = List<Log>(), valid = List<Log>()
  for at, log in tree.logs {
    invariant logs.size == at and worth(logs) >= worth(tree.logs[..at])
    invariant every i in 0..at { logs[i] == tree.logs[i] or logs[i] == dearest[i] }
    invariant valid.is_empty() or (at > 0 and valid[valid.size - 1].end <= tree.logs[at - 1].end)

    if tree.rejects.any(reject => reject.log == at) {
      logs.push(log)
    } else {
      logs.push(dearest[at])
      valid.push(dearest[at])
    }
  }

  Regraded { logs, valid }
}

// Returns the most valuable mix of her logs and new ones around the `kept` logs. `before` is the
// last step's plan.
fn cut_anew(search: Search, kept: [Log], before: [Log]) -> List<Log> {
  proved require is_possible(kept, search.stem, search.grades, search.kerf)
  proved require search.is_rival(before, kept)
  claim search.is_rival(result, kept) and worth(result) >= worth(before)
  claim every log in result { before.has(log) or search.may_choose(log) }

  claim every rival: List<Log> {
    if search.is_rival(rival, kept) { worth(rival) <= worth(result) }
  }

  claim (every log in result {
    kept.has(log) or has_margin(log, search.grades, search.margin)
  })
    or every rival: List<Log> {
      if search.without_her_logs().is_rival(rival, kept) { worth(rival) < worth(result) }
    }

  mixed = search.best_plan(kept)
  all_have_margin = mixed.all(log => {
    kept.has(log) or search.grades[log.grade].leaves_margin(log.end - log.start, search.margin)
  })

  if all_have_margin { return mixed }

  // The mix relies on a log of hers. A tie goes first to new logs alone, and then to the last step.
  all_new = search.without_her_logs().best_plan(kept)
  if plan.value(all_new) == plan.value(mixed) { return all_new }
  if plan.value(before) == plan.value(mixed) { return before }
  mixed
}

// Each of her logs, even a reject, as the dearest grade that it meets.
fn her_logs_at_dearest(tree: Tree) -> List<Log> {
  claim is_regrading(result, tree)
  claim every log in result {
    every grade in tree.grades {
      if grade.offer(tree.stem, log.start, log.end) is some(cents) { cents <= log.cents }
    }
  }

  tree.logs.map(log => as_dearest(log, tree.stem, tree.grades))
}

// A reject that meets no grade is never suggested.
fn without_worthless(logs: [Log], tree: Tree) -> List<Log> {
  proved require fits(logs, tree.stem.length, tree.kerf)
  claim fits(result, tree.stem.length, tree.kerf) and worth(result) == worth(logs)
  claim every log in result { log.cents != 0 and logs.has(log) }

  var paid = List<Log>()
  for log in logs {
    if log.cents != 0 { paid.push(log) }
  }

  paid
}

// The log stays where it is, and is sold as the dearest grade that it meets.
fn as_dearest(log: Log, stem: Stem, grades: [Grade]) -> Log {
  require log.start <= log.end <= stem.length
  claim result.start == log.start and result.end == log.end and result.cents >= log.cents
  claim result == log or is_sold(result, stem, grades)
  claim every grade in grades {
    if grade.offer(stem, log.start, log.end) is some(cents) { cents <= result.cents }
  }

  var dearest = log
  for index, grade in grades {
    :worth(cents) = grade.appraise(stem, log.start, log.end) else continue
    if cents > dearest.cents { dearest = Log { ..log, grade: index, cents } }
  }

  dearest
}
