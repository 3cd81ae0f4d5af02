// Finds the most valuable way to cut a stem, by dynamic programming from its top down.
import ./grade { Grade }
import ./plan { Log, fits }
import ./profile { Cm }
import ./stem { Stem }

part proofs/bucking

// The log meets its grade's limits, and is paid what the price list says.
pub spec fn is_sold(log: Log, stem: Stem, grades: [Grade]) -> Bool {
  log.grade < grades.size and grades[log.grade].offer(stem, log.start, log.end) == log.cents
}

// A plan that could be cut from this stem. Each of its logs is sold, or else is worth nothing.
pub spec fn is_possible(logs: [Log], stem: Stem, grades: [Grade], kerf: Int) -> Bool {
  fits(logs, stem.length, kerf)
    and every log in logs { log.cents == 0 or is_sold(log, stem, grades) }
}

// The program may choose this log's length.
pub spec fn has_margin(log: Log, grades: [Grade], margin: Int) -> Bool {
  log.grade < grades.size and grades[log.grade].has_margin(log.end - log.start, margin)
}

// One of the `own` logs lies just where this one does, and brings at least as much.
pub spec fn is_matched(log: Log, own: [Log]) -> Bool {
  any other in own {
    other.start == log.start and other.end == log.end and other.cents >= log.cents
  }
}

// Each log that's worth something has the margin, unless it's one of the operator's `own`.
pub spec fn is_allowed(logs: [Log], own: [Log], grades: [Grade], margin: Int) -> Bool {
  every log in logs {
    log.cents == 0 or is_matched(log, own) or has_margin(log, grades, margin)
  }
}

pub spec fn worth(logs: [Log]) -> Int { logs.sum(log => log.cents) }

// The search may put this log in a plan.
pub spec fn may_choose(log: Log, own: [Log], stem: Stem, grades: [Grade], margin: Int) -> Bool {
  is_sold(log, stem, grades) and (has_margin(log, grades, margin) or own.has(log))
}

pub spec fn keeps(logs: [Log], kept: [Log]) -> Bool {
  every log in kept { logs.has(log) }
}

// Returns the most valuable plan that has the `kept` logs. The others are cut from the wood around
// those, a whole saw cut clear of them. Each is one of the operator's `own`, or else has the
// margin, with its ends at any whole centimeter.
pub fn best_plan_keeping(
  kept: [Log],
  own: [Log],
  stem: Stem,
  grades: [Grade],
  kerf: Cm,
  margin: Cm,
) -> List<Log> {
  proved require is_possible(kept, stem, grades, kerf) and is_possible(own, stem, grades, kerf)
  proved require is_allowed(kept, own, grades, margin)
  claim is_possible(result, stem, grades, kerf) and keeps(result, kept)
  claim every log in result { kept.has(log) or may_choose(log, own, stem, grades, margin) }
  claim every rival: List<Log> {
    if is_possible(rival, stem, grades, kerf)
        and keeps(rival, kept)
        and is_allowed(rival, own, grades, margin) {
      worth(rival) <= worth(result)
    }
  }

  var logs = List<Log>(), from = 0
  for at, log in kept {
    invariant from == above(kept[..at], kerf) and from == above(logs, kerf)
    invariant is_possible(logs, stem, grades, kerf)
    invariant keeps(logs, kept[..at])
    invariant every each in logs {
      kept.has(each) or may_choose(each, own, stem, grades, margin)
    }

    // The plan is finished up to the last kept log so far, and no other is worth more up to there.
    invariant is_most(worth(logs), kept[..at], 0, from - kerf, own, stem, grades, kerf, margin)

    in_gap = best_within(from, log.start - kerf, own, stem, grades, kerf, margin)
    proof adds_gap(
      worth(logs),
      worth(in_gap),
      kept[..at],
      log.start - kerf,
      own,
      stem,
      grades,
      kerf,
      margin,
    )
    proof adds_log(worth(logs) + worth(in_gap), kept, at, own, stem, grades, kerf, margin)
    logs.append(in_gap)
    logs.push(log)
    from = log.end + kerf
  }

  in_top = best_within(from, stem.length, own, stem, grades, kerf, margin)
  proof adds_gap(worth(logs), worth(in_top), kept, stem.length, own, stem, grades, kerf, margin)
  logs + in_top
}

spec fn lies_within(logs: [Log], from: Int, to: Int) -> Bool {
  every log in logs { from <= log.start and log.end <= to }
}

// Returns the most valuable logs that the stretch from..to can give, which may be empty.
fn best_within(
  from: Int,
  to: Int,
  own: [Log],
  stem: Stem,
  grades: [Grade],
  kerf: Cm,
  margin: Cm,
) -> List<Log> {
  require 0 <= from and to <= stem.length
  proved require is_possible(own, stem, grades, kerf)
  claim fits(result, stem.length, kerf) and lies_within(result, from, to)
  claim every log in result { may_choose(log, own, stem, grades, margin) }

  claim every rival: List<Log> {
    if is_possible(rival, stem, grades, kerf)
        and is_allowed(rival, own, grades, margin)
        and lies_within(rival, from, to) {
      worth(rival) <= worth(result)
    }
  }

  if from >= to { return [] }

  table = fill_table(from, to, own, stem, grades, kerf, margin)
  var logs = List<Log>(), at = from
  while at < to {
    invariant from <= at <= to + kerf and worth(logs) + table.best[at] == table.best[from]
    invariant logs.is_empty() or logs[logs.size - 1].end + kerf <= at

    if table.first_log[at] is some(log) {
      logs.push(log)
      at = log.end + kerf
    } else {
      at += 1
    }
  }

  prove every rival: List<Log> {
    if is_possible(rival, stem, grades, kerf)
        and is_allowed(rival, own, grades, margin)
        and lies_within(rival, from, to) {
      worth(rival) <= table.best[from]
    }
  } by {
    none_beats_table(table, rival, from, own, stem, grades, kerf, margin)
  }

  logs
}

// `best[at]` is the most that the stretch at..to can bring. To get it, cut `first_log[at]`, or if
// that's none, waste a centimeter. `best` goes on past `to`, where a last saw cut may end.
data Table { to: Cm, best: List<Int>, first_log: List<Log?> }

// Following the table from `at` brings exactly `best[at]`.
spec fn Table.is_reached_at(
  self,
  at: Int,
  own: [Log],
  stem: Stem,
  grades: [Grade],
  kerf: Int,
  margin: Int,
) -> Bool {
  if not (0 <= at < @to and kerf >= 0 and @has_size(kerf)) { return false }
  log = @first_log[at] else return @best[at] == @best[at + 1]
  log.start == at
    and log.end <= @to
    and may_choose(log, own, stem, grades, margin)
    and @best[at] == log.cents + @best[log.end + kerf]
}

spec fn Table.has_size(self, kerf: Int) -> Bool {
  @best.size == @to + kerf + 1 and @first_log.size == @to
}

// No log of this grade from `start` that has the margin, followed by the best above it, brings more
// than `total`.
spec fn none_beats(
  total: Int,
  grade: Grade,
  start: Int,
  to: Int,
  best: [Int],
  stem: Stem,
  kerf: Int,
  margin: Int,
) -> Bool {
  start >= 0 and kerf >= 0 and best.size > to + kerf and every end in start + 1..=to {
    if grade.offer(stem, start, end) is some(cents) and grade.has_margin(end - start, margin) {
      cents + best[end + kerf] <= total
    }
  }
}

// Nor does one of the `own` logs.
spec fn no_own_beats(total: Int, own: [Log], start: Int, to: Int, best: [Int], kerf: Int) -> Bool {
  kerf >= 0 and best.size > to + kerf and every log in own {
    if log.start == start and log.end <= to and log.cents > 0 {
      log.cents + best[log.end + kerf] <= total
    }
  }
}

spec fn Table.is_unbeaten(
  self,
  from: Int,
  own: [Log],
  stem: Stem,
  grades: [Grade],
  kerf: Int,
  margin: Int,
) -> Bool {
  from >= 0
    and kerf >= 0
    and @has_size(kerf)
    and (every at in @to..@best.size { @best[at] == 0 })
    and (every at in from..@to { @best[at] >= @best[at + 1] })
    and (every at in from..@to {
      every grade in grades {
        none_beats(@best[at], grade, at, @to, @best, stem, kerf, margin)
      }
    })
    and every at in from..@to { no_own_beats(@best[at], own, at, @to, @best, kerf) }
}

fn fill_table(
  from: Cm,
  to: Cm,
  own: [Log],
  stem: Stem,
  grades: [Grade],
  kerf: Cm,
  margin: Cm,
) -> Table {
  require from <= to <= stem.length
  proved require is_possible(own, stem, grades, kerf)
  claim result.to == to and result.is_unbeaten(from, own, stem, grades, kerf, margin)
  claim every at in from..to { result.is_reached_at(at, own, stem, grades, kerf, margin) }

  var table = Table {
    to,
    best: List.filled(to + kerf + 1, 0),
    first_log: List<Log?>.filled(to, none),
  }

  for start in reverse from..to {
    // The table is finished above this point: no plan beats its totals, and some plan reaches each.
    invariant table.is_unbeaten(start, own, stem, grades, kerf, margin)
    invariant every at in start..to { table.is_reached_at(at, own, stem, grades, kerf, margin) }

    anew = best_choice(start, to, table.best, stem, grades, kerf, margin)
    choice = or_own(anew, start, to, table.best, own, kerf)
    table.best[start] = choice.total
    table.first_log[start] = choice.log
  }

  table
}

// What to do at one position, and what the stretch from there up then brings.
data Choice { log: Log?, total: Int }

spec fn Choice.is_reached(
  self,
  start: Int,
  to: Int,
  best: [Int],
  stem: Stem,
  grades: [Grade],
  kerf: Int,
  margin: Int,
) -> Bool {
  if not (0 <= start < to and kerf >= 0 and best.size > to + kerf) { return false }

  log = @log else return @total == best[start + 1]
  log.start == start
    and log.end <= to
    and is_sold(log, stem, grades)
    and has_margin(log, grades, margin)
    and @total == log.cents + best[log.end + kerf]
}

// Tries every log that could begin at `start` and end by `to`, given the best totals above it.
fn best_choice(
  start: Cm,
  to: Cm,
  best: [Int],
  stem: Stem,
  grades: [Grade],
  kerf: Cm,
  margin: Cm,
) -> Choice {
  require start < to <= stem.length and best.size > to + kerf
  claim result.is_reached(start, to, best, stem, grades, kerf, margin)
    and result.total >= best[start + 1]
  claim every grade in grades {
    none_beats(result.total, grade, start, to, best, stem, kerf, margin)
  }

  // However its lengths overlap, a grade costs at most one appraisal for each centimeter.
  claim Grade.appraise.calls.size <= grades.size * (to - start)

  var choice = Choice { log: none, total: best[start + 1] }
  for index, grade in grades {
    invariant Grade.appraise.calls.size <= index * (to - start)

    spec before = choice.total
    for column in 0..grade.lengths_cm.size {
      invariant choice.is_reached(start, to, best, stem, grades, kerf, margin)
        and choice.total >= before
      invariant every end in start + 1..=to {
        if grade.offer(stem, start, end) is some(cents)
            and grade.has_margin(end - start, margin)
            and (column == grade.lengths_cm.size
              or end - start < grade.shortest_in(column, margin)) {
          cents + best[end + kerf] <= choice.total
        }
      }

      invariant Grade.appraise.calls.size <= (index + 1) * (to - start)
      invariant if column < grade.lengths_cm.size {
        Grade.appraise.calls.size < index * (to - start) + grade.shortest_in(column, margin)
      }

      spec so_far = choice.total
      shortest = grade.shortest_in(column, margin)
      for end in start + shortest..min(start + grade.longest_in(column, margin), to) + 1 {
        invariant Grade.appraise.calls.size <= (index + 1) * (to - start)
        invariant Grade.appraise.calls.size < index * (to - start) + end - start
        invariant choice.is_reached(start, to, best, stem, grades, kerf, margin)
          and choice.total >= so_far
        invariant every tried in start + shortest..end {
          if grade.offer(stem, start, tried) is some(cents) {
            cents + best[tried + kerf] <= choice.total
          }
        }

        :worth(cents) = grade.appraise(stem, start, end) else continue
        total = cents + best[end + kerf]

        // A log wins a tie with waste, so that what's left over ends up at the top.
        if total > choice.total or (total == choice.total and choice.log is none) {
          choice = Choice { log: Log { start, end, grade: index, cents }, total }
        }
      }
    }
  }

  choice
}

// The operator's own log at `start` is chosen instead if it brings more, but not in a tie.
fn or_own(anew: Choice, start: Cm, to: Cm, best: [Int], own: [Log], kerf: Cm) -> Choice {
  require best.size > to + kerf
  claim result.total >= anew.total and no_own_beats(result.total, own, start, to, best, kerf)
  claim result == anew
    or (result.log is some(log)
      and own.has(log)
      and log.start == start
      and log.end <= to
      and log.cents > 0
      and result.total == log.cents + best[log.end + kerf])

  var choice = anew
  for log in own {
    if log.start != start or log.end > to or log.cents <= 0 { continue }
    total = log.cents + best[log.end + kerf]
    if total > choice.total { choice = Choice { log, total } }
  }

  choice
}

// A plan for the stretch above `from` begins with waste or with a log, and the table has tried
// both.
proof fn none_beats_table(
  table: Table,
  rival: [Log],
  from: Int,
  own: [Log],
  stem: Stem,
  grades: [Grade],
  kerf: Int,
  margin: Int,
) {
  require table.is_unbeaten(from, own, stem, grades, kerf, margin) and 0 <= from <= table.to + kerf
  claim if is_possible(rival, stem, grades, kerf)
      and is_allowed(rival, own, grades, margin)
      and lies_within(rival, from, table.to) {
    worth(rival) <= table.best[from]
  }

  prove every a in from..table.best.size {
    every b in a..table.best.size { table.best[a] >= table.best[b] }
  }

  if is_possible(rival, stem, grades, kerf)
      and is_allowed(rival, own, grades, margin)
      and lies_within(rival, from, table.to)
      and rival.size > 0 {
    log = rival[0]
    none_beats_table(table, rival[1..], log.end + kerf, own, stem, grades, kerf, margin)

    // The rest of the rival is worth at most the table's total there, and its first log was tried.
    prove log.cents + table.best[log.end + kerf] <= table.best[log.start]
  }
}
