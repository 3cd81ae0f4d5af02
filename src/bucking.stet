// Finds the most valuable way to cut a stem, by dynamic programming from its top down.
import ./grade { Grade }
import ./plan { Log, fits }
import ./profile { Cm }
import ./stem { Stem }

// The log meets its grade's limits, and is paid what the price list says.
pub spec fn is_sold(log: Log, stem: Stem, grades: [Grade]) -> Bool {
  log.grade < grades.size and grades[log.grade].offer(stem, log.start, log.end) == log.cents
}

// A plan that could be cut from this stem. Each of its logs is sold, or else is worth nothing.
pub spec fn is_possible(logs: [Log], stem: Stem, grades: [Grade], kerf: Int) -> Bool {
  fits(logs, stem.length, kerf)
    and every log in logs { log.cents == 0 or is_sold(log, stem, grades) }
}

pub spec fn worth(logs: [Log]) -> Int { logs.sum(log => log.cents) }

// Returns the most valuable plan, with a log's ends at any whole centimeter.
pub fn best_plan(stem: Stem, grades: [Grade], kerf: Cm) -> List<Log> {
  claim fits(result, stem.length, kerf)
  claim every log in result { is_sold(log, stem, grades) }
  claim every log in result { grades[log.grade].accepts(stem, log.start, log.end) }
  claim every rival: List<Log> {
    if is_possible(rival, stem, grades, kerf) { worth(rival) <= worth(result) }
  }

  table = fill_table(stem, grades, kerf)
  var logs = List<Log>(), at = 0
  while at < stem.length {
    invariant 0 <= at <= stem.length + kerf and worth(logs) + table.best[at] == table.best[0]
    invariant logs.is_empty() or logs[logs.size - 1].end + kerf <= at

    if table.first_log[at] is some(log) {
      logs.push(log)
      at = log.end + kerf
    } else {
      at += 1
    }
  }

  prove every rival: List<Log> {
    if is_possible(rival, stem, grades, kerf) { worth(rival) <= table.best[0] }
  } by {
    none_beats_table(table, rival, 0, stem, grades, kerf)
  }

  logs
}

// `best[at]` is the most that the stem above `at` can bring. To get it, cut `first_log[at]`, or if
// that's none, waste a centimeter. `best` goes on past the top, where a last saw cut may end.
data Table { best: List<Int>, first_log: List<Log?> }

// Following the table from `at` brings exactly `best[at]`.
spec fn Table.is_reached_at(self, at: Int, stem: Stem, grades: [Grade], kerf: Int) -> Bool {
  if not (0 <= at < stem.length and kerf >= 0 and @has_size(stem, kerf)) { return false }
  log = @first_log[at] else return @best[at] == @best[at + 1]
  log.start == at and is_sold(log, stem, grades) and @best[at] == log.cents + @best[log.end + kerf]
}

spec fn Table.has_size(self, stem: Stem, kerf: Int) -> Bool {
  @best.size == stem.length + kerf + 1 and @first_log.size == stem.length
}

// No log of this grade from `start`, followed by the best above it, brings more than `total`.
spec fn none_beats(
  total: Int,
  grade: Grade,
  start: Int,
  best: [Int],
  stem: Stem,
  kerf: Int,
) -> Bool {
  start >= 0
    and kerf >= 0
    and best.size > stem.length + kerf
    and every end in start + 1..=stem.length {
      if grade.offer(stem, start, end) is some(cents) { cents + best[end + kerf] <= total }
    }
}

spec fn Table.is_unbeaten(self, from: Int, stem: Stem, grades: [Grade], kerf: Int) -> Bool {
  from >= 0
    and kerf >= 0
    and @has_size(stem, kerf)
    and (every at in stem.length..@best.size { @best[at] == 0 })
    and (every at in from..stem.length { @best[at] >= @best[at + 1] })
    and every at in from..stem.length {
      every grade in grades { none_beats(@best[at], grade, at, @best, stem, kerf) }
    }
}

fn fill_table(stem: Stem, grades: [Grade], kerf: Cm) -> Table {
  claim result.is_unbeaten(0, stem, grades, kerf)
  claim every at in 0..stem.length { result.is_reached_at(at, stem, grades, kerf) }

  var table = Table {
    best: List.filled(stem.length + kerf + 1, 0),
    first_log: List<Log?>.filled(stem.length, none),
  }

  for start in reverse 0..stem.length {
    // The table is finished above this point: no plan beats its totals, and some plan reaches each.
    invariant table.is_unbeaten(start, stem, grades, kerf)
    invariant every at in start..stem.length { table.is_reached_at(at, stem, grades, kerf) }

    choice = best_choice(start, table.best, stem, grades, kerf)
    table.best[start] = choice.total
    table.first_log[start] = choice.log
  }

  table
}

// What to do at one position, and what the stem from there up then brings.
data Choice { log: Log?, total: Int }

spec fn Choice.is_reached(
  self,
  start: Int,
  best: [Int],
  stem: Stem,
  grades: [Grade],
  kerf: Int,
) -> Bool {
  if not (0 <= start < stem.length and kerf >= 0 and best.size > stem.length + kerf) {
    return false
  }

  log = @log else return @total == best[start + 1]
  log.start == start and is_sold(log, stem, grades) and @total == log.cents + best[log.end + kerf]
}

// Tries every log that could begin at `start`, given the best totals above it.
fn best_choice(start: Cm, best: [Int], stem: Stem, grades: [Grade], kerf: Cm) -> Choice {
  require start < stem.length and best.size > stem.length + kerf
  claim result.is_reached(start, best, stem, grades, kerf) and result.total >= best[start + 1]
  claim every grade in grades { none_beats(result.total, grade, start, best, stem, kerf) }

  // However its lengths overlap, a grade costs at most one appraisal for each centimeter.
  claim Grade.appraise.calls.size <= grades.size * (stem.length - start)

  var choice = Choice { log: none, total: best[start + 1] }
  for index, grade in grades {
    invariant Grade.appraise.calls.size <= index * (stem.length - start)

    spec before = choice.total
    for column, length in grade.lengths_cm {
      invariant choice.is_reached(start, best, stem, grades, kerf) and choice.total >= before
      invariant every end in start + 1..=stem.length {
        if grade.offer(stem, start, end) is some(cents)
            and (column == grade.lengths_cm.size or end - start < grade.lengths_cm[column]) {
          cents + best[end + kerf] <= choice.total
        }
      }

      invariant Grade.appraise.calls.size <= (index + 1) * (stem.length - start)
      invariant if column < grade.lengths_cm.size {
        Grade.appraise.calls.size < index * (stem.length - start) + grade.lengths_cm[column]
      }

      spec so_far = choice.total
      for end in start + length..min(start + grade.longest_in(column), stem.length) + 1 {
        invariant Grade.appraise.calls.size <= (index + 1) * (stem.length - start)
        invariant Grade.appraise.calls.size < index * (stem.length - start) + end - start
        invariant choice.is_reached(start, best, stem, grades, kerf) and choice.total >= so_far
        invariant every tried in start + length..end {
          if grade.offer(stem, start, tried) is some(cents) {
            cents + best[tried + kerf] <= choice.total
          }
        }

        :worth(cents) = grade.appraise(stem, start, end) else continue
        total = cents + best[end + kerf]

        // A log wins a tie with waste, so that what's left over ends up at the top.
        if total > choice.total or (total == choice.total and choice.log is none) {
          choice = Choice { log: Log { start, end, grade: index, cents }, total }
        }
      }
    }
  }

  choice
}

// A plan for the stem above `from` begins with waste or with a log, and the table has tried both.
proof fn none_beats_table(
  table: Table,
  rival: [Log],
  from: Int,
  stem: Stem,
  grades: [Grade],
  kerf: Int,
) {
  require table.is_unbeaten(0, stem, grades, kerf) and 0 <= from <= stem.length + kerf
  claim if is_possible(rival, stem, grades, kerf) and (rival.is_empty() or from <= rival[0].start) {
    worth(rival) <= table.best[from]
  }

  prove every a in 0..table.best.size {
    every b in a..table.best.size { table.best[a] >= table.best[b] }
  }

  if is_possible(rival, stem, grades, kerf) and rival.size > 0 {
    log = rival[0]
    none_beats_table(table, rival[1..], log.end + kerf, stem, grades, kerf)

    // The rest of the rival is worth at most the table's total there, and its first log was tried.
    prove log.cents + table.best[log.end + kerf] <= table.best[log.start]
  }
}
