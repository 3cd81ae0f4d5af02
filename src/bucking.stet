// Finds the most valuable way to cut a stem, by dynamic programming from its top down.
import ./grade { Grade }
import ./plan { Log, fits }
import ./profile { Cm }
import ./stem { Stem }

part proofs/bucking

// The log meets its grade's limits, and is paid what the price list says.
pub spec fn is_sold(log: Log, stem: Stem, grades: [Grade]) -> Bool {
  log.grade < grades.size and grades[log.grade].offer(stem, log.start, log.end) == log.cents
}

// A plan that could be cut from this stem. Each of its logs is sold, or else is worth nothing.
pub spec fn is_possible(logs: [Log], stem: Stem, grades: [Grade], kerf: Int) -> Bool {
  fits(logs, stem.length, kerf)
    and every log in logs { log.cents == 0 or is_sold(log, stem, grades) }
}

// The program may choose this log's length.
pub spec fn has_margin(log: Log, grades: [Grade], margin: Int) -> Bool {
  log.grade < grades.size and grades[log.grade].has_margin(log.end - log.start, margin)
}

pub spec fn worth(logs: [Log]) -> Int { logs.sum(log => log.cents) }

pub spec fn keeps(logs: [Log], kept: [Log]) -> Bool {
  every log in kept { logs.has(log) }
}

// The terms on which one stem is cut. The operator's logs may stay where they are, and any other
// needs the margin.
pub type Search {
  pub readonly stem: read Stem,
  pub readonly grades: [Grade],
  pub readonly kerf: Cm,
  pub readonly margin: Cm,
  pub readonly her_logs: [Log],
}
  claim is_possible(@her_logs, @stem, @grades, @kerf)

pub fn Search.new(
  stem: Stem,
  grades: [Grade],
  kerf: Cm,
  margin: Cm,
  her_logs: [Log] = [],
) -> Search {
  proved require is_possible(her_logs, stem, grades, kerf)

  Search { stem, grades, kerf, margin, her_logs }
}

pub fn Search.without_her_logs(self) -> Search { Search { ..self, her_logs: [] } }

// The search may put this log in a plan.
pub spec fn Search.may_choose(self, log: Log) -> Bool {
  is_sold(log, @stem, @grades) and (has_margin(log, @grades, @margin) or @her_logs.has(log))
}

// One of her logs lies just where this one does, and brings at least as much.
pub spec fn Search.is_matched(self, log: Log) -> Bool {
  any hers in @her_logs {
    hers.start == log.start and hers.end == log.end and hers.cents >= log.cents
  }
}

// A plan that the search has to match. It has the `kept` logs, and any other that's worth something
// has the margin or is hers.
pub spec fn Search.is_rival(self, logs: [Log], kept: [Log]) -> Bool {
  is_possible(logs, @stem, @grades, @kerf) and keeps(logs, kept) and every log in logs {
    log.cents == 0 or kept.has(log) or @is_matched(log) or has_margin(log, @grades, @margin)
  }
}

// Returns the most valuable plan that has the `kept` logs. The others are cut from the wood around
// those, a whole saw cut clear of them. Each is one of hers, or else has the margin, with its ends
// at any whole centimeter.
pub fn Search.best_plan(self, kept: [Log] = []) -> List<Log> {
  proved require is_possible(kept, @stem, @grades, @kerf)
  claim is_possible(result, @stem, @grades, @kerf) and keeps(result, kept)
  claim every log in result { kept.has(log) or @may_choose(log) }
  claim every rival: List<Log> {
    if @is_rival(rival, kept) { worth(rival) <= worth(result) }
  }

  var logs = List<Log>(), from = 0
  for at, log in kept {
    invariant from == above(kept[..at], @kerf) and from == above(logs, @kerf)
    invariant is_possible(logs, @stem, @grades, @kerf)
    invariant keeps(logs, kept[..at])
    invariant every each in logs { kept.has(each) or @may_choose(each) }

    // The plan is finished up to the last kept log so far, and no other is worth more up to there.
    invariant @is_most(worth(logs), kept[..at], 0, from - @kerf)

    in_gap = @best_within(from, log.start - @kerf)
    proof adds_gap(self, worth(logs), worth(in_gap), kept[..at], log.start - @kerf)
    proof adds_log(self, worth(logs) + worth(in_gap), kept, at)
    logs.append(in_gap)
    logs.push(log)
    from = log.end + @kerf
  }

  in_top = @best_within(from, @stem.length)
  proof adds_gap(self, worth(logs), worth(in_top), kept, @stem.length)
  logs + in_top
}

spec fn lies_within(logs: [Log], from: Int, to: Int) -> Bool {
  every log in logs { from <= log.start and log.end <= to }
}

// No rival for the stretch from..to that has the `kept` logs brings more than `total`.
spec fn Search.is_most(self, total: Int, kept: [Log], from: Int, to: Int) -> Bool {
  every rival: List<Log> {
    if @is_rival(rival, kept) and lies_within(rival, from, to) { worth(rival) <= total }
  }
}

// Returns the most valuable logs that the stretch from..to can give, which may be empty.
fn Search.best_within(self, from: Int, to: Int) -> List<Log> {
  require 0 <= from and to <= @stem.length
  claim fits(result, @stem.length, @kerf) and lies_within(result, from, to)
  claim every log in result { @may_choose(log) }
  claim @is_most(worth(result), [], from, to)

  if from >= to { return [] }

  totals = @fill_totals(from, to)
  var logs = List<Log>(), at = from
  while at < to {
    invariant from <= at <= to + @kerf and worth(logs) + totals.best[at] == totals.best[from]
    invariant logs.is_empty() or logs[logs.size - 1].end + @kerf <= at

    if totals.first_log[at] is some(log) {
      logs.push(log)
      at = log.end + @kerf
    } else {
      at += 1
    }
  }

  prove every rival: List<Log> {
    if @is_rival(rival, []) and lies_within(rival, from, to) { worth(rival) <= totals.best[from] }
  } by {
    none_beats_totals(self, totals, rival, from)
  }

  logs
}

// `best[at]` is the most that the stretch at..to can bring. To get it, cut `first_log[at]`, or if
// that's none, waste a centimeter. `best` goes on past `to`, where a last saw cut may end.
data Totals { to: Cm, best: List<Int>, first_log: List<Log?> }

spec fn Totals.has_size(self, kerf: Int) -> Bool {
  @best.size == @to + kerf + 1 and @first_log.size == @to
}

// Following the totals from `at` brings exactly `best[at]`.
spec fn Totals.is_reached_at(self, at: Int, search: Search) -> Bool {
  if not (0 <= at < @to and @has_size(search.kerf)) { return false }
  log = @first_log[at] else return @best[at] == @best[at + 1]
  log.start == at
    and log.end <= @to
    and search.may_choose(log)
    and @best[at] == log.cents + @best[log.end + search.kerf]
}

// No log of this grade from `start` that has the margin, followed by the best above it, brings more
// than `total`.
spec fn Search.no_new_log_beats(
  self,
  total: Int,
  grade: Grade,
  start: Int,
  to: Int,
  best: [Int],
) -> Bool {
  start >= 0 and best.size > to + @kerf and every end in start + 1..=to {
    if grade.offer(@stem, start, end) is some(cents) and grade.has_margin(end - start, @margin) {
      cents + best[end + @kerf] <= total
    }
  }
}

// Nor does one of her logs.
spec fn Search.none_of_hers_beats(self, total: Int, start: Int, to: Int, best: [Int]) -> Bool {
  best.size > to + @kerf and every log in @her_logs {
    if log.start == start and log.end <= to and log.cents > 0 {
      log.cents + best[log.end + @kerf] <= total
    }
  }
}

spec fn Totals.is_unbeaten(self, from: Int, search: Search) -> Bool {
  from >= 0
    and @has_size(search.kerf)
    and (every at in @to..@best.size { @best[at] == 0 })
    and (every at in from..@to { @best[at] >= @best[at + 1] })
    and (every at in from..@to {
      every grade in search.grades { search.no_new_log_beats(@best[at], grade, at, @to, @best) }
    })
    and every at in from..@to { search.none_of_hers_beats(@best[at], at, @to, @best) }
}

fn Search.fill_totals(self, from: Cm, to: Cm) -> Totals {
  require from <= to <= @stem.length
  claim result.to == to and result.is_unbeaten(from, self)
  claim every at in from..to { result.is_reached_at(at, self) }

  var totals = Totals {
    to,
    best: List.filled(to + @kerf + 1, 0),
    first_log: List<Log?>.filled(to, none),
  }

  for start in reverse from..to {
    // The totals are finished above this point: no plan beats them, and some plan reaches each.
    invariant totals.is_unbeaten(start, self)
    invariant every at in start..to { totals.is_reached_at(at, self) }

    anew = @best_choice(start, to, totals.best)
    choice = @or_hers(anew, start, to, totals.best)
    totals.best[start] = choice.total
    totals.first_log[start] = choice.log
  }

  totals
}

// What to do at one position, and what the stretch from there up then brings.
data Choice { log: Log?, total: Int }

spec fn Choice.is_reached(self, start: Int, to: Int, best: [Int], search: Search) -> Bool {
  if not (0 <= start < to and best.size > to + search.kerf) { return false }

  log = @log else return @total == best[start + 1]
  log.start == start
    and log.end <= to
    and is_sold(log, search.stem, search.grades)
    and has_margin(log, search.grades, search.margin)
    and @total == log.cents + best[log.end + search.kerf]
}

// Tries every log that could begin at `start` and end by `to`, given the best totals above it.
fn Search.best_choice(self, start: Cm, to: Cm, best: [Int]) -> Choice {
  require start < to <= @stem.length and best.size > to + @kerf
  claim result.is_reached(start, to, best, self) and result.total >= best[start + 1]
  claim every grade in @grades { @no_new_log_beats(result.total, grade, start, to, best) }

  // However its lengths overlap, a grade costs at most one appraisal for each centimeter.
  claim Grade.appraise.calls.size <= @grades.size * (to - start)

  var choice = Choice { log: none, total: best[start + 1] }
  for index, grade in @grades {
    invariant Grade.appraise.calls.size <= index * (to - start)

    spec before = choice.total
    for column in 0..grade.lengths_cm.size {
      invariant choice.is_reached(start, to, best, self) and choice.total >= before
      invariant every end in start + 1..=to {
        if grade.offer(@stem, start, end) is some(cents)
            and grade.has_margin(end - start, @margin)
            and (column == grade.lengths_cm.size
              or end - start < grade.shortest_in(column, @margin)) {
          cents + best[end + @kerf] <= choice.total
        }
      }

      invariant Grade.appraise.calls.size <= (index + 1) * (to - start)
      invariant if column < grade.lengths_cm.size {
        Grade.appraise.calls.size < index * (to - start) + grade.shortest_in(column, @margin)
      }

      spec so_far = choice.total
      shortest = grade.shortest_in(column, @margin)
      for end in start + shortest..min(start + grade.longest_in(column, @margin), to) + 1 {
        invariant Grade.appraise.calls.size <= (index + 1) * (to - start)
        invariant Grade.appraise.calls.size < index * (to - start) + end - start
        invariant choice.is_reached(start, to, best, self) and choice.total >= so_far
        invariant every tried in start + shortest..end {
          if grade.offer(@stem, start, tried) is some(cents) {
            cents + best[tried + @kerf] <= choice.total
          }
        }

        :worth(cents) = grade.appraise(@stem, start, end) else continue
        total = cents + best[end + @kerf]

        // A log wins a tie with waste, so that what's left over ends up at the top.
        if total > choice.total or (total == choice.total and choice.log is none) {
          choice = Choice { log: Log { start, end, grade: index, cents }, total }
        }
      }
    }
  }

  choice
}

// Her log at `start` is chosen instead if it brings more, but not in a tie.
fn Search.or_hers(self, anew: Choice, start: Cm, to: Cm, best: [Int]) -> Choice {
  require best.size > to + @kerf
  claim result.total >= anew.total and @none_of_hers_beats(result.total, start, to, best)
  claim result == anew
    or (result.log is some(log)
      and @her_logs.has(log)
      and log.start == start
      and log.end <= to
      and log.cents > 0
      and result.total == log.cents + best[log.end + @kerf])

  var choice = anew
  for log in @her_logs {
    if log.start != start or log.end > to or log.cents <= 0 { continue }
    total = log.cents + best[log.end + @kerf]
    if total > choice.total { choice = Choice { log, total } }
  }

  choice
}
