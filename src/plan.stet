// A way to divide a stem: its logs, and the saw cuts and waste that they leave.
import ./profile { Cm }

part proofs/plan

// The stretch start..end of a stem, sold for `cents`. `grade` is a position in the species' grades.
pub data Log { start: Cm, end: Cm, grade: Size, cents: Int }

// The logs lie within the stem, in order from the butt, with room for the saw between them.
pub spec fn fits(logs: [Log], length: Int, kerf: Int) -> Bool {
  (every log in logs { log.start < log.end <= length })
    and every i in 1..logs.size { logs[i - 1].end + kerf <= logs[i].start }
}

pub fn value(logs: [Log]) -> Int { logs.sum(log => log.cents) }

// What becomes of the centimeter above `cm`. The saw takes those that are within a kerf of a log.
spec fn is_in_log(logs: [Log], cm: Int) -> Bool {
  any log in logs { log.start <= cm < log.end }
}

spec fn is_sawn(logs: [Log], kerf: Int, cm: Int) -> Bool {
  not is_in_log(logs, cm) and any log in logs { log.start - kerf <= cm < log.end + kerf }
}

spec fn is_wasted(logs: [Log], kerf: Int, cm: Int) -> Bool {
  every log in logs { cm < log.start - kerf or cm >= log.end + kerf }
}

pub spec fn sawn_in(logs: [Log], kerf: Int, from: Int, to: Int) -> Int {
  range_list(from, to).count(cm => is_sawn(logs, kerf, cm))
}

pub spec fn wasted_in(logs: [Log], kerf: Int, from: Int, to: Int) -> Int {
  range_list(from, to).count(cm => is_wasted(logs, kerf, cm))
}

// Where a stem's length went, in centimeters.
pub data LengthSplit { logs: Int, saw_cuts: Int, waste: Int }

// Accounts for every centimeter of a stem. The saw takes `kerf` at each end of a log, or what's
// there if that's less, as at the butt or where two logs share a cut. The rest is waste.
pub fn lengths(logs: [Log], length: Cm, kerf: Cm) -> LengthSplit {
  proved require fits(logs, length, kerf)
  claim result.logs + result.saw_cuts + result.waste == length
  claim result.logs == logs.sum(log => log.end - log.start)
  claim result.saw_cuts == sawn_in(logs, kerf, 0, length)
  claim result.waste == wasted_in(logs, kerf, 0, length)
  claim result.waste >= 0

  // Neighboring logs have a whole cut between them, and no log takes more than two.
  claim max(logs.size - 1, 0) * kerf <= result.saw_cuts <= 2 * logs.size * kerf

  var total = LengthSplit { logs: 0, saw_cuts: 0, waste: 0 }, reached = 0
  for done, log in logs {
    invariant reached == if done == 0 { 0 } else { logs[done - 1].end }
    invariant max(done - 1, 0) * kerf <= total.saw_cuts <= max(2 * done - 1, 0) * kerf
    invariant total.saw_cuts == sawn_in(logs, kerf, 0, reached)
      and total.waste == wasted_in(logs, kerf, 0, reached)

    proof counts_gap(logs, length, kerf, done)
    proof counts_log(logs, kerf, done)
    total.add_gap(log.start - reached, saw_takes: if done == 0 { kerf } else { 2 * kerf })
    total.logs += log.end - log.start
    reached = log.end
  }

  proof counts_gap(logs, length, kerf, logs.size)
  total.add_gap(length - reached, saw_takes: if logs.is_empty() { 0 } else { kerf })
  total
}

fn LengthSplit.add_gap(edit self, gap: Int, saw_takes: Int) {
  sawn = min(gap, saw_takes)
  @saw_cuts += sawn
  @waste += gap - sawn
}
