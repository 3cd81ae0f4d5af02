// A way to divide a stem: its logs, and the saw cuts and waste that they leave.
import ./profile { Cm }

// The stretch start..end of a stem, sold for `cents`. `grade` is a position in the species' grades.
pub data Log { start: Cm, end: Cm, grade: Size, cents: Int }

// The logs lie within the stem, in order from the butt, with room for the saw between them.
pub spec fn fits(logs: [Log], length: Int, kerf: Int) -> Bool {
  (every log in logs { log.start < log.end <= length })
    and every i in 1..logs.size { logs[i - 1].end + kerf <= logs[i].start }
}

pub fn value(logs: [Log]) -> Int { logs.sum(log => log.cents) }

// Where a stem's length went, in centimeters.
pub data Lengths { logs: Int, saw_cuts: Int, waste: Int }

// Accounts for every centimeter of a stem. The saw takes `kerf` at each end of a log, or what's
// there if that's less, as at the butt or where two logs share a cut. The rest is waste.
pub fn lengths(logs: [Log], length: Cm, kerf: Cm) -> Lengths {
  proved require fits(logs, length, kerf)
  claim result.logs + result.saw_cuts + result.waste == length
  claim result.logs == logs.sum(log => log.end - log.start)
  claim result.waste >= 0

  // Neighboring logs have a whole cut between them, and no log takes more than two.
  claim max(logs.size - 1, 0) * kerf <= result.saw_cuts <= 2 * logs.size * kerf

  var total = Lengths { logs: 0, saw_cuts: 0, waste: 0 }, reached = 0
  for done, log in logs {
    invariant reached == if done == 0 { 0 } else { logs[done - 1].end }
    invariant total.logs + total.saw_cuts + total.waste == reached and total.waste >= 0
    invariant max(done - 1, 0) * kerf <= total.saw_cuts <= max(2 * done - 1, 0) * kerf

    total.add_gap(log.start - reached, saw_takes: if done == 0 { kerf } else { 2 * kerf })
    total.logs += log.end - log.start
    reached = log.end
  }

  total.add_gap(length - reached, saw_takes: if logs.is_empty() { 0 } else { kerf })
  total
}

fn Lengths.add_gap(edit self, gap: Int, saw_takes: Int) {
  sawn = min(gap, saw_takes)
  @saw_cuts += sawn
  @waste += gap - sawn
}
