// Why `lengths`, which adds up whole gaps, agrees with counting a centimeter at a time.
part of plan

// Nothing within a log is sawn or wasted.
proof fn counts_log(logs: [Log], kerf: Int, at: Int) {
  require 0 <= at < logs.size and kerf >= 0 and logs[at].start <= logs[at].end

  spec log = logs[at]
  claim sawn_in(logs, kerf, 0, log.end) == sawn_in(logs, kerf, 0, log.start)
  claim wasted_in(logs, kerf, 0, log.end) == wasted_in(logs, kerf, 0, log.start)

  prove every cm in log.start..log.end {
    not is_sawn(logs, kerf, cm) and not is_wasted(logs, kerf, cm)
  }
}

// In the gap below the log at `next`, or above the last log, only the logs beside it matter.
proof fn counts_gap(logs: [Log], length: Int, kerf: Int, next: Int) {
  require fits(logs, length, kerf) and kerf >= 0 and length >= 0 and 0 <= next <= logs.size

  spec from = if next == 0 { 0 } else { logs[next - 1].end }
  spec to = if next == logs.size { length } else { logs[next].start }
  spec below = if next == 0 { 0 } else { kerf }
  spec above = if next == logs.size { 0 } else { kerf }
  spec sawn = min(to - from, below + above)
  claim sawn_in(logs, kerf, 0, to) == sawn_in(logs, kerf, 0, from) + sawn
  claim wasted_in(logs, kerf, 0, to) == wasted_in(logs, kerf, 0, from) + to - from - sawn

  // The gap's waste is all in one piece, between the reach of the saw from below and from above.
  prove every cm in from..to {
    is_wasted(logs, kerf, cm) == (from + below <= cm < to - above)
  }

  counts_stretch(logs, kerf, from, to, from + below, to - above)
}

// Counts a stretch that's wasted in low..high, and sawn elsewhere.
proof fn counts_stretch(logs: [Log], kerf: Int, from: Int, to: Int, low: Int, high: Int) {
  require 0 <= from <= to and from <= low
  require every cm in from..to {
    is_wasted(logs, kerf, cm) == (low <= cm < high)
      and is_sawn(logs, kerf, cm) == not (low <= cm < high)
  }

  spec wasted = max(min(high, to) - low, 0)
  claim wasted_in(logs, kerf, 0, to) == wasted_in(logs, kerf, 0, from) + wasted
  claim sawn_in(logs, kerf, 0, to) == sawn_in(logs, kerf, 0, from) + to - from - wasted

  decreases to - from

  if from < to { counts_stretch(logs, kerf, from, to - 1, low, high) }
}
