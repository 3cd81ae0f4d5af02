// Why searching each gap by itself finds the best plan that keeps some logs.
part of bucking

// No allowed plan for the stretch from..to that has the `kept` logs brings more than `total`.
spec fn is_most(
  total: Int,
  kept: [Log],
  from: Int,
  to: Int,
  own: [Log],
  stem: Stem,
  grades: [Grade],
  kerf: Int,
  margin: Int,
) -> Bool {
  every rival: List<Log> {
    if is_possible(rival, stem, grades, kerf)
        and keeps(rival, kept)
        and is_allowed(rival, own, grades, margin)
        and lies_within(rival, from, to) {
      worth(rival) <= total
    }
  }
}

// Where the gap above these logs begins.
spec fn above(kept: [Log], kerf: Int) -> Int {
  if kept.is_empty() { 0 } else { kept[kept.size - 1].end + kerf }
}

// A rival has the last kept log too, so it splits there into two plans that can each be matched.
proof fn adds_gap(
  below: Int,
  in_gap: Int,
  kept: [Log],
  to: Int,
  own: [Log],
  stem: Stem,
  grades: [Grade],
  kerf: Int,
  margin: Int,
) {
  require kerf >= 0 and fits(kept, stem.length, kerf)
  require is_most(below, kept, 0, above(kept, kerf) - kerf, own, stem, grades, kerf, margin)
  require is_most(in_gap, [], above(kept, kerf), to, own, stem, grades, kerf, margin)
  claim is_most(below + in_gap, kept, 0, to, own, stem, grades, kerf, margin)

  prove every rival: List<Log> {
    if is_possible(rival, stem, grades, kerf)
        and keeps(rival, kept)
        and is_allowed(rival, own, grades, margin)
        and lies_within(rival, 0, to) {
      worth(rival) <= below + in_gap
    }
  } by {
    spec split = if kept.is_empty() { 0 } else { (rival.find(kept[kept.size - 1]) else 0) + 1 }
    spec lower = rival[..split]
    in_order(rival, stem.length, kerf)
    in_order(kept, stem.length, kerf)
    prove keeps(lower, kept)
  }
}

// A rival that ends with the next kept log has only a plan for the stretch below it besides.
proof fn adds_log(
  below: Int,
  kept: [Log],
  at: Int,
  own: [Log],
  stem: Stem,
  grades: [Grade],
  kerf: Int,
  margin: Int,
) {
  require kerf >= 0 and fits(kept, stem.length, kerf) and 0 <= at < kept.size
  require is_most(below, kept[..at], 0, kept[at].start - kerf, own, stem, grades, kerf, margin)
  claim is_most(
    below + kept[at].cents,
    kept[..at + 1],
    0,
    kept[at].end,
    own,
    stem,
    grades,
    kerf,
    margin,
  )

  prove every rival: List<Log> {
    if is_possible(rival, stem, grades, kerf)
        and keeps(rival, kept[..at + 1])
        and is_allowed(rival, own, grades, margin)
        and lies_within(rival, 0, kept[at].end) {
      worth(rival) <= below + kept[at].cents
    }
  } by {
    in_order(rival, stem.length, kerf)
    in_order(kept, stem.length, kerf)
    spec lower = rival[..rival.size - 1]
    prove lies_within(lower, 0, kept[at].start - kerf) and is_possible(lower, stem, grades, kerf)
  }
}

proof fn in_order(logs: [Log], length: Int, kerf: Int) {
  require kerf >= 0 and fits(logs, length, kerf)
  claim every high in 0..logs.size {
    every low in 0..high { logs[low].end + kerf <= logs[high].start }
  }

  if logs.size > 0 { in_order(logs[..logs.size - 1], length, kerf) }
}
