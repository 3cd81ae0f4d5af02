// Why no plan beats the search's totals, and why searching each gap by itself finds the best plan
// that keeps some logs.
part of bucking

// A plan for the stretch above `from` begins with waste or with a log, and the search has tried
// both.
proof fn none_beats_totals(search: Search, totals: Totals, rival: [Log], from: Int) {
  require totals.is_unbeaten(from, search) and from <= totals.to + search.kerf
  require search.is_rival(rival, []) and lies_within(rival, from, totals.to)
  claim worth(rival) <= totals.best[from]

  prove every a in from..totals.best.size {
    every b in a..totals.best.size { totals.best[a] >= totals.best[b] }
  }

  if rival.size > 0 {
    log = rival[0]
    none_beats_totals(search, totals, rival[1..], log.end + search.kerf)

    // The rest of the rival is worth at most the total there, and its first log was tried.
    prove log.cents + totals.best[log.end + search.kerf] <= totals.best[log.start]
  }
}

// Where the gap above these logs begins.
spec fn above(kept: [Log], kerf: Int) -> Int {
  if kept.is_empty() { 0 } else { kept[kept.size - 1].end + kerf }
}

// A rival has the last kept log too, so it splits there into two plans that can each be matched.
proof fn adds_gap(search: Search, below: Int, in_gap: Int, kept: [Log], to: Int) {
  require fits(kept, search.stem.length, search.kerf)
  require search.is_most(below, kept, 0, above(kept, search.kerf) - search.kerf)
  require search.is_most(in_gap, [], above(kept, search.kerf), to)
  claim search.is_most(below + in_gap, kept, 0, to)

  prove every rival: List<Log> {
    if search.is_rival(rival, kept) and lies_within(rival, 0, to) { worth(rival) <= below + in_gap }
  } by {
    spec split = if kept.is_empty() { 0 } else { (rival.find(kept[kept.size - 1]) else 0) + 1 }
    spec lower = rival[..split]
    in_order(rival, search.stem.length, search.kerf)
    in_order(kept, search.stem.length, search.kerf)
    prove keeps(lower, kept)
    prove search.is_rival(lower, kept)
    prove search.is_rival(rival[split..], [])
  }
}

// A rival that ends with the next kept log has only a plan for the stretch below it besides.
proof fn adds_log(search: Search, below: Int, kept: [Log], at: Int) {
  require fits(kept, search.stem.length, search.kerf) and 0 <= at < kept.size
  require search.is_most(below, kept[..at], 0, kept[at].start - search.kerf)
  claim search.is_most(below + kept[at].cents, kept[..at + 1], 0, kept[at].end)

  prove every rival: List<Log> {
    if search.is_rival(rival, kept[..at + 1]) and lies_within(rival, 0, kept[at].end) {
      worth(rival) <= below + kept[at].cents
    }
  } by {
    spec lower = rival[..rival.size - 1]
    prove lies_within(lower, 0, kept[at].start - search.kerf)
    prove search.is_rival(lower, kept[..at])
  }
}

proof fn in_order(logs: [Log], length: Int, kerf: Int) {
  require kerf >= 0 and fits(logs, length, kerf)
  claim every high in 0..logs.size {
    every low in 0..high { logs[low].end + kerf <= logs[high].start }
  }

  if logs.size > 0 { in_order(logs[..logs.size - 1], length, kerf) }
}
