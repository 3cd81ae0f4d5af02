// A tree as the operator cut it, piece by piece from the butt.
import ./bucking { is_possible, is_sold }
import ./grade { Grade, Miss }
import ./plan { Log }
import ./profile { Cm }
import ./stem { Stem }

pub type PieceLength = Cm where it > 0

// The log at this position in `logs` misses the grade that it was cut for.
pub data Reject { log: Size, cut_for: Size, miss: Miss }

pub data PastTheTop { end: Int }

pub type Tree {
  pub readonly name: Text,
  pub readonly species: Text,
  pub readonly stem: Stem,
  pub readonly grades: List<Grade>,  // those of its species
  pub readonly kerf: Cm,
  pub readonly logs: List<Log> = [],
  pub readonly rejects: List<Reject> = [],
  pub readonly next_start: Size = 0,
}
  claim is_possible(@logs, @stem, @grades, @kerf)
  claim @logs.is_empty() or @logs[@logs.size - 1].end + @kerf <= @next_start
  claim every log in @logs { log.grade < @grades.size }
  // Only a log that really misses its grade is marked as a reject.
  claim every reject in @rejects {
    reject.log < @logs.size
      and reject.cut_for < @grades.size
      and @grades[reject.cut_for].offer(@stem, @logs[reject.log].start, @logs[reject.log].end)
        is none
  }

// Cutting changes nothing but the record of the cuts.
pub spec fn Tree.is_same_tree(self, other: Tree) -> Bool {
  @name == other.name
    and @species == other.species
    and identical(@stem, other.stem)
    and identical(@grades, other.grades)
    and @kerf == other.kerf
}

// The log is paid as the cheapest grade that would buy it, or nothing if none would.
pub spec fn is_paid_least(log: Log, stem: Stem, grades: [Grade]) -> Bool {
  if every grade in grades { grade.offer(stem, log.start, log.end) is none } {
    return log.cents == 0
  }

  is_sold(log, stem, grades) and every grade in grades {
    if grade.offer(stem, log.start, log.end) is some(cents) { log.cents <= cents }
  }
}

pub fn Tree.new(name: Str, species: Str, take stem: Stem, price_list: [Grade], kerf: Cm) -> Tree {
  claim result.grades == price_list.filter(grade => grade.species == species)
  claim result.name == name and result.species == species
  claim identical(result.stem, old stem) and result.kerf == kerf
  claim result.logs.is_empty() and result.rejects.is_empty() and result.next_start == 0

  Tree { name, species, stem, grades: price_list.filter(grade => grade.species == species), kerf }
}

pub fn Tree.cut_waste(edit self, length: PieceLength) {
  spec from = old @next_start
  claim fails == (from + length > @stem.length)
  claim @next_start == if fails { from } else { from + length + @kerf }
  claim @is_same_tree(old self) and @logs == old @logs and @rejects == old @rejects

  end = @end_of_piece(length)
  @next_start = end + @kerf
}

// Cuts the next log, for the grade at this position in `grades`.
pub fn Tree.cut_log(edit self, length: PieceLength, grade: Size) {
  require grade < @grades.size
  spec from = old @next_start
  claim fails == (from + length > @stem.length)

  claim if fails { identical(self, old self) }
  claim @is_same_tree(old self)

  // Valid or not, the log lies where it was cut, the earlier ones stay as they were, and the next
  // piece begins one saw cut above it.
  spec place = (old @logs).size
  claim if succeeds {
    @logs.size == place + 1
      and @logs[..place] == old @logs
      and @logs[place].start == from
      and @logs[place].end == from + length
      and @next_start == from + length + @kerf
  }

  // A valid log is paid in full, as its own grade.
  claim if @grades[grade].offer(@stem, from, from + length) is some(cents) {
    @logs == old @logs + [Log { start: from, end: from + length, grade, cents }]
      and @rejects == old @rejects
  }

  // Any other is marked as a reject, and downgraded.
  claim if succeeds and @grades[grade].offer(@stem, from, from + length) is none {
    is_paid_least(@logs[place], @stem, @grades)
      and @rejects.last() is some(reject)
      and reject.log == place
      and reject.cut_for == grade
      and @rejects == old @rejects + [reject]
  }

  end = @end_of_piece(length)
  start = Cm(@next_start)
  log = match @grades[grade].appraise(@stem, start, end) {
    :worth(cents) => Log { start, end, grade, cents }
    :misses(miss) => {
      @rejects.push(Reject { log: @logs.size, cut_for: grade, miss })
      downgraded(@stem, @grades, start, end) else Log { start, end, grade, cents: 0 }
    }
  }

  @logs.push(log)
  @next_start = end + @kerf
}

fn Tree.end_of_piece(self, length: PieceLength) -> Cm {
  end = @next_start + length
  if end > @stem.length { fail PastTheTop { end } }
  end
}

// A reject is paid as the cheapest grade that it does meet.
fn downgraded(stem: Stem, grades: [Grade], start: Cm, end: Cm) -> Log? {
  require start <= end <= stem.length
  claim if result is some(log) {
    log.start == start and log.end == end and is_sold(log, stem, grades)
  }

  claim every grade in grades {
    if grade.offer(stem, start, end) is some(cents) { result is some(log) and log.cents <= cents }
  }

  var cheapest: Log? = none
  for index, grade in grades {
    :worth(cents) = grade.appraise(stem, start, end) else continue
    if cheapest is some(log) and log.cents <= cents { continue }
    cheapest = Log { start, end, grade: index, cents }
  }

  cheapest
}
