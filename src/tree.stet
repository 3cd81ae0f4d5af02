// A tree as the operator cut it, piece by piece from the butt.
import ./bucking { is_possible }
import ./grade { Grade, Miss }
import ./plan { Log }
import ./profile { Cm }
import ./stem { Stem }

pub type PieceLength = Cm where it > 0

// The log at this position in `logs` misses the grade that it was cut for.
pub data Reject { log: Size, cut_for: Size, miss: Miss }

pub data PastTheTop { end: Int }

pub type Tree {
  pub readonly name: Text,
  pub readonly species: Text,
  pub readonly stem: Stem,
  pub readonly grades: List<Grade>,  // those of its species
  pub readonly kerf: Cm,
  pub readonly logs: List<Log> = [],
  pub readonly rejects: List<Reject> = [],
  pub readonly next_start: Size = 0,
}
  claim is_possible(@logs, @stem, @grades, @kerf)
  claim @logs.is_empty() or @logs[@logs.size - 1].end + @kerf <= @next_start

pub fn Tree.new(name: Str, species: Str, take stem: Stem, price_list: [Grade], kerf: Cm) -> Tree {
  claim result.grades == price_list.filter(grade => grade.species == species)

  Tree { name, species, stem, grades: price_list.filter(grade => grade.species == species), kerf }
}

pub fn Tree.cut_waste(edit self, length: PieceLength) {
  end = @end_of_piece(length)
  @next_start = end + @kerf
}

// Cuts the next log, for the grade at this position in `grades`.
pub fn Tree.cut_log(edit self, length: PieceLength, grade: Size) {
  require grade < @grades.size
  spec from = old @next_start
  claim fails == (from + length > @stem.length)

  // A valid log is paid in full, as its own grade.
  claim if @grades[grade].offer(@stem, from, from + length) is some(cents) {
    @logs == old @logs + [Log { start: from, end: from + length, grade, cents }]
  }

  end = @end_of_piece(length)
  start = Cm(@next_start)
  log = match @grades[grade].appraise(@stem, start, end) {
    :worth(cents) => Log { start, end, grade, cents }
    :misses(miss) => {
      @rejects.push(Reject { log: @logs.size, cut_for: grade, miss })
      downgraded(@stem, @grades, start, end) else Log { start, end, grade, cents: 0 }
    }
  }

  @logs.push(log)
  @next_start = end + @kerf
}

fn Tree.end_of_piece(self, length: PieceLength) -> Cm {
  end = @next_start + length
  if end > @stem.length { fail PastTheTop { end } }
  end
}

// A reject is paid as the cheapest grade that it does meet.
fn downgraded(stem: Stem, grades: [Grade], start: Cm, end: Cm) -> Log? {
  require start <= end <= stem.length
  claim if result is some(log) {
    log.start == start and log.end == end and bucking.is_sold(log, stem, grades)
  }

  var cheapest: Log? = none
  for index, grade in grades {
    :worth(cents) = grade.appraise(stem, start, end) else continue
    if cheapest is some(log) and log.cents <= cents { continue }
    cheapest = Log { start, end, grade: index, cents }
  }

  cheapest
}
