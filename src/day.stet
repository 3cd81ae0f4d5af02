// Reads the day's three tables: the measured stems, their defect zones and the operator's cuts.
import csv
import unicode
import ./grade { Grade }
import ./price_list
import ./profile { Cm, Mm, Reading, Readings }
import ./sheet { BadRow }
import ./stem { Stem, Zone }
import ./tree { PieceLength, Tree }

pub type InputTable = stems | defects | cuts
pub data Mistake { table: InputTable, message: Text }

data StemRow { stem: Text, species: Text, position_cm: Cm, diameter_mm: Mm }
data DefectRow { stem: Text, defect: Text, from_cm: Cm, to_cm: Cm }
data CutRow { stem: Text, length_cm: PieceLength, grade: Text }

StemRow is csv.Csv
DefectRow is csv.Csv
CutRow is csv.Csv

// What's known of a stem before it's cut.
data Measured { name: Text, species: Text, readings: List<Reading> = [], zones: List<Zone> = [] }

// The trees are in the order in which the stems table first names them.
pub data Day { trees: List<Tree>, stems_separator: csv.Separator }

pub fn parse(stems: Str, defects: Str?, cuts: Str, grades: [Grade], kerf: Cm) -> Day {
  var measured = Map<Text, Measured>()
  stems_separator = add_stems(edit measured, stems)
  if defects is some(text) { add_defects(edit measured, text) }

  var trees = Map<Text, Tree>()
  for key, each in measured {
    stem = Stem(Readings(copy each.readings), each.zones)
    trees[key] = Tree(each.name, each.species, stem, grades, kerf)
  }

  add_cuts(edit trees, cuts)
  Day { trees: trees.values(), stems_separator }
}

// Returns the table's separator.
fn add_stems(edit stems: Map<Text, Measured>, text: Str) -> csv.Separator {
  separator = for_each_row<StemRow>(:stems, text, row => {
    key = unicode.name_key(row.stem)
    species = unicode.name_key(row.species)
    if key.is_empty() or species.is_empty() {
      fail BadRow { reason: "a reading needs a stem and a species" }
    }

    edit stem = stems.get_or_insert_by(key, () => Measured { name: row.stem, species })
    if stem.species != species {
      fail BadRow { reason: "stem {stem.name} was {stem.species}, and now it's {species}" }
    }

    stem.readings.push(Reading { at: row.position_cm, diameter: row.diameter_mm })
  })

  if stems.is_empty() {
    fail Mistake { table: :stems, message: "there are no stems" }
  }

  for _, edit stem in stems {
    stem.readings.sort_by_int(reading => reading.at)
    if flaw_in(stem.readings) is some(flaw) {
      fail Mistake { table: :stems, message: "stem {stem.name} {flaw}" }
    }
  }

  separator
}

fn flaw_in(sorted: [Reading]) -> Text? {
  if sorted[0].at != 0 { return "has no reading at 0 cm, its butt" }
  if sorted.size == 1 { return "has only one reading" }
  for i in 1..sorted.size {
    if sorted[i - 1].at == sorted[i].at { return "has two readings at {sorted[i].at} cm" }
  }

  none
}

fn add_defects(edit stems: Map<Text, Measured>, text: Str) {
  _ = for_each_row<DefectRow>(:defects, text, row => {
    edit stem = stems.get(unicode.name_key(row.stem)) else fail unmeasured(row.stem)
    kind = unicode.name_key(row.defect)
    length = stem.readings[stem.readings.size - 1].at
    if kind.is_empty() { fail BadRow { reason: "the defect needs a name" } }
    if row.from_cm >= row.to_cm { fail BadRow { reason: "from_cm must be less than to_cm" } }
    if row.to_cm > length {
      fail BadRow {
        reason: "the zone ends at {row.to_cm} cm, but stem {stem.name} is {length} cm long",
      }
    }

    stem.zones.push(Zone { kind, from: row.from_cm, to: row.to_cm })
  })
}

fn add_cuts(edit trees: Map<Text, Tree>, text: Str) {
  _ = for_each_row<CutRow>(:cuts, text, row => {
    edit felled = trees.get(unicode.name_key(row.stem)) else fail unmeasured(row.stem)
    cut(edit felled, row.length_cm, unicode.name_key(row.grade)) catch tree.PastTheTop { end } {
      fail BadRow {
        reason: "with saw cuts of {felled.kerf} cm, this piece ends at {end} cm, but stem {felled.name} is {felled.stem.length} cm long",
      }
    }
  })
}

fn cut(edit felled: Tree, length: PieceLength, grade_name: Str) {
  if grade_name == price_list.waste { return felled.cut_waste(length) }
  if grade_name.is_empty() {
    fail BadRow { reason: "the piece needs a grade, or the word waste" }
  }

  position = felled.grades.find_where(grade => grade.name == grade_name)
    else fail BadRow { reason: "the price list has no {felled.species} {grade_name}" }
  felled.cut_log(length, position)
}

fn unmeasured(stem: Str) -> BadRow { BadRow { reason: "there are no readings for stem {stem}" } }

// Returns the table's separator.
fn for_each_row<T: csv.Csv + Owned>(
  table: InputTable,
  text: Str,
  handle: fn(T) fails BadRow,
) -> csv.Separator {
  sheet.for_each_row<T>(text, handle) catch sheet.Mistake { message } {
    fail Mistake { table, message }
  }
}
