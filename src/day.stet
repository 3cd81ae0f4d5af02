// Reads the day's three tables: the measured stems, their defect zones and the operator's cuts.
import csv
import unicode
import ./grade { Grade }
import ./price_list
import ./profile { Cm, Mm, Reading, Readings }
import ./stem { Stem, Zone }
import ./tree { PieceLength, Tree }

pub type Table = stems | defects | cuts
pub data Mistake { table: Table, message: Text }

data StemRow { stem: Text, species: Text, position_cm: Cm, diameter_mm: Mm }
data DefectRow { stem: Text, defect: Text, from_cm: Cm, to_cm: Cm }
data CutRow { stem: Text, length_cm: PieceLength, grade: Text }

StemRow is csv.Csv
DefectRow is csv.Csv
CutRow is csv.Csv

// What's known of a stem before it's cut.
data Measured { name: Text, species: Text, readings: List<Reading> = [], zones: List<Zone> = [] }

// Returns the trees in the order in which `stems` first names them.
pub fn parse(stems: Str, defects: Str?, cuts: Str, grades: [Grade], kerf: Cm) -> List<Tree> {
  var measured = parse_stems(stems)
  if defects is some(text) { add_defects(edit measured, text) }

  var trees = Map<Text, Tree>()
  for key, each in measured {
    stem = Stem(Readings(copy each.readings), each.zones)
    trees[key] = Tree(each.name, each.species, stem, grades, kerf)
  }

  add_cuts(edit trees, cuts)
  trees.values()
}

// The separator with which `parse` reads this stems table.
pub fn stems_separator(stems: Str) -> csv.Separator {
  separator_of(with_blank_rows_emptied(stems), csv.column_names<StemRow>())
}

fn parse_stems(text: Str) -> Map<Text, Measured> {
  var stems = Map<Text, Measured>()
  for_each_row<StemRow>(:stems, text, row => {
    key = unicode.name_key(row.stem)
    species = unicode.name_key(row.species)
    if key.is_empty() or species.is_empty() {
      fail BadRow { reason: "a reading needs a stem and a species" }
    }

    edit stem = stems.get_or_insert_by(key, () => Measured { name: row.stem, species })
    if stem.species != species {
      fail BadRow { reason: "stem {stem.name} was {stem.species}, and now it's {species}" }
    }

    stem.readings.push(Reading { at: row.position_cm, diameter: row.diameter_mm })
  })

  if stems.is_empty() {
    fail Mistake { table: :stems, message: "there are no stems" }
  }

  for _, edit stem in stems {
    stem.readings.sort_by_int(reading => reading.at)
    if flaw_in(stem.readings) is some(flaw) {
      fail Mistake { table: :stems, message: "stem {stem.name} {flaw}" }
    }
  }

  stems
}

fn flaw_in(sorted: [Reading]) -> Text? {
  if sorted[0].at != 0 { return "has no reading at 0 cm, its butt" }
  if sorted.size == 1 { return "has only one reading" }
  for i in 1..sorted.size {
    if sorted[i - 1].at == sorted[i].at { return "has two readings at {sorted[i].at} cm" }
  }

  none
}

fn add_defects(edit stems: Map<Text, Measured>, text: Str) {
  for_each_row<DefectRow>(:defects, text, row => {
    edit stem = stems.get(unicode.name_key(row.stem)) else fail unmeasured(row.stem)
    kind = unicode.name_key(row.defect)
    length = stem.readings[stem.readings.size - 1].at
    if kind.is_empty() { fail BadRow { reason: "the defect needs a name" } }
    if row.from_cm >= row.to_cm { fail BadRow { reason: "from_cm must be less than to_cm" } }
    if row.to_cm > length {
      fail BadRow {
        reason: "the zone ends at {row.to_cm} cm, but stem {stem.name} is {length} cm long",
      }
    }

    stem.zones.push(Zone { kind, from: row.from_cm, to: row.to_cm })
  })
}

fn add_cuts(edit trees: Map<Text, Tree>, text: Str) {
  for_each_row<CutRow>(:cuts, text, row => {
    edit felled = trees.get(unicode.name_key(row.stem)) else fail unmeasured(row.stem)
    cut(edit felled, row.length_cm, unicode.name_key(row.grade)) catch tree.PastTheTop { end } {
      fail BadRow {
        reason: "with saw cuts of {felled.kerf} cm, this piece ends at {end} cm, but stem {felled.name} is {felled.stem.length} cm long",
      }
    }
  })
}

fn cut(edit felled: Tree, length: PieceLength, grade_name: Str) {
  if grade_name == price_list.waste { return felled.cut_waste(length) }
  if grade_name.is_empty() {
    fail BadRow { reason: "the piece needs a grade, or the word waste" }
  }

  position = felled.grades.find_where(grade => grade.name == grade_name)
    else fail BadRow { reason: "the price list has no {felled.species} {grade_name}" }
  felled.cut_log(length, position)
}

data BadRow { reason: Text }

fn unmeasured(stem: Str) -> BadRow { BadRow { reason: "there are no readings for stem {stem}" } }

fn for_each_row<T: csv.Csv + Owned>(table: Table, text: Str, handle: fn(T) fails BadRow) {
  if text.is_blank() {
    fail Mistake { table, message: "the file is empty, and needs at least its headings" }
  }

  rows = with_blank_rows_emptied(text)
  separator = separator_of(rows, csv.column_names<T>())
  broken = first_broken_line(rows, separator)

  {
    var reader = csv.named_reader(rows, separator)
    refuse_broken_line(table, broken, reached: reader.line)
    reader.rename_columns(column_name)
    for column in csv.column_names<T>() {
      if not reader.names.has(column) {
        fail Mistake { table, message: "there's no column {column}" }
      }
    }

    while reader.next() {
      refuse_broken_line(table, broken, reached: reader.line)
      if reader.row.all(cell => cell.is_blank()) { continue }
      handle(reader.decode<T>(csv.RecordOptions { trim_cells: true })) catch BadRow { reason } {
        fail Mistake { table, message: "line {reader.line}: {reason}" }
      }
    }
  } catch e {
    match e {
      Mistake(mistake) => fail mistake
      csv.ParseError(problem) => {
        // A cell that takes in the next row often leaves its own malformed, but it's the cause.
        if problem.kind != :unclosed_quote { refuse_broken_line(table, broken, problem.line) }
        fail Mistake { table, message: "{problem}" }
      }
      csv.RecordError(problem) => fail Mistake { table, message: "{problem}" }
    }
  }
}

// The line on which the first row begins that has a line break in a cell. CSV allows those, so two
// stray quotes would make one cell of all the rows between them.
fn first_broken_line(rows: Str, separator: csv.Separator) -> Int? {
  rows.lines().find_where(line => has_broken_cell(line, separator)).map(index => index + 1)
}

// A quoted cell is still open at the end of this line, or has a lone carriage return.
fn has_broken_cell(line: Str, separator: csv.Separator) -> Bool {
  if line.count(`"`) % 2 == 0 and not line.has('\r') { return false }

  parsed = csv.rows(line, separator) catch problem { return problem.kind == :unclosed_quote }
  parsed.any(row => row.any(cell => cell.has('\r')))
}

// This waits until the line is reached, so that an earlier mistake is reported first.
fn refuse_broken_line(table: Table, broken: Int?, reached: Int) {
  if broken is some(line) and line <= reached {
    fail Mistake { table, message: "a cell runs over several lines, on line {line}" }
  }
}

fn column_name(heading: Str) -> Text { heading.trim().lower_ascii() }

// Takes any separator that a spreadsheet writes, since a Finnish one uses semicolons. An unused
// column can mislead the guess, so that gives way to one that finds more of the headings.
fn separator_of(text: Str, columns: [Text]) -> csv.Separator {
  separators: [csv.Separator; 5] = [csv.guess_separator(text), ',', ';', '\t', '|']
  separators.max_by(separator => columns_found(text, separator, columns))
    else panic("there are separators")
}

fn columns_found(text: Str, separator: csv.Separator, columns: [Text]) -> Int {
  var reader = csv.reader(text, separator)
  _ = reader.next() catch csv.ParseError(_) { return 0 }
  columns.count(column => reader.row.any(heading => column_name(heading) == column))
}

const spaces_and_separators = ascii_set(" \t\r,;|")

// The reader skips an empty line, but would take one that has spaces or separators for a row, or
// for the headings. Each line keeps its number.
fn with_blank_rows_emptied(text: Str) -> Text {
  var rows = ""
  for line in text.trim_prefix("\u{feff}").split('\n') {
    if not line.bytes.all(byte => spaces_and_separators.has(byte)) { rows.add(line) }
    rows.push('\n')
  }

  rows
}
