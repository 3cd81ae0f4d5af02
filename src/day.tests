import random
import ./helpers { pulp, sawlog }

const stems = "stem,species,position_cm,diameter_mm\nA1,pine,0,200\nA1,pine,1000,180\n"
const defects = "stem,defect,from_cm,to_cm\nA1,rot,0,30\n"
const cuts = "stem,length_cm,grade\nA1,30,waste\nA1,500,sawlog\n"

fn parse_day(stems_text: Str, defects_text: Str?, cuts_text: Str) -> List<Tree> {
  parse(stems_text, defects_text, cuts_text, [sawlog(), pulp()], 1).trees
}

test "the three tables make a tree" {
  [felled] = parse_day(stems, defects, cuts) else panic("there's one stem")
  expect felled.name == "A1" and felled.stem.length == 1000
  expect felled.stem.zones == [Zone { kind: "rot", from: 0, to: 30 }]
  expect felled.logs.map(log => (log.start, log.end, log.grade)) == [(31, 531, 0)]
  expect felled.rejects == []
}

test "a spreadsheet's habits make no difference" {
  untidy = "\u{feff}Diameter_mm;note;Stem ;species;position_cm\r\n180;x;A1;PINE;1000\r\n;;;;\r\n 200;;a1;Pine;0\r\n"
  felled = parse_day(
    untidy,
    defects.replace("rot", "Rot"),
    cuts.replace("A1", "a1").replace("waste", "WASTE"),
  )[0]
  tidy = parse_day(stems, defects, cuts)[0]
  expect felled.stem.readings == tidy.stem.readings and felled.stem.zones == tidy.stem.zones
  expect felled.logs == tidy.logs
}

test "a heading may have commas, in a table that's separated by semicolons" {
  noted = "stem;length_cm;grade;note (rot, crook, sweep, fork, other)\n"
    + "A1;30;waste;rot, soft\nA1;500;sawlog;sound, straight\n"
  expect parse_day(stems, defects, noted) == parse_day(stems, defects, cuts)
}

// A heading or a cell that's full of other tables' separators.
table Mark  | text: Str {
  comma     | ", "
  semicolon | "; "
  tab       | "\t"
  bar       | "|"
  quote     | "\""
}

type Note = List<(Mark, Few)> where it.size <= 3

fn note_text(note: Note) -> Text {
  note.map(((mark, n)) => "x{mark.text}".repeat(3 * n)).join("")
}

test "an unused column makes no difference, whatever it holds" (
  heading: Note,
  cell: Note,
  place: Few,
) {
  separator: csv.Separator = each(',', ';', '\t', '|')
  no_defects = "stem,defect,from_cm,to_cm\n"
  noted = [stems, no_defects, cuts].map(text => {
    var out = csv.Writer.for_programs(separator)
    for number, line in text.lines() {
      var cells = line.split(',').map(part => "{part}")
      cells.insert(place, note_text(if number == 0 { heading } else { cell }))
      out.write_row(cells)
    }

    out.take_text()
  })

  expect parse_day(noted[0], noted[1], noted[2]) == parse_day(stems, no_defects, cuts)
}

// What she may type as a note, with no CSV writer to look after its quotes.
table Typed | text: Str {
  nothing   | ""
  word      | "wet"
  ditto     | `"`
  opening   | `"wet`
  closing   | `icy"`
  quoted    | `"wet, icy"`
  doubled   | `""""`
}

test "no row is swallowed, whatever is typed in an unused column" (notes: [Typed; 3]) {
  table = each(Table.all)
  place = each(0, 1, 3)
  ending = each("\n", "\r\n", "\r")
  two_zones = "{defects}A1,crook,600,610\n"
  var texts: List<Text> = [stems, two_zones, cuts], rows = List<Text>()
  for number, line in texts[Int(table)].lines() {
    var cells = line.split(',').map(part => "{part}")
    cells.insert(place, notes[number].text)
    rows.push(cells.join(","))
  }

  texts[Int(table)] = rows.join(ending)
  trees = parse_day(texts[0], texts[1], texts[2]) catch mistake {
    expect mistake.table == table
    expect ending == "\r" or notes.any(note => note is :ditto | :opening | :closing)
    return
  }

  expect trees == parse_day(stems, two_zones, cuts)
}

test "a line break in any cell is a mistake, on the line where its row begins" {
  table = each(Table.all)
  (row, column) = (each(0, 1), each(0, 2, 3))
  line_break = each("\n", "\r\n", "\r", "\n;\n")
  (separator, blank_lines) = each((",", 0), (";", 2))
  var texts: List<Text> = [stems, defects, cuts], rows = List<Text>()
  for number, line in texts[Int(table)].lines() {
    var cells = "{line},".split(',').map(part => "{part}")
    if number == row { cells[column] = "\"{cells[column]}{line_break}\"" }
    rows.push("\n".repeat(blank_lines) + cells.join(separator))
  }

  texts[Int(table)] = rows.join("\n")
  expect parse_day(texts[0], texts[1], texts[2]) fails Mistake {
    table,
    message: "a cell runs over several lines, on line {(row + 1) * (blank_lines + 1)}",
  }
}

test "a blank row is ignored, however many cells it has and wherever it is" {
  blank = each("", "  ", ",", " ,\t, , ", ",,,,,,", "\r")
  mark = each("", "\u{feff}")
  separator = each(",", ";")
  spaced = [stems, defects, cuts].map(
    text => "{mark}{blank}\n{text.replace("\n", "\n{blank}\n")}".replace(",", separator)
  )
  expect parse_day(spaced[0], spaced[1], spaced[2]) == parse_day(stems, defects, cuts)
}

test "a stem may have no cuts, and be of a species that nobody buys" {
  trees = parse_day(stems + "B,aspen,0,90\nB,aspen,500,60\n", none, cuts)
  expect trees.map(felled => (felled.name, felled.logs.size, felled.grades.size))
    == [("A1", 1, 2), ("B", 0, 0)]
}

// The message for a day in which one table has been edited.
fn refusal(table: Table, before: Str, after: Str) -> Text {
  texts = [(Table.stems, stems), (Table.defects, defects), (Table.cuts, cuts)].map(
    ((each, text)) => {
      if each == table { text.replace(before, after) } else { "{text}" }
    }
  )
  _ = parse_day(texts[0], texts[1], texts[2]) catch mistake {
    expect mistake.table == table
    return mistake.message
  }

  "accepted"
}

test refusal {
  :stems, stems, ""                               => "the file is empty, and needs at least its headings"
  :stems, "A1,pine,0,200\nA1,pine,1000,180\n", "" => "there are no stems"
  :stems, "diameter_mm", "diameter_cm"            => "there's no column diameter_mm"
  :stems, "180", "180.5"                          => "diameter_mm: must be a whole number, on line 3"
  :stems, "180", "-1"                             => "diameter_mm: must be 0 to 15000, on line 3"
  :stems, "1000", "15001"                         => "position_cm: must be 0 to 15000, on line 3"
  :stems, "180", "180,5"                          => "a row has a different number of cells than the header, on line 3"
  :stems, "A1,pine,0", ",pine,0"                  => "line 2: a reading needs a stem and a species"
  :stems, "pine,1000", "birch,1000"               => "line 3: stem A1 was pine, and now it's birch"
  :stems, "pine,0", "pine,10"                     => "stem A1 has no reading at 0 cm, its butt"
  :stems, "A1,pine,1000,180\n", ""                => "stem A1 has only one reading"
  :stems, "1000", "0"                             => "stem A1 has two readings at 0 cm"
  :stems, "\nA1,pine,1000", "\n ,\n\nA1,pine,x"   => "position_cm: must be a whole number, on line 5"
  :stems, "species", "species,STEM"               => "two columns have the same name, on line 1"
  :stems, stems, ",,\n"                           => "there's no column stem"
  :defects, "A1,rot,0,30", `"","","",""`          => "accepted"
  :defects, "A1,rot,0,30\n", ""                   => "accepted"
  :defects, "A1", "A2"                            => "line 2: there are no readings for stem A2"
  :defects, "rot", ""                             => "line 2: the defect needs a name"
  :defects, "0,30", "30,30"                       => "line 2: from_cm must be less than to_cm"
  :defects, "30", "1000"                          => "accepted"
  :defects, "30", "1001"                          => "line 2: the zone ends at 1001 cm, but stem A1 is 1000 cm long"
  :cuts, "A1,500", "A2,500"                       => "line 3: there are no readings for stem A2"
  :cuts, "sawlog", "veneer"                       => "line 3: the price list has no pine veneer"
  :cuts, "sawlog", ""                             => "line 3: the piece needs a grade, or the word waste"
  :cuts, "500", "0"                               => "length_cm: must be at least 1, on line 3"
  :cuts, "500", "969"                             => "accepted"
  :cuts, "500", "970"                             => "line 3: with saw cuts of 1 cm, this piece ends at 1001 cm, but stem A1 is 1000 cm long"
}

// The message for the cuts, if these rows follow headings that end with a note.
fn refusal_of_notes(rows: Str) -> Text {
  refusal(:cuts, cuts, "stem,length_cm,grade,note\n{rows.replace("'", `"`)}\n")
}

test refusal_of_notes {
  "A1,30,waste,'\nA1,30,waste,'wet, icy'"      => "a cell runs over several lines, on line 2"
  "A1,30,waste,'\nA1,30,',"                    => "a cell runs over several lines, on line 2"
  "A1,30,waste,'a'\n\n'\n',,,"                 => "a cell runs over several lines, on line 4"
  "A1,30,waste,'\nA1,30,waste,'\nA2,30,waste," => "a cell runs over several lines, on line 2"
  "A2,30,waste,\nA1,30,waste,'\nA1,30,waste,'" => "line 2: there are no readings for stem A2"
  "A1,30\nA1,30,waste,'\nA1,30,waste,'"        => "a row has a different number of cells than the header, on line 2"
  "A1,30,waste,'\nA1,30,waste,"                => "a quote isn't closed, on line 2"
}

// With so few names, the rows of different stems are often mixed together.
table Name | species: Str {
  a        | "pine"
  b        | "spruce"
  c        | "pine"
}

table Product | heading: Str | length: Int {
  offcut      | "waste"      | 30
  long        | "sawlog"     | 500
  short       | "pulp"       | 300
}

type Few = Int where 0 <= it <= 3
type Cuts = List<(Name, Product, Few)> where it.size <= 10
type Zones = List<(Name, Few)> where it.size <= 4

test "each row of a mixed-up day goes to its own stem" (
  pieces: Cuts,
  zones: Zones,
  kerf: Few,
  seed: u64,
) {
  // Every log is valid, and each species lists its grades in another order.
  grades = [
    sawlog(),
    Grade { ..pulp(), species: "spruce" },
    pulp(),
    Grade { ..sawlog(), species: "spruce" },
  ]
  var rng = random.new(seed), readings = List<(Name, Reading)>()
  for name in Name.all {
    for at in [0, 700, 1500] {
      readings.push((name, Reading { at, diameter: 390 - Int(name) - at / 10 }))
    }
  }

  var shuffled = copy readings
  rng.shuffle(edit shuffled)
  stems_text = "stem,species,position_cm,diameter_mm\n"
    + shuffled
      .map(((name, reading)) => "{name.name},{name.species},{reading.at},{reading.diameter}\n")
      .join("")
  defects_text = "stem,defect,from_cm,to_cm\n"
    + zones.map(((name, n)) => "{name.name},crook,{400 * n},{400 * n + 5}\n").join("")
  cuts_text = "stem,length_cm,grade\n"
    + pieces
      .map(((name, product, over)) => "{name.name},{product.length + over},{product.heading}\n")
      .join("")

  var used = [0; 3], logs = List<(Name, Int, Int, Text)>()
  for row, (name, product, over) in pieces {
    start = used[Int(name)]
    end = start + product.length + over
    if end > 1500 {
      expect parse(stems_text, defects_text, cuts_text, grades, kerf) fails Mistake {
        table: :cuts,
        message: "line {row + 2}: with saw cuts of {kerf} cm, this piece ends at {end} cm, but stem {name.name} is 1500 cm long",
      }

      return
    }

    if product != :offcut { logs.push((name, start, end, product.heading)) }
    used[Int(name)] = end + kerf
  }

  trees = parse(stems_text, defects_text, cuts_text, grades, kerf).trees
  names = Set.of(shuffled.map(row => row.0)).keys()
  expect trees.map(felled => felled.name) == names.map(name => "{name.name}")
  for i, name in names {
    felled = trees[i]
    expect felled.species == name.species and felled.kerf == kerf and felled.rejects == []
    expect felled.stem.readings == readings.filter(row => row.0 == name).map(row => row.1)
    expect felled.stem.zones == zones
      .filter(row => row.0 == name)
      .map(((_, n)) => Zone { kind: "crook", from: 400 * n, to: 400 * n + 5 })
    expect felled.logs.map(
      log => (name, Int(log.start), Int(log.end), felled.grades[log.grade].name)
    ) == logs.filter(log => log.0 == name)
  }
}
