// The sheets here are the day's three tables.
import ./day { Few, InputTable, cuts, defects, parse_day, refusal, stems }

test "a spreadsheet's habits make no difference" {
  untidy = "\u{feff}Diameter_mm;note;Stem ;species;position_cm\r\n180;x;A1;PINE;1000\r\n;;;;\r\n 200;;a1;Pine;0\r\n"
  felled = parse_day(
    untidy,
    defects.replace("rot", "Rot"),
    cuts.replace("A1", "a1").replace("waste", "WASTE"),
  )[0]
  tidy = parse_day(stems, defects, cuts)[0]
  expect felled.stem.readings == tidy.stem.readings and felled.stem.zones == tidy.stem.zones
  expect felled.logs == tidy.logs
}

test "a heading may have commas, in a table that's separated by semicolons" {
  noted = "stem;length_cm;grade;note (rot, crook, sweep, fork, other)\n"
    + "A1;30;waste;rot, soft\nA1;500;sawlog;sound, straight\n"
  expect parse_day(stems, defects, noted) == parse_day(stems, defects, cuts)
}

// A heading or a cell that's full of other tables' separators.
table Mark  | text: Str {
  comma     | ", "
  semicolon | "; "
  tab       | "\t"
  bar       | "|"
  quote     | "\""
}

type Note = List<(Mark, Few)> where it.size <= 3

fn note_text(note: Note) -> Text {
  note.map(((mark, n)) => "x{mark.text}".repeat(3 * n)).join("")
}

test "an unused column makes no difference, whatever it holds" (
  heading: Note,
  cell: Note,
  place: Few,
) {
  separator: csv.Separator = each(',', ';', '\t', '|')
  no_defects = "stem,defect,from_cm,to_cm\n"
  noted = [stems, no_defects, cuts].map(text => {
    var out = csv.Writer.for_programs(separator)
    for number, line in text.lines() {
      var cells = line.split(',').map(part => "{part}")
      cells.insert(place, note_text(if number == 0 { heading } else { cell }))
      out.write_row(cells)
    }

    out.take_text()
  })

  expect parse_day(noted[0], noted[1], noted[2]) == parse_day(stems, no_defects, cuts)
}

// What she may type as a note, with no CSV writer to look after its quotes.
table Typed | text: Str {
  nothing   | ""
  word      | "wet"
  ditto     | `"`
  opening   | `"wet`
  closing   | `icy"`
  quoted    | `"wet, icy"`
  doubled   | `""""`
}

test "no row is swallowed, whatever is typed in an unused column" (notes: [Typed; 3]) {
  table = each(InputTable.all)
  place = each(0, 1, 3)
  ending = each("\n", "\r\n", "\r")
  two_zones = "{defects}A1,crook,600,610\n"
  var texts: List<Text> = [stems, two_zones, cuts], rows = List<Text>()
  for number, line in texts[Int(table)].lines() {
    var cells = line.split(',').map(part => "{part}")
    cells.insert(place, notes[number].text)
    rows.push(cells.join(","))
  }

  texts[Int(table)] = rows.join(ending)
  trees = parse_day(texts[0], texts[1], texts[2]) catch mistake {
    expect mistake.table == table
    expect ending == "\r" or notes.any(note => note is :ditto | :opening | :closing)
    return
  }

  expect trees == parse_day(stems, two_zones, cuts)
}

test "a line break in any cell is a mistake, on the line where its row begins" {
  table = each(InputTable.all)
  (row, column) = (each(0, 1), each(0, 2, 3))
  line_break = each("\n", "\r\n", "\r", "\n;\n")
  (separator, blank_lines) = each((",", 0), (";", 2))
  var texts: List<Text> = [stems, defects, cuts], rows = List<Text>()
  for number, line in texts[Int(table)].lines() {
    var cells = "{line},".split(',').map(part => "{part}")
    if number == row { cells[column] = "\"{cells[column]}{line_break}\"" }
    rows.push("\n".repeat(blank_lines) + cells.join(separator))
  }

  texts[Int(table)] = rows.join("\n")
  expect parse_day(texts[0], texts[1], texts[2]) fails day.Mistake {
    table,
    message: "a cell runs over several lines, on line {(row + 1) * (blank_lines + 1)}",
  }
}

test "a blank row is ignored, however many cells it has and wherever it is" {
  blank = each("", "  ", ",", " ,\t, , ", ",,,,,,", "\r")
  mark = each("", "\u{feff}")
  separator = each(",", ";")
  spaced = [stems, defects, cuts].map(
    text => "{mark}{blank}\n{text.replace("\n", "\n{blank}\n")}".replace(",", separator)
  )
  expect parse_day(spaced[0], spaced[1], spaced[2]) == parse_day(stems, defects, cuts)
}

// The message for the cuts, if these rows follow headings that end with a note.
fn refusal_of_notes(rows: Str) -> Text {
  refusal(:cuts, cuts, "stem,length_cm,grade,note\n{rows.replace("'", `"`)}\n")
}

test refusal_of_notes {
  "A1,30,waste,'\nA1,30,waste,'wet, icy'"      => "a cell runs over several lines, on line 2"
  "A1,30,waste,'\nA1,30,',"                    => "a cell runs over several lines, on line 2"
  "A1,30,waste,'a'\n\n'\n',,,"                 => "a cell runs over several lines, on line 4"
  "A1,30,waste,'\nA1,30,waste,'\nA2,30,waste," => "a cell runs over several lines, on line 2"
  "A2,30,waste,\nA1,30,waste,'\nA1,30,waste,'" => "line 2: there are no readings for stem A2"
  "A1,30\nA1,30,waste,'\nA1,30,waste,'"        => "a row has a different number of cells than the header, on line 2"
  "A1,30,waste,'\nA1,30,waste,"                => "a quote isn't closed, on line 2"
}
