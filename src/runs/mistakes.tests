// Mistakes in her files.
import server/scenarios { CommandResult, read_file, run_command, write_file }
import ../main {
  inputs, pine, refused, run_on_pine, saved_chart, stems_table, with_tool, write_day, write_prices,
}
import ./listings { Listing, butt_log, exact_sawlog, from_top, listing, pulpwood, sawlog }

test "a mistake names its file, and leaves the old chart alone" with scenarios {
  (file, text, message) = each(
    ("stems", "", "the file is empty, and needs at least its headings"),
    ("defects", "stem,defect\n", "there's no column from_cm"),
    ("cuts", "stem,length_cm,grade\n2,300,waste\n", "line 2: there are no readings for stem 2"),
    ("prices", "[]", "there are no grades"),
  )
  with_tool(() => {
    write_file("day.svg", "old")
    write_file(file, text)
    expect run_command("{inputs} -o day.svg") == refused(1, "{file}: {message}")
    expect read_file("day.svg") == "old"
  })
}

// Runs one pine of 10 m with these cuts, which have a last column of notes.
fn run_with_noted_cuts(rows: [Text]) -> CommandResult {
  write_day(["1,pine,0,300\n1,pine,1000,200"], [])
  write_file("cuts", "stem,length_cm,grade,note\n{rows.join("\n")}\n")
  write_prices([sawlog, pulpwood])
  run_command("{inputs} --table stems")
}

test "ditto marks are a mistake, but other quoted notes aren't" with scenarios {
  with_tool(() => {
    expect run_with_noted_cuts([`1,492,sawlog,"wet, icy"`, `1,492,sawlog,""""`])
      == stems_table(["1,pine,39.23,39.33,0.10,0.00,0.00,0.00,0.10"])
    expect run_with_noted_cuts([`1,492,sawlog,"`, `1,492,sawlog,"`])
      == refused(1, "cuts: a cell runs over several lines, on line 2")
  })
}

test "a mistake above ditto marks is reported first" with scenarios {
  with_tool(() => {
    expect run_with_noted_cuts(["2,492,sawlog,", `1,492,sawlog,"`, `1,492,sawlog,"`])
      == refused(1, "cuts: line 2: there are no readings for stem 2")
  })
}

test "a piece can't go past the top, or be an offcut of 0 cm" with scenarios {
  with_tool(() => {
    expect run_with_noted_cuts(["1,494,sawlog,", "1,506,pulpwood,"]) == refused(
      1,
      "cuts: line 3: with saw cuts of 1 cm, this piece ends at 1001 cm, but stem 1 is 1000 cm long",
    )
    expect run_with_noted_cuts(["1,494,sawlog,", "1,0,waste,", "1,494,sawlog,"])
      == refused(1, "cuts: length_cm: must be at least 1, on line 3")
  })
}

test "a grade that no log can meet is a mistake, whatever its species" with scenarios {
  (grades, message) = each(
    (
      [Listing { ..butt_log, max_diameter_mm: 60 }, exact_sawlog],
      "pine butt log has a max_diameter_mm of 60, which is under its first top_mm of 240",
    ),
    (
      [exact_sawlog, Listing { ..listing("birch", "veneer log", 180, 67), max_diameter_mm: 179 }],
      "birch veneer log has a max_diameter_mm of 179, which is under its first top_mm of 180",
    ),
  )
  with_tool(() => {
    expect run_on_pine(pine, grades) == refused(1, "prices: {message}")
    expect read_file("day.svg") is none
  })
}

test "a grade may have just one diameter, or be turned off" with scenarios {
  (price, max_diameter_mm) = each((104, 240), (0, 600), (0, 60))
  narrow = Listing { ..butt_log, max_diameter_mm, prices: [from_top(240, [price])] }
  with_tool(() => {
    expect run_on_pine(pine, [narrow, exact_sawlog]) == CommandResult {}
    expect saved_chart().contains(">Nothing lost<")
  })
}

test "a grade's maximum has to reach its first top that has a price" with scenarios {
  thick = Listing { ..sawlog, prices: [from_top(150, [0]), from_top(180, [80])] }
  turned_off = Listing { ..butt_log, max_diameter_mm: 100, prices: [from_top(240, [0])] }
  with_tool(() => {
    write_day(["1,pine,0,180\n1,pine,500,180"], [])
    write_prices([Listing { ..thick, max_diameter_mm: 180 }, turned_off])
    expect run_command("{inputs} --table stems")
      == stems_table(["1,pine,0.00,10.05,10.05,0.00,10.05,0.00,0.00"])

    write_day(["1,pine,0,300\n1,pine,1000,200"], [])
    write_prices([Listing { ..thick, max_diameter_mm: 160 }])
    expect run_command("{inputs} --table stems") == refused(
      1,
      "prices: pine sawlog has a max_diameter_mm of 160, which is under its first priced top_mm of 180",
    )
  })
}
