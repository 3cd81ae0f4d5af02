// Which options are accepted.
import server/scenarios { CommandResult, read_file, run_command, write_file }
import ../main { inputs, only_birch, refused, with_tool, without_defects }

test "an option that's given twice is refused, so no named file is dropped" with scenarios {
  name = each("stems", "defects", "cuts", "prices")
  with_tool(() => {
    write_file("morning", "old")
    expect run_command("--{name} morning {inputs} -o morning")
      == refused(2, "--{name} was given twice (see --help)")
    expect read_file("morning") == "old"
  })
}

test "the defects may be left out, and the other inputs are still safe" with scenarios {
  file = each("stems", "cuts", "prices")
  with_tool(() => {
    expect run_command("{without_defects} -o {file}") == refused(2, "--out would overwrite {file}")
    expect run_command("{without_defects} -o day.svg") == CommandResult { stderr: only_birch }
    write_file("defects", "stem,defect,from_cm,to_cm\n")
    expect read_file("day.svg") == run_command(inputs).stdout
  })
}

test "the width of the saw can be set" with scenarios {
  with_tool(() => {
    expect run_command("{inputs} --kerf 30").exit_code == 0
    expect run_command("{inputs} --kerf 31") == refused(
      1,
      "cuts: line 3: with saw cuts of 31 cm, this piece ends at 351 cm, but stem 1 is 350 cm long",
    )
  })
}

test "--worst takes a count of at least 1" with scenarios {
  with_tool(() => {
    expect run_command("{inputs} --worst 5") == run_command(inputs)
    expect run_command("{inputs} --worst 0").exit_code == 2
  })
}

test "any other table is a wrong option" with scenarios {
  value = each("", "chart", "stem", "Stems", "stems,logs", "stems --table stems")
  with_tool(() => {
    run = run_command("{inputs} --table {value}".trim())
    expect run.exit_code == 2 and run.stdout == "" and run.stderr.contains("--table")
  })
}

test "--margin takes a whole number from 0 to 15000, once" with scenarios {
  value = each("", "1.5", "-1", "15001", "2cm", "2 --margin 2")
  with_tool(() => {
    expect run_command("{inputs} --margin 15000").exit_code == 0
    run = run_command("{inputs} --margin {value}".trim())
    expect run.exit_code == 2 and run.stdout == "" and run.stderr.contains("--margin")
  })
}
