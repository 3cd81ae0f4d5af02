// What `--table` writes.
import server/scenarios { CommandResult, read_file, run_command, write_file }
import ../main {
  inputs, logs_table, refused, stems_table, usual_warnings, with_tool, without_defects, write_day,
  write_prices,
}
import ./listings { Listing, listing, pulpwood, sawlog, three_grades }

// The first four stems each lose by one cause, and the fifth loses nothing.
fn write_five_pines() {
  write_day(
    [
      "1,pine,0,300\n1,pine,490,260", "2,pine,0,200\n2,pine,490,150\n2,pine,791,110",
      "3,pine,0,210\n3,pine,434,160\n3,pine,490,149", "4,pine,0,230\n4,pine,490,190",
      "5,pine,0,230\n5,pine,493,190",
    ],
    ["1,490,sawlog", "2,490,sawlog", "3,490,sawlog", "4,432,sawlog", "5,493,sawlog"],
  )
  write_prices(three_grades)
}

test "the stems table gives each loss by its cause" with scenarios {
  with_tool(() => {
    write_five_pines()
    expect run_command("{inputs} --table stems") == stems_table([
      "1,pine,24.09,31.32,7.23,7.23,0.00,0.00,0.00", "3,pine,3.81,8.87,5.06,0.00,0.00,5.06,0.00",
      "4,pine,11.60,13.55,1.95,0.00,0.00,0.00,1.95", "2,pine,9.44,10.63,1.19,0.00,1.19,0.00,0.00",
      "5,pine,13.63,13.63,0.00,0.00,0.00,0.00,0.00",
    ])
  })
}

test "a stem may lose by every cause, and --worst shortens the stems table" with scenarios {
  with_tool(() => {
    write_day(
      [
        "7,pine,0,340\n7,pine,490,280\n7,pine,1000,225\n7,pine,1500,160\n7,pine,2200,80",
        "8,pine,0,280\n8,pine,490,239", "5,pine,0,230\n5,pine,493,190",
      ],
      [
        "7,490,sawlog", "7,490,butt log", "7,431,sawlog", "7,300,pulpwood", "8,490,butt log",
        "5,493,sawlog",
      ],
    )
    write_prices(three_grades)
    expect run_command("{inputs} --worst 2 --table stems") == stems_table([
      "7,pine,48.86,72.72,23.86,8.88,1.34,12.36,1.28",
      "8,pine,7.76,20.69,12.93,0.00,0.00,12.93,0.00",
    ])
  })
}

test "wood is waste only if it's a whole saw cut clear of the logs" with scenarios {
  with_tool(() => {
    write_day(
      [
        "a,pine,0,260\na,pine,792,180", "b,pine,0,260\nb,pine,791,180",
        "d,pine,0,200\nd,pine,430,160", "c,pine,0,200\nc,pine,430,160",
      ],
      ["a,300,waste", "a,490,sawlog", "b,299,waste", "b,490,sawlog"],
      ["a,rot,0,300", "b,rot,0,299"],
    )
    write_prices(three_grades)
    expect run_command("{inputs} --kerf 2 --table stems") == stems_table([
      "d,pine,0.00,8.30,8.30,0.00,8.30,0.00,0.00", "c,pine,0.00,8.30,8.30,0.00,8.30,0.00,0.00",
      "a,pine,12.90,17.12,4.22,0.00,4.22,0.00,0.00", "b,pine,12.91,15.43,2.52,0.00,0.00,0.00,2.52",
    ])
  })
}

test "the logs table counts each log under the grade and length that it's paid as" with scenarios {
  with_tool(() => {
    write_five_pines()
    expect run_command("{inputs} --table logs") == logs_table([
      "pine,butt log,490,0,0.000,0.00,1,0.301,31.32",
      "pine,sawlog,430,1,0.152,11.60,1,0.116,8.87",
      "pine,sawlog,490,3,0.589,47.16,3,0.457,36.62",
      "pine,pulpwood,300,1,0.127,3.81,1,0.039,1.19",
      "pine,waste,,0,0.056,0.00,0,0.010,0.00",
    ])
  })
}

test "the logs table covers the whole day, with the species in the stems' order" with scenarios {
  with_tool(() => {
    write_day(
      [
        "9,Aspen,0,200\n9,Aspen,500,150", "10,pine,0,230\n10,pine,434,190",
        "1,pine,0,300\n1,pine,490,260",
      ],
      ["10,280,pulpwood", "1,490,sawlog"],
    )
    write_prices(three_grades)
    expected = logs_table([
      "aspen,waste,,0,0.120,0.00,0,0.120,0.00",
      "pine,butt log,490,0,0.000,0.00,1,0.301,31.32",
      "pine,sawlog,430,0,0.000,0.00,1,0.150,11.40",
      "pine,sawlog,490,1,0.301,24.09,0,0.000,0.00",
      "pine,waste,,0,0.150,0.00,0,0.000,0.00",
    ])
    expect run_command("{inputs} --worst 1 --table logs") == CommandResult {
      ..expected,
      stderr: "stemcuts: warning: stem 9: The price list has no grades for aspen, so this stem is worth nothing.\n",
    }
  })
}

test "only semicolons in the stems file make a table Finnish" with scenarios {
  separator = each(",", ";", "\t", "|")
  cuts_separator = each(",", ";")

  // A blank row and an unused column are full of other separators.
  noted = "\u{feff};,;,\n"
    + "stem/species/position_cm/diameter_mm/NOTE\nÄ.1/pine/0/300/\nä.1/pine/490/260/\n"
      .replace("/", separator)
      .replace("NOTE", (if separator == ";" { "x," } else { "x;" }).repeat(9))
  with_tool(() => {
    write_day([], [])
    write_prices(three_grades)
    write_file("stems", noted)
    write_file("cuts", "stem,length_cm,grade\nä.1,490,sawlog\n".replace(",", cuts_separator))
    expect run_command("{inputs} --table stems")
      == if separator == ";" {
        CommandResult {
          stdout: "\u{feff}stem;species;cut_eur;best_eur;loss_eur;grade_eur;waste_eur;rejects_eur;lengths_eur\n"
            + "Ä.1;pine;24,09;31,32;7,23;7,23;0,00;0,00;0,00\n",
        }
      } else {
        stems_table(["Ä.1,pine,24.09,31.32,7.23,7.23,0.00,0.00,0.00"])
      }
  })
}

test "an untidy stems file with tabs gets a table with commas" with scenarios {
  with_tool(() => {
    write_file(
      "stems",
      "\t\t\r\nDiameter_mm\tnote\tSTEM\tposition_cm\tSpecies\r\n140\twet, icy\tA1\t1000\tPINE\r\n"
        + " \t\r\n260\t\ta1\t0\tpine\r\n220\t\tA1\t400\tPine\r\n",
    )
    write_file("cuts", "stem;length_cm;grade\na1;492;Sawlog\n;;\nA1;400;PULPWOOD\n")
    write_prices([sawlog, pulpwood])
    expect run_command("{without_defects} --table stems")
      == stems_table(["A1,pine,20.17,20.75,0.58,0.00,0.00,0.00,0.58"])
  })
}

test "a Finnish logs table has a mark, semicolons and decimal commas" with scenarios {
  with_tool(() => {
    write_day([], ["1,490,tukki; a"])
    write_file(
      "stems",
      "stem;species;position_cm;diameter_mm\n1;Mänty;0;200\n1;Mänty;490;150\n1;Mänty;791;110\n",
    )
    write_prices([
      listing("mänty", "tukki; a", 150, 80),
      Listing { ..listing("mänty", "kuitu, tuore", 60, 30), lengths_cm: [300] },
    ])
    expect run_command("{inputs} --table logs") == CommandResult {
      stdout: "\u{feff}species;grade;length_cm;cut_logs;cut_m3;cut_eur;best_logs;best_m3;best_eur\n"
        + "mänty;\"tukki; a\";490;1;0,118;9,44;1;0,118;9,44\n"
        + "mänty;kuitu, tuore;300;0;0,000;0,00;1;0,039;1,19\n"
        + "mänty;waste;;0;0,039;0,00;0;0,000;0,00\n",
    }
  })
}

test "a species and a grade are written in lower case, with ss for ß" with scenarios {
  with_tool(() => {
    write_day(["1,Weißtanne,0,200\n1,Weißtanne,490,200"], ["1,490,Großholz"])
    write_prices([listing("Weißtanne", "Großholz", 150, 80)])
    expect run_command("{inputs} --table logs") == logs_table([
      "weisstanne,grossholz,490,1,0.153,12.31,1,0.153,12.31",
      "weisstanne,waste,,0,0.000,0.00,0,0.000,0.00",
    ])
  })
}

test "a table is saved as it's printed, and never over an input" with scenarios {
  with_tool(() => {
    write_day(["1,pine,0,300\n1,pine,490,260"], ["1,490,sawlog"])
    write_prices(three_grades)
    expect run_command("{inputs} --table stems -o day.csv") == CommandResult {}
    expect read_file("day.csv")
      == stems_table(["1,pine,24.09,31.32,7.23,7.23,0.00,0.00,0.00"]).stdout
    expect run_command("{inputs} --table stems -o cuts") == refused(2, "--out would overwrite cuts")
    expect read_file("cuts") == "stem,length_cm,grade\n1,490,sawlog\n"
  })
}

test "a table has the chart's warnings and exit codes" with scenarios {
  command = "{inputs} --table {each("stems", "logs")}"
  with_tool(() => {
    printed = run_command(command)
    expect printed.exit_code == 0 and printed.stderr == usual_warnings

    lost = refused(3, `couldn't write the table: "x/day.csv": no such file or folder`)
    expect run_command("{command} -o x/day.csv")
      == CommandResult { ..lost, stderr: usual_warnings + lost.stderr }

    write_prices([])
    expect run_command(command) == refused(1, "prices: there are no grades")
  })
}
