// What `--margin` changes, and what it leaves alone.
import server/scenarios { run_command }
import ../main { inputs, logs_table, stems_table, with_tool, write_day, write_prices }
import ./listings { Listing, butt_log, from_top, pulpwood, sawlog, three_grades }

test "a margin of 0 allows the whole window, and is the default" with scenarios {
  with_tool(() => {
    write_day(
      ["1,pine,0,230\n1,pine,494,190", "2,pine,0,230\n2,pine,490,190"],
      ["1,492,sawlog", "2,432,sawlog"],
    )
    write_prices(three_grades)
    expect run_command("{inputs} --margin 0 --table stems") == stems_table([
      "2,pine,11.60,13.55,1.95,0.00,0.00,0.00,1.95", "1,pine,13.61,13.66,0.05,0.00,0.00,0.00,0.05",
    ])
    expect run_command("{inputs} --margin 0") == run_command(inputs)
  })
}

test "a margin of 2 leaves only the middle of a window of 4" with scenarios {
  with_tool(() => {
    write_day(
      [
        "1,pine,0,230\n1,pine,494,190", "2,pine,0,230\n2,pine,490,190",
        "3,pine,0,230\n3,pine,494,190",
      ],
      ["1,492,sawlog", "2,432,sawlog", "3,432,sawlog"],
    )
    write_prices(three_grades)
    expect run_command("{inputs} --margin 2 --table stems") == stems_table([
      "3,pine,11.61,13.61,2.00,0.00,0.00,0.00,2.00", "1,pine,13.61,13.61,0.00,0.00,0.00,0.00,0.00",
      "2,pine,11.60,11.60,0.00,0.00,0.00,0.00,0.00",
    ])
  })
}

test "a margin of 1 leaves out a window's ends, but a grade with no overlength is cut exactly"
    with scenarios {
  with_tool(() => {
    write_day(
      [
        "1,pine,0,230\n1,pine,494,190", "2,pine,0,230\n2,pine,490,190",
        "3,pine,0,300\n3,pine,494,260", "4,pine,0,140\n4,pine,520,100",
      ],
      [],
    )
    write_prices(three_grades)
    expect run_command("{inputs} --margin 1 --table logs") == logs_table([
      "pine,butt log,490,0,0.000,0.00,1,0.301,31.35",
      "pine,sawlog,430,0,0.000,0.00,1,0.152,11.62",
      "pine,sawlog,490,0,0.000,0.00,1,0.170,13.64",
      "pine,pulpwood,300,0,0.000,0.00,1,0.057,1.71",
      "pine,waste,,0,0.702,0.00,0,0.020,0.00",
    ])
  })
}

test "a grade's margin is at most half its overlength" with scenarios {
  with_tool(() => {
    write_day(
      [
        "1,pine,0,330\n1,pine,440,300", "2,pine,0,330\n2,pine,432,300",
        "3,pine,0,330\n3,pine,431,300",
      ],
      [],
    )
    write_prices([
      Listing { ..sawlog, lengths_cm: [430], overlength_cm: 5, prices: [from_top(150, [76])] },
    ])
    expect run_command("{inputs} --margin 10 --table stems") == stems_table([
      "1,pine,0.00,25.62,25.62,0.00,25.62,0.00,0.00",
      "2,pine,0.00,25.52,25.52,0.00,25.52,0.00,0.00", "3,pine,0.00,0.00,0.00,0.00,0.00,0.00,0.00",
    ])
  })
}

test "windows that overlap each count by themselves" with scenarios {
  with_tool(() => {
    write_day(["1,pine,0,330\n1,pine,434,300", "2,pine,0,330\n2,pine,440,300"], [])
    write_prices([Listing { ..sawlog, lengths_cm: [430, 433], prices: [from_top(150, [76, 80])] }])
    expect run_command("{inputs} --margin 2 --table logs") == logs_table([
      "pine,sawlog,430,0,0.000,0.00,1,0.335,25.53", "pine,sawlog,433,0,0.000,0.00,1,0.338,27.08",
      "pine,waste,,0,0.679,0.00,0,0.004,0.00",
    ])
  })
}

test "the causes are worked out with the margin" with scenarios {
  with_tool(() => {
    write_day(
      [
        "1,pine,0,200\n1,pine,492,152\n1,pine,793,110",
        "2,pine,0,200\n2,pine,492,152\n2,pine,795,110",
        "3,pine,0,210\n3,pine,434,160\n3,pine,490,149", "4,pine,0,230\n4,pine,494,190",
        "5,pine,0,300\n5,pine,494,260",
      ],
      ["1,492,sawlog", "2,492,sawlog", "3,490,sawlog", "4,434,sawlog", "5,490,sawlog"],
    )
    write_prices(three_grades)
    expect run_command("{inputs} --margin 2 --table stems") == stems_table([
      "5,pine,24.11,31.35,7.24,7.24,0.00,0.00,0.00", "3,pine,3.81,8.84,5.03,0.00,0.00,5.03,0.00",
      "4,pine,11.66,13.61,1.95,0.00,0.00,0.00,1.95", "2,pine,9.58,10.80,1.22,0.00,1.22,0.00,0.00",
      "1,pine,9.58,9.78,0.20,0.00,0.00,0.00,0.20",
    ])
  })
}

test "logs at the very end of their windows lose nothing by the margin" with scenarios {
  with_tool(() => {
    write_day(
      ["1,pine,0,230\n1,pine,494,190", "2,pine,0,230\n2,pine,490,190"],
      ["1,494,sawlog", "2,490,sawlog"],
    )
    write_prices(three_grades)
    expect run_command("{inputs} --margin 2 --table stems") == stems_table([
      "1,pine,13.66,13.66,0.00,0.00,0.00,0.00,0.00", "2,pine,13.55,13.55,0.00,0.00,0.00,0.00,0.00",
    ])
  })
}

test "a log of hers may stay while the rest is cut anew with the margin" with scenarios {
  with_tool(() => {
    write_day(
      [
        "1,pine,0,300\n1,pine,1100,300", "2,pine,0,230\n2,pine,500,190",
        "3,pine,0,300\n3,pine,1000,200",
      ],
      [
        "1,490,sawlog\n1,8,waste\n1,300,pulpwood\n1,290,pulpwood", "2,494,pulpwood",
        "3,494,sawlog\n3,300,pulpwood",
      ],
      ["1,rot,490,500"],
    )
    write_prices([sawlog, pulpwood])
    expect run_command("{inputs} --margin 2 --table stems") == stems_table([
      "1,pine,40.20,55.52,15.32,0.00,0.00,0.00,15.32",
      "3,pine,27.42,39.28,11.86,0.00,0.00,0.00,11.86", "2,pine,5.13,13.69,8.56,8.56,0.00,0.00,0.00",
    ])
  })
}

test "a reject may stay without the margin, as the dearest grade that it meets" with scenarios {
  with_tool(() => {
    write_day(
      ["1,pine,0,230\n1,pine,490,190", "2,pine,0,230\n2,pine,1100,170"],
      ["1,490,butt log", "2,490,butt log\n2,8,waste\n2,500,butt log"],
      ["2,rot,490,500"],
    )
    write_prices([butt_log, sawlog, pulpwood])
    expect run_command("{inputs} --margin 2 --table stems") == stems_table([
      "2,pine,9.59,25.44,15.85,0.00,0.00,15.85,0.00", "1,pine,5.08,13.55,8.47,0.00,0.00,8.47,0.00",
    ])
  })
}

test "a tie goes to a log that has the margin, unless her own plan is as good" with scenarios {
  pole = Listing { name: "pole", lengths_cm: [392], prices: [from_top(150, [100])] }
  with_tool(() => {
    write_day(
      ["1,pine,0,200\n1,pine,490,200", "2,pine,0,200\n2,pine,490,200"],
      ["1,490,pulpwood", "2,490,sawlog"],
    )
    write_prices([sawlog, pole, pulpwood])
    expect run_command("{inputs} --margin 2 --table logs") == logs_table([
      "pine,sawlog,490,1,0.153,12.31,1,0.153,12.31", "pine,pole,392,0,0.000,0.00,1,0.123,12.31",
      "pine,pulpwood,270,1,0.153,4.61,0,0.000,0.00", "pine,waste,,0,0.000,0.00,0,0.030,0.00",
    ])
  })
}
