// What her logs are paid where the readings, the zones or the cuts are odd.
import server/scenarios { run_command }
import ../main { inputs, stems_table, with_tool, write_day, write_prices }
import ./listings { Listing, pulpwood, sawlog }

test "zones that overlap count once, and a log may end where one begins" with scenarios {
  with_tool(() => {
    write_day(
      ["1,pine,0,250\n1,pine,800,170", "2,pine,0,250\n2,pine,800,170"],
      ["1,490,sawlog\n1,310,pulpwood", "2,490,sawlog\n2,310,pulpwood"],
      [
        "1,crook,100,115\n1,crook,105,120\n1,rot,490,600",
        "2,crook,100,115\n2,crook,105,121\n2,rot,490,600",
      ],
    )
    write_prices([
      sawlog.allowing([("crook", 20)]),
      pulpwood.allowing([("crook", 560), ("rot", 560)]),
    ])
    expect run_command("{inputs} --kerf 0 --table stems") == stems_table([
      "1,pine,18.15,18.15,0.00,0.00,0.00,0.00,0.00", "2,pine,8.37,8.37,0.00,0.00,0.00,0.00,0.00",
    ])
  })
}

test "a bump of 1 mm is dropped, a repeated cut counts twice, and an uncut stem is all waste"
    with scenarios {
  with_tool(() => {
    write_day(
      [
        "1,pine,0,190\n1,pine,500,190\n1,pine,1000,100",
        "2,pine,0,190\n2,pine,500,191\n2,pine,1000,100", "3,pine,0,300\n3,pine,1000,200",
        "4,pine,0,300\n4,pine,1000,200",
      ],
      [
        "1,492,sawlog\n1,500,pulpwood", "2,492,sawlog\n2,500,pulpwood",
        "3,492,sawlog\n3,492,sawlog",
      ],
    )
    write_prices([sawlog, pulpwood])
    expect run_command("{inputs} --table stems") == stems_table([
      "4,pine,0.00,39.33,39.33,0.00,39.33,0.00,0.00", "3,pine,39.23,39.33,0.10,0.00,0.00,0.00,0.10",
      "1,pine,13.73,13.78,0.05,0.00,0.00,0.00,0.05", "2,pine,5.05,5.07,0.02,0.00,0.00,0.00,0.02",
    ])
  })
}

test "a bump doesn't count against a grade's maximum" with scenarios {
  with_tool(() => {
    write_prices([Listing { ..sawlog, max_diameter_mm: 200 }])
    write_day(["1,pine,0,200\n1,pine,200,230\n1,pine,490,200"], ["1,490,sawlog"])
    expect run_command("{inputs} --table stems")
      == stems_table(["1,pine,12.31,12.31,0.00,0.00,0.00,0.00,0.00"])
  })
}
