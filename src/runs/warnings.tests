// The warnings about readings, species and defects.
import server/scenarios { CommandResult, run_command, write_file }
import ../main {
  defects, inputs, no_stems, no_zones, only_birch, only_crook, pine, run_on_pine, saved_chart,
  stems, stems_table, with_tool, without_defects, write_day, write_prices,
}
import ./listings { Listing, exact_sawlog, listing, pulpwood, sawlog }

test "a mistyped reading gets one warning, which is in the chart too" with scenarios {
  too_high = "too much for a branch. Is it mistyped, or a reading below it too thin?"
  cases: List<(List<(Int, Int)>, Text)> = [
    ([(0, 30), (1500, 150)], "The bump at 1500 cm is 120 mm high, {too_high}"),
    (
      [(0, 300), (300, 320), (600, 240), (900, 261), (1200, 180), (1350, 900), (1500, 150)],
      "The bump at 900 cm is 51 mm high, {too_high}",
    ),
    (
      [(0, 30), (700, 230), (1500, 150)],
      "The bump from 700 to 1500 cm is too long for a branch. Is a reading below it too thin?",
    ),
  ]
  (readings, doubt) = each(cases)
  with_tool(() => {
    expect run_on_pine(readings, [exact_sawlog])
      == CommandResult { stderr: "stemcuts: warning: stem 1: {doubt}\n" }
    expect saved_chart().contains(">{doubt}<") and saved_chart().count("The bump") == 1
  })
}

test "a misspelled species gets a warning, even if no log was cut from it" with scenarios {
  doubt = "The price list has no grades for brich, so this stem is worth nothing."
  pieces = each("", "1,300,waste\n")
  with_tool(() => {
    write_file("stems", stems.replace("birch", "brich"))
    write_file("cuts", "stem,length_cm,grade\n{pieces}")
    run = run_command(inputs)
    expect run.exit_code == 0
      and run.stderr
        == "stemcuts: warning: stem 1: {doubt}\n{no_stems("pine, spruce, birch")}{only_crook}"
    expect run.stdout.contains(">{doubt}<")
  })
}

test "the price list's species without stems are named once, and not in the chart" with scenarios {
  cases: List<(List<Listing>, Text)> = [
    ([listing("pien", "butt log", 240, 104), exact_sawlog], "pien"),
    (
      [
        listing("Spruce", "sawlog", 160, 77),
        exact_sawlog,
        listing("birch", "veneer log", 180, 67),
        listing("spruce", "pulpwood", 70, 32),
      ],
      "spruce, birch",
    ),
  ]
  (grades, named) = each(cases)
  with_tool(() => {
    expect run_on_pine(pine, grades) == CommandResult { stderr: no_stems(named) }
    expect not saved_chart().contains("no stems")
  })
}

table Spelling | typed: Str | species: Str {
  pine         | "pine"     | "pine"
  shouted      | " PINE"    | "pine"
  slip         | "pien"     | "pien"
  birch        | "Birch"    | "birch"
  finnish      | "MÄNTY"    | "mänty"
}

type Spellings = List<Spelling> where 1 <= it.size <= 4

test "a species that's in only one of the files is named, whether or not it's drawn" (
  felled: Spellings,
  listed: Spellings,
) with scenarios {
  var readings = List<Text>(), warnings = ""
  for n, each in felled {
    readings.push("{n},{each.typed},0,200\n{n},{each.typed},500,180")
    if not listed.any(other => other.species == each.species) {
      warnings.add(
        "stemcuts: warning: stem {n}: The price list has no grades for {each.species}, so this stem is worth nothing.\n"
      )
    }
  }

  var grades = List<Listing>(), unused = List<Text>()
  for n, each in listed {
    grades.push(listing(each.typed, "grade {n}", 150, 80))
    if not felled.any(other => other.species == each.species) { unused.push_unique(each.species) }
  }

  if not unused.is_empty() { warnings.add(no_stems(unused.join(", "))) }
  with_tool(() => {
    write_day(readings, [])
    write_prices(grades)
    expect run_command("{without_defects} --worst 1 -o day.svg")
      == CommandResult { stderr: warnings }
  })
}

test "a doubt is printed as a warning, and written in the chart" with scenarios {
  doubt = "The price list never mentions crok, so no log may have any."
  with_tool(() => {
    write_file("defects", defects.replace("crook", "crok"))
    run = run_command(inputs)
    expect run.exit_code == 0
      and run.stderr
        == "stemcuts: warning: stem 1: {doubt}\n{only_birch}" + no_zones("crook, dry branches, rot")
    expect run.stdout.contains(">{doubt}<")
  })
}

test "a defect that no grade lists is kept out of every log, with a warning" with scenarios {
  with_tool(() => {
    write_day(
      ["1,pine,0,240\n1,pine,1000,160"],
      ["1,492,sawlog", "1,492,sawlog"],
      ["1,metal,495,497", "1,rot,999,1000"],
    )
    write_prices([sawlog, pulpwood])
    expect run_command("{inputs} --table stems") == CommandResult {
      ..stems_table(["1,pine,14.97,25.12,10.15,0.00,0.00,10.09,0.06"]),
      stderr: "stemcuts: warning: stem 1: The price list never mentions metal, so no log may have any.\n",
    }
  })
}

test "a defect that's misspelled in one grade is named" with scenarios {
  with_tool(() => {
    write_day(["1,pine,0,230\n1,pine,500,190"], ["1,500,pulpwood"], ["1,crook,200,210"])
    write_prices([sawlog.allowing([("crok", 20)]), pulpwood.allowing([("crook", 560)])])
    expect run_command("{inputs} --table stems") == CommandResult {
      ..stems_table(["1,pine,5.18,5.18,0.00,0.00,0.00,0.00,0.00"]),
      stderr: no_zones("crok"),
    }
  })
}

test "defects without zones are named once each, and a stem that isn't shown counts"
    with scenarios {
  with_tool(() => {
    write_day(
      ["1,pine,0,230\n1,pine,500,190", "2,pine,0,140\n2,pine,500,100"],
      ["1,500,pulpwood", "2,500,pulpwood"],
      ["1,crook,200,210", "2,rot,0,50"],
    )
    write_prices([
      sawlog.allowing([("Sweep", 20), ("crook", 20)]),
      pulpwood.allowing([("rot", 150), ("Blue stain", 560), ("sweep", 560), ("crook", 560)]),
    ])
    expect run_command("{inputs} --table stems --worst 1") == CommandResult {
      ..stems_table(["1,pine,5.18,13.69,8.51,0.00,0.00,0.00,8.51"]),
      stderr: no_zones("sweep, blue stain"),
    }
  })
}

table Flaw | typed: Str   | kind: Str {
  crook    | "crook"      | "crook"
  shouted  | " CROOK"     | "crook"
  slip     | "crok"       | "crok"
  stain    | "Blue stain" | "blue stain"
  finnish  | "MÄTÄ"       | "mätä"
}

type Flaws = List<Flaw> where it.size <= 3

test "on a day with zones, a defect that's in only one of the files is named" (
  zones: [Flaws; 2],
  limits: [Flaws; 3],
) with scenarios {
  // No stem can be cut for the first two grades, but they count too.
  var grades = List<Listing>(), listed = List<Text>()
  for n, (species, price) in [("birch", 80), ("pine", 0), ("pine", 80)] {
    var entries = Map<Text, (Text, Int)>()
    for flaw in limits[n] {
      entries[flaw.kind] = (flaw.typed, 10 * n)
      listed.push_unique(flaw.kind)
    }

    grades.push(listing(species, "grade {n}", 150, price).allowing(entries.values()))
  }

  var rows = List<Text>(), found = List<Text>(), warnings = ""
  for n, flaws in zones {
    var unknown = List<Text>()
    for flaw in flaws {
      rows.push("{n},{flaw.typed},0,10")
      found.push(flaw.kind)
      if not listed.has(flaw.kind) { unknown.push_unique(flaw.kind) }
    }

    for kind in unknown {
      warnings.add(
        "stemcuts: warning: stem {n}: The price list never mentions {kind}, so no log may have any.\n"
      )
    }
  }

  warnings.add(no_stems("birch"))
  unused = listed.filter(kind => not found.has(kind))
  if not found.is_empty() and not unused.is_empty() { warnings.add(no_zones(unused.join(", "))) }
  with_tool(() => {
    write_day(["0,pine,0,200\n0,pine,500,180", "1,pine,0,200\n1,pine,500,180"], [], rows)
    write_prices(grades)
    expect run_command("{inputs} --worst 1 -o day.svg") == CommandResult { stderr: warnings }
    expect not saved_chart().contains("no zones")
  })
}

// The lines of a chart that give its stems' order, its logs and its sums.
fn findings(image: Str) -> List<Str> {
  image.lines().filter(line => line.contains("€") or line.contains("class='heading"))
}

test "warnings change no plan, value, order or exit code" with scenarios {
  three = "stem,species,position_cm,diameter_mm\n"
    + "a,pine,0,200\na,pine,500,200\nb,pine,0,200\nb,pine,990,200\nc,pine,0,200\nc,pine,500,200\n"
  name = each("a", "b", "c")
  bump = each("{name},pine,100,900\n", "{name},pine,100,220\n{name},pine,300,220\n")
  with_tool(() => {
    write_file("stems", three)
    write_file("cuts", "stem,length_cm,grade\nb,490,sawlog\n")
    write_prices([exact_sawlog])
    quiet = run_command(without_defects)
    expect quiet.exit_code == 0 and quiet.stderr == ""

    write_file("stems", three + bump)
    write_prices([listing("pien", "butt log", 0, 104), exact_sawlog])
    warned = run_command(without_defects)
    expect warned.exit_code == 0 and warned.stderr.lines().size == 2
    expect findings(warned.stdout) == findings(quiet.stdout)
  })
}
