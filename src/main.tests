// These tests, and those in runs/, run the real main on a simulated machine.
import server/scenarios { CommandResult, check_all_or_nothing, read_file, run_command, write_file }
import ./runs/listings { Listing, as_json }

const example_prices: [u8] = embed "../example/prices.json"

pub const stems =
  "stem,species,position_cm,diameter_mm\n1,birch,0,200\n1,birch,150,215\n1,birch,350,185\n"

pub const defects = "stem,defect,from_cm,to_cm\n1,crook,100,130\n"
const cuts = "stem,length_cm,grade\n1,20,waste\n1,300,pulpwood\n"
pub const inputs = "--stems stems --defects defects --cuts cuts --prices prices"
pub const without_defects = "--stems stems --cuts cuts --prices prices"

pub fn with_tool(scene: fn()) {
  scenarios.run(main, autostart: false, () => {
    for (name, text) in [("stems", stems), ("defects", defects), ("cuts", cuts)] {
      write_file(name, text)
    }

    write_file("prices", example_prices)
    scene()
  })
}

// Replaces the day with these rows, and leaves its prices alone.
pub fn write_day(readings: [Text], pieces: [Text], zones: [Text] = []) {
  write_file("stems", "stem,species,position_cm,diameter_mm\n{readings.join("\n")}\n")
  write_file("cuts", "stem,length_cm,grade\n{pieces.join("\n")}\n")
  write_file("defects", "stem,defect,from_cm,to_cm\n{zones.join("\n")}\n")
}

pub fn write_prices(grades: [Listing]) { write_file("prices", as_json(grades)) }

pub const pine: List<(Int, Int)> = [(0, 300), (1500, 150)]

// Saves the chart of one pine with these readings, which was cut into three sawlogs.
pub fn run_on_pine(readings: [(Int, Int)], grades: [Listing]) -> CommandResult {
  write_day(readings.map(((at, mm)) => "1,pine,{at},{mm}"), List<Text>.filled(3, "1,490,sawlog"))
  write_prices(grades)
  run_command("{without_defects} -o day.svg")
}

pub fn saved_chart() -> Text { read_file("day.svg") else panic("the chart was saved") }

pub fn refused(exit_code: u8, message: Str) -> CommandResult {
  CommandResult { exit_code, stderr: "stemcuts: {message}\n" }
}

pub fn stems_table(rows: [Text]) -> CommandResult {
  headings = "stem,species,cut_eur,best_eur,loss_eur,grade_eur,waste_eur,rejects_eur,lengths_eur"
  CommandResult { stdout: "{headings}\n{rows.join("\n")}\n" }
}

pub fn logs_table(rows: [Text]) -> CommandResult {
  headings = "species,grade,length_cm,cut_logs,cut_m3,cut_eur,best_logs,best_m3,best_eur"
  CommandResult { stdout: "{headings}\n{rows.join("\n")}\n" }
}

pub fn no_stems(species: Str) -> Text {
  "stemcuts: warning: These species in the price list have no stems: {species}.\n"
}

pub fn no_zones(kinds: Str) -> Text {
  "stemcuts: warning: These defects in the price list have no zones: {kinds}.\n"
}

// The example's price list has three species and three defects, and the one stem here is a birch
// with a crook.
pub const only_birch = no_stems("pine, spruce")
pub const only_crook = no_zones("dry branches, rot")
pub const usual_warnings = only_birch + only_crook

test "the chart is printed, or saved" with scenarios {
  with_tool(() => {
    printed = run_command(inputs)
    expect printed.exit_code == 0 and printed.stderr == usual_warnings
    expect printed.stdout.starts_with("<svg ") and printed.stdout.contains("1. Stem 1, birch")
    expect run_command("{inputs} -o day.svg") == CommandResult { stderr: usual_warnings }
    expect read_file("day.svg") == printed.stdout
  })
}

test "no input is overwritten" with scenarios {
  file = each("stems", "defects", "cuts", "prices")
  with_tool(() => {
    before = read_file(file)
    expect run_command("{inputs} -o ./{file}") == refused(2, "--out would overwrite {file}")
    expect read_file(file) == before
  })
}

test "a missing file or folder is reported" with scenarios {
  with_tool(() => {
    expect run_command("--stems x --cuts cuts --prices prices")
      == refused(2, `"x": no such file or folder`)
    lost = refused(3, `couldn't write the chart: "x/day.svg": no such file or folder`)
    expect run_command("{inputs} -o x/day.svg")
      == CommandResult { ..lost, stderr: usual_warnings + lost.stderr }
  })
}

test "whatever fails, the saved chart is the old one or the new one" with scenarios {
  with_tool(() => {
    write_file("day.svg", "old")
    check_all_or_nothing("{inputs} -o day.svg")
  })
}
