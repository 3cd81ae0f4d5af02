// stemcuts reads a day's files, and writes its chart or a table.
import cli
import io
import system
import ./chart
import ./day { Day }
import ./doubts
import ./grade { Grade }
import ./price_list
import ./profile { Cm }
import ./review { Count }
import ./tables
import ./tally

type OutputTable = stems | logs

// Draws an SVG chart of each felled tree, with the logs that were cut and the most valuable ones.
data Options {
  stems: cli.File,      // CSV: stem, species, position_cm, diameter_mm
  defects: cli.File?,   // CSV: stem, defect, from_cm, to_cm
  cuts: cli.File,       // CSV: stem, length_cm, grade, in order from the butt
  prices: cli.File,     // JSON: the grades, with their limits and prices
  kerf: Cm = 1,         // the width of a saw cut
  margin: Cm = 0,       // how far inside both ends of its window a suggested length has to be
  worst: Count?,        // draw only the N stems with the largest losses
  table: OutputTable?,  // write this table as CSV, in place of the chart
  out: cli.File?,       // save the chart or the table here, and don't print it
}

Options is cli.Cli {
  kerf as "--kerf CM", margin as "--margin CM", table as "--table", out as "-o --out"
}

type FailureCode = u8 where it > 0
data Failure { exit_code: FailureCode, message: Text }

const mistake_in_file: FailureCode = 1
const cannot_start: FailureCode = 2
const output_lost: FailureCode = 3

// A mistake in a file never turns into a chart or a table, and that's the only file that's ever
// written.
claim before io.save_or_print(_, _) {
  read_prices returned _
    and read_day returned _
    and (chart.draw returned _ or tables.stems returned _ or tables.logs returned _)
    and price_list.parse never failed
    and day.parse never failed
    and io.read never failed
}

spec fn has_utf16_mark(bytes: [u8]) -> Bool {
  bytes.size >= 2 and (bytes[0], bytes[1]) is (0xff, 0xfe) | (0xfe, 0xff)
}

spec fn has_utf8_mark(bytes: [u8]) -> Bool {
  bytes.size >= 3 and (bytes[0], bytes[1], bytes[2]) == (0xef, 0xbb, 0xbf)
}

// A file's mark names an encoding in which it can't be read.
spec fn was_undecodable_read() -> Bool {
  any io.read(_, _) returned bytes {
    has_utf16_mark(bytes) or (has_utf8_mark(bytes) and bytes.utf8() is none)
  }
}

// Such a file is never searched for mistakes, since they'd be ones that she can't see in it.
claim before price_list.parse(_) { not was_undecodable_read() }
claim before day.parse(_, _, _, _, _) { not was_undecodable_read() }

claim never uses files except [io.read, io.is_same_file, io.save_or_print]
claim never uses io.save_or_print except [run]
claim never uses Stdout except [io.save_or_print, cli.read, cli.report]  // cli prints --help.

fn mistake(file: cli.File, message: Str) -> Failure {
  Failure { exit_code: mistake_in_file, message: "{file.text()}: {message}" }
}

fn cannot_write(options: Options, error: io.Error) -> Failure {
  output = if options.table is none { "chart" } else { "table" }
  Failure { exit_code: output_lost, message: "couldn't write the {output}: {error}" }
}

// A spreadsheet on Windows may save ä and ö as Latin-1.
fn read_text(file: cli.File) -> Text {
  bytes = io.read(file.path()) catch e { fail Failure { exit_code: cannot_start, message: "{e}" } }
  if bytes.starts_with([0xff, 0xfe]) or bytes.starts_with([0xfe, 0xff]) {
    fail mistake(file, "the file is UTF-16, so save it as UTF-8")
  }

  if bytes.utf8() is some(text) { return text }
  if bytes.starts_with([0xef, 0xbb, 0xbf]) {
    fail mistake(file, "the file is marked as UTF-8 but isn't, so save it again as UTF-8")
  }

  Text.from_latin1(bytes)
}

fn read_prices(file: cli.File) -> List<Grade> {
  price_list.parse(read_text(file)) catch price_list.Mistake { message } {
    fail mistake(file, message)
  }
}

fn read_day(options: Options, grades: [Grade]) -> Day {
  stems = read_text(options.stems)
  defects: Text? = if options.defects is some(file) { read_text(file) } else { none }
  cuts = read_text(options.cuts)
  day.parse(stems, defects, cuts, grades, options.kerf) catch e {
    fail mistake(options.file_of(e.table), e.message)
  }
}

fn Options.file_of(self, table: day.InputTable) -> cli.File {
  match table {
    :stems => @stems
    :defects => @defects else panic("only a file that was given has mistakes")
    :cuts => @cuts
  }
}

// The inputs have been read by now, so a path that can't be looked up is the output's.
fn refuse_to_overwrite_input(options: Options) {
  out = options.out else return
  for input in [some(options.stems), options.defects, options.cuts, options.prices] {
    file = input else continue
    is_input = io.is_same_file(out.path(), file.path()) catch e { fail cannot_write(options, e) }
    if is_input {
      fail Failure { exit_code: cannot_start, message: "--out would overwrite {file.text()}" }
    }
  }
}

fn warn(doubt: Str) { Log.line("stemcuts: warning: {system.unquoted_line(doubt)}") }

fn run(options: Options) {
  // The output goes where it was asked for, and only once no input was found to be that same file.
  claim before io.save_or_print(target, _) {
    identical(target, options.out?.path())
      and if target is some(out) {
        io.is_same_file(out, options.stems.path()) returned false
          and io.is_same_file(out, options.cuts.path()) returned false
          and io.is_same_file(out, options.prices.path()) returned false
          and if options.defects is some(file) { io.is_same_file(out, file.path()) returned false }
      }
  }

  // What's drawn is a ranking of all the trees that were read.
  claim before chart.draw(reviews, _, _, worst) {
    worst == options.worst
      and any read_day(_, _) returned read { review.is_ranking_of(reviews, read.trees) }
  }

  claim before tables.stems(reviews, worst, _) {
    worst == options.worst
      and any read_day(_, _) returned read { review.is_ranking_of(reviews, read.trees) }
  }

  // The logs table gives each plan the worth that it has on all those trees.
  claim before tables.logs(tallies, _) {
    any read_day(_, _) returned read {
      any review.review_day(_, _) returned reviews {
        review.is_ranking_of(reviews, read.trees) and tally.agree(tallies, reviews)
      }
    }
  }

  // Her own logs are judged before the margin comes in, and the review uses the one she asked for.
  claim before day.parse(_, _, _, listed, kerf) {
    kerf == options.kerf and any price_list.parse(_) returned parsed { identical(listed, parsed) }
  }

  claim before review.review_day(_, margin) { margin == options.margin }

  grades = read_prices(options.prices)
  Day { trees, stems_separator } = read_day(options, grades)
  refuse_to_overwrite_input(options)
  for tree in trees {
    for doubt in doubts.about(tree, grades) { warn("stem {tree.name}: {doubt}") }
  }

  for doubt in doubts.about_price_list(grades, trees) { warn(doubt) }

  reviews = review.review_day(trees, options.margin)
  tallies = tally.by_species(reviews, trees)
  style = tables.style_for(stems_separator)
  output = match options.table {
    none => chart.draw(reviews, tallies, grades, options.worst)
    some(:stems) => tables.stems(reviews, options.worst, style)
    some(:logs) => tables.logs(tallies, style)
  }

  io.save_or_print(options.out?.path(), add => add(output)) catch e {
    fail cannot_write(options, e)
  }
}

fn main() -> u8 {
  claim cli.read failed _ or (result == 0) == (io.save_or_print returned _)

  // The exit code blames her files or her options only if they're at fault.
  claim cli.read failed _
    or (result == 1) == (was_undecodable_read() or price_list.parse failed _ or day.parse failed _)
  claim cli.read failed _ or (result == 2) == (io.read failed _ or io.is_same_file returned true)
  claim cli.read failed _ or result <= 3

  options = cli.read<Options>("stemcuts", reject_repeats: true) catch e { return cli.report(e) }
  run(options) catch failure {
    return io.report(failure.exit_code, "stemcuts: {system.unquoted_line(failure.message)}")
  }

  0
}
