// Writes the day's results as CSV, for a spreadsheet.
import csv
import ./grade { Euros }
import ./plan
import ./price_list
import ./review { Count, Review, is_largest_first }
import ./tally { Amount, Tally }
import ./words

pub table Style | separator: Str | decimal_mark: Str | byte_order_mark: Str {
  commas        | ","            | "."               | ""
  semicolons    | ";"            | ","               | "\u{feff}"
}

// Her spreadsheet reads tables as it writes them.
pub fn style_for(stems_separator: csv.Separator) -> Style {
  if stems_separator == ';' { :semicolons } else { :commas }
}

// A row for each panel that the chart would draw.
pub fn stems(reviews: [Review], worst: Count?, style: Style) -> Text {
  proved require is_largest_first(reviews)

  // The rows are in the reviews' order, and none is left out unasked.
  claim before stem_row(written, _) {
    stem_row.calls.size < reviews.size and identical(written, reviews[stem_row.calls.size])
  }

  claim stem_row.calls.size == min(worst else reviews.size, reviews.size)

  var text = style.headings(
    "stem,species,cut_eur,best_eur,loss_eur,grade_eur,waste_eur,rejects_eur,lengths_eur"
  )
  for review in reviews.first_items(worst else reviews.size) { text.add(stem_row(review, style)) }
  text
}

fn stem_row(review: Review, style: Style) -> Text {
  style.row([
    review.tree.name,
    review.tree.species,
    style.euros(plan.value(review.tree.logs)),
    style.euros(plan.value(review.suggested)),
    style.euros(review.loss),
    style.euros(review.causes.grade),
    style.euros(review.causes.waste),
    style.euros(review.causes.rejects),
    style.euros(review.causes.lengths),
  ])
}

pub fn logs(tallies: [Tally], style: Style) -> Text {
  var text =
    style.headings("species,grade,length_cm,cut_logs,cut_m3,cut_eur,best_logs,best_m3,best_eur")
  for tally in tallies {
    for row in tally.rows {
      names: List<Text> = [tally.species, tally.grades[row.grade].name, "{row.length_cm}"]
      text.add(logs_row(names, row.cut, row.best, style))
    }

    cut = Amount { cm3: tally.waste_cm3(:cut) }
    best = Amount { cm3: tally.waste_cm3(:best) }
    text.add(logs_row([tally.species, price_list.waste, ""], cut, best, style))
  }

  text
}

fn logs_row(names: [Text], cut: Amount, best: Amount, style: Style) -> Text {
  style.row(names + style.amount(cut) + style.amount(best))
}

fn Style.amount(self, amount: Amount) -> List<Text> {
  m3 = words.cubic_meters(amount.cm3).replace(".", @decimal_mark)
  ["{amount.logs}", m3, @euros(amount.cents)]
}

fn Style.headings(self, names: Str) -> Text {
  "{@byte_order_mark}{names.replace(",", @separator)}\n"
}

fn Style.row(self, cells: [Text]) -> Text { "{cells.map(text => @cell(text)).join(@separator)}\n" }

// csv.Writer would also quote a name that begins with a byte order mark.
fn Style.cell(self, text: Str) -> Text {
  needs_quotes = text.contains(@separator) or text.has('\n') or text.has('\r') or text.has('"')
  if needs_quotes { "\"{text.replace(`"`, `""`)}\"" } else { text }
}

fn Style.euros(self, cents: Int) -> Text { Euros.units(cents).text().replace(".", @decimal_mark) }
