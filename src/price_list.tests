import ./grade { Price, PriceRow }
import ./helpers { sawlog, stem_of }
import ./profile { Mm }

const sample = """
  \{
    "species": "Pine", "name": " Sawlog", "lengths_cm": [400, 500], "overlength_cm": 5,
    "max_diameter_mm": 400, "max_defect_cm": \{"CROOK": 20},
    "prices": [\{"top_mm": 150, "eur_per_m3": [0, 70]}, \{"top_mm": 200, "eur_per_m3": [80.00, 90]}]
  }
  """

fn refusal(text: Str) -> Text {
  _ = parse(text) catch e { return e.message }
  "accepted"
}

fn refusal_after(before: Str, after: Str) -> Text { refusal("[{sample.replace(before, after)}]") }

test "a grade is read with all its limits" { expect parse("[{sample}]") == [sawlog()] }

test "a list needs grades, each with a name of its own" {
  expect refusal("[]") == "there are no grades"
  expect refusal("[{sample}, {sample.replace("Sawlog", "SAWLOG")}]")
    == "pine sawlog is listed twice"
  expect refusal("[{sample}, {sample.replace("Pine", "Spruce")}]") == "accepted"
}

test refusal_after {
  "Sawlog", "Waste"                 => "a grade can't be named waste"
  "Pine", " "                       => "every grade needs a species and a name"
  "20}", `20, "crook": 5}`          => "pine sawlog has two limits for crook"
  "[400, 500]", "[500, 400]"        => `"[0].lengths_cm": must list at least one length above 0, in rising order`
  "[400, 500]", "[0, 400]"          => `"[0].lengths_cm": must list at least one length above 0, in rising order`
  "150", "200"                      => `"[0].prices": must have at least one row, in rising order of top_mm`
  "[0, 70]", "[70]"                 => `"[0]": needs one price for each length, in every row of prices`
  "[0, 70]", "[-1, 70]"             => `"[0].prices[0].eur_per_m3[0]": must be 0 to 100000`
  "[0, 70]", "[0, 70.125]"          => `"[0].prices[0].eur_per_m3[1]": must have at most 2 digits after the point`
  "max_diameter_mm", "max_diameter" => `"[0]": line 3: max_diameter isn't allowed here. Did you mean max_diameter_mm?`
}

type Few = Int where 0 <= it <= 4

// For each row of prices, whether it buys 400 and 500 cm.
type Bought = List<[Bool; 2]> where 1 <= it.size <= 3

test "a grade is refused exactly if it has a price, and buys no log at all" (
  first_top: Few,
  limit: Few?,
  bought: Bought,
) {
  prices = List.filled_by(bought.size, row => PriceRow {
    top_mm: first_top + row,
    eur_per_m3: bought[row].map(is_bought => Price.units(Int(is_bought))),
  })

  grade = Grade { ..sawlog(), max_diameter_mm: limit.map(mm => Mm(mm)), prices }
  cylinders = List.filled_by(8, mm => stem_of([(0, mm), (500, mm)]))
  buys_nothing =
    cylinders.all(stem => [400, 500].all(length => grade.appraise(stem, 0, length) is :misses(_)))
  is_refused = refusal(json.encode([grade])) != "accepted"
  expect is_refused == (buys_nothing and bought.any(row => row.has(true)))
}
