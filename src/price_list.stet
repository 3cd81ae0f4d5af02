// Reads the price list, which is a JSON list of grades.
import json
import unicode
import ./grade { Grade }
import ./profile { Cm }

// In the operator's cuts, this stands in place of a grade for a piece that isn't a log.
pub const waste = "waste"

pub data Mistake { message: Text }

spec fn is_turned_off(grade: Grade) -> Bool {
  every row in grade.prices {
    every price in row.eur_per_m3 { price == 0 }
  }
}

// Some size that has a price isn't too thick.
spec fn can_be_met(grade: Grade) -> Bool {
  any row in grade.prices {
    row.top_mm <= (grade.max_diameter_mm else row.top_mm)
      and any price in row.eur_per_m3 { price > 0 }
  }
}

// Returns the grades with their names as `unicode.name_key` spells them, so that the other files
// can match them in any case.
pub fn parse(text: Str) -> List<Grade> {
  claim if succeeds {
    every grade in result { is_turned_off(grade) or can_be_met(grade) }
  }

  listed = json.decode_strict<List<Grade>>(text) catch e { fail Mistake { message: "{e}" } }
  if listed.is_empty() { fail Mistake { message: "there are no grades" } }

  var grades = List<Grade>()
  for written in listed {
    grade = with_plain_names(written)
    if grade.species.is_empty() or grade.name.is_empty() {
      fail Mistake { message: "every grade needs a species and a name" }
    }

    if grade.name == waste { fail Mistake { message: "a grade can't be named {waste}" } }
    if grades.any(other => other.species == grade.species and other.name == grade.name) {
      fail Mistake { message: "{grade.species} {grade.name} is listed twice" }
    }

    check_diameters(grade)
    grades.push(grade)
  }

  grades
}

// A grade that no log can meet would be left out of the best plans, so the losses would look
// smaller. One that has no price is left out on purpose.
fn check_diameters(grade: Grade) {
  limit = grade.max_diameter_mm else return
  priced = grade.prices.find_where(row => row.eur_per_m3.any(price => price > 0)) else return
  top = grade.prices[priced].top_mm
  if limit < top {
    first = if priced == 0 { "first" } else { "first priced" }
    fail Mistake {
      message: "{grade.species} {grade.name} has a max_diameter_mm of {limit}, which is under its {first} top_mm of {top}",
    }
  }
}

fn with_plain_names(grade: Grade) -> Grade {
  species = unicode.name_key(grade.species)
  name = unicode.name_key(grade.name)
  var max_defect_cm = Map<Text, Cm>()
  for written, limit in grade.max_defect_cm {
    kind = unicode.name_key(written)
    if max_defect_cm.has(kind) {
      fail Mistake { message: "{species} {name} has two limits for {kind}" }
    }

    max_defect_cm[kind] = limit
  }

  Grade { ..grade, species, name, max_defect_cm }
}
