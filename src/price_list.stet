// Reads the price list, which is a JSON list of grades.
import json
import unicode
import ./grade { Grade }
import ./profile { Cm }

// In the operator's cuts, this stands in place of a grade for a piece that isn't a log.
pub const waste = "waste"

pub data Mistake { message: Text }

spec fn is_turned_off(grade: Grade) -> Bool {
  every row in grade.prices {
    every price in row.eur_per_m3 { price == 0 }
  }
}

spec fn has_room(grade: Grade) -> Bool {
  any row in grade.prices { row.top_mm <= (grade.max_diameter_mm else row.top_mm) }
}

// Returns the grades with their names as `unicode.name_key` spells them, so that the other files
// can match them in any case.
pub fn parse(text: Str) -> List<Grade> {
  // Each grade that's turned on has room for a log between its diameter limits.
  claim if succeeds {
    every grade in result { is_turned_off(grade) or has_room(grade) }
  }

  listed = json.decode_strict<List<Grade>>(text) catch e { fail Mistake { message: "{e}" } }
  if listed.is_empty() { fail Mistake { message: "there are no grades" } }

  var grades = List<Grade>()
  for written in listed {
    grade = with_plain_names(written)
    if grade.species.is_empty() or grade.name.is_empty() {
      fail Mistake { message: "every grade needs a species and a name" }
    }

    if grade.name == waste { fail Mistake { message: "a grade can't be named {waste}" } }
    if grades.any(other => other.species == grade.species and other.name == grade.name) {
      fail Mistake { message: "{grade.species} {grade.name} is listed twice" }
    }

    grades.push(grade)
  }

  grades
}

fn with_plain_names(grade: Grade) -> Grade {
  species = unicode.name_key(grade.species)
  name = unicode.name_key(grade.name)
  var max_defect_cm = Map<Text, Cm>()
  for written, limit in grade.max_defect_cm {
    kind = unicode.name_key(written)
    if max_defect_cm.has(kind) {
      fail Mistake { message: "{species} {name} has two limits for {kind}" }
    }

    max_defect_cm[kind] = limit
  }

  Grade { ..grade, species, name, max_defect_cm }
}
