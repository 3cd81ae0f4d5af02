// Price lists for the tests that run the whole command.
import json { Json }

// A grade as she would write it. This isn't the program's own Grade, so that it can be a mistake,
// and so that a limit which is none is left out of the file.
pub data Listing {
  species: Text = "pine",
  name: Text,
  lengths_cm: List<Int> = [490],
  overlength_cm: Int? = none,
  max_diameter_mm: Int? = none,
  max_defect_cm: Map<Text, Int>? = none,
  prices: List<ListedRow>,
}

pub data ListedRow { top_mm: Int, eur_per_m3: List<Int> }

Listing is Json

pub fn as_json(grades: [Listing]) -> Text { json.encode(grades) }

pub fn from_top(top_mm: Int, eur_per_m3: [Int]) -> ListedRow { ListedRow { top_mm, eur_per_m3 } }

// A grade that buys logs of exactly 490 cm at one price.
pub fn listing(species: Str, name: Str, top_mm: Int, price: Int) -> Listing {
  Listing { species, name, prices: [from_top(top_mm, [price])] }
}

pub fn Listing.allowing(self, defects: [(Text, Int)]) -> Listing {
  Listing { ..self, max_defect_cm: Map.of_pairs(defects) }
}

pub const butt_log = listing("pine", "butt log", 240, 104)
pub const exact_sawlog = listing("pine", "sawlog", 150, 80)
pub const sawlog = Listing { ..exact_sawlog, overlength_cm: 4 }

pub const pulpwood = Listing {
  name: "pulpwood",
  lengths_cm: [270],
  overlength_cm: 290,
  prices: [from_top(60, [30])],
}.allowing([("rot", 0)])

// Here a sawlog has two lengths, and pulpwood is 300 to 500 cm long and may be rotten.
pub const three_grades: List<Listing> = [
  butt_log,
  Listing { ..sawlog, lengths_cm: [430, 490], prices: [from_top(150, [76, 80])] },
  Listing { ..pulpwood, lengths_cm: [300], overlength_cm: 200 }.allowing([("rot", 500)]),
]
