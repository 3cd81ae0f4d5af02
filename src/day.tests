import random
import ./helpers { pulp, sawlog }

pub const stems = "stem,species,position_cm,diameter_mm\nA1,pine,0,200\nA1,pine,1000,180\n"
pub const defects = "stem,defect,from_cm,to_cm\nA1,rot,0,30\n"
pub const cuts = "stem,length_cm,grade\nA1,30,waste\nA1,500,sawlog\n"

pub fn parse_day(stems_text: Str, defects_text: Str?, cuts_text: Str) -> List<Tree> {
  parse(stems_text, defects_text, cuts_text, [sawlog(), pulp()], 1).trees
}

test "the three tables make a tree" {
  [felled] = parse_day(stems, defects, cuts) else panic("there's one stem")
  expect felled.name == "A1" and felled.stem.length == 1000
  expect felled.stem.zones == [Zone { kind: "rot", from: 0, to: 30 }]
  expect felled.logs.map(log => (log.start, log.end, log.grade)) == [(31, 531, 0)]
  expect felled.rejects == []
}

test "a stem may have no cuts, and be of a species that nobody buys" {
  trees = parse_day(stems + "B,aspen,0,90\nB,aspen,500,60\n", none, cuts)
  expect trees.map(felled => (felled.name, felled.logs.size, felled.grades.size))
    == [("A1", 1, 2), ("B", 0, 0)]
}

// The message for a day in which one table has been edited.
pub fn refusal(table: InputTable, before: Str, after: Str) -> Text {
  texts = [(InputTable.stems, stems), (InputTable.defects, defects), (InputTable.cuts, cuts)].map(
    ((each, text)) => {
      if each == table { text.replace(before, after) } else { "{text}" }
    }
  )
  _ = parse_day(texts[0], texts[1], texts[2]) catch mistake {
    expect mistake.table == table
    return mistake.message
  }

  "accepted"
}

test refusal {
  :stems, stems, ""                               => "the file is empty, and needs at least its headings"
  :stems, "A1,pine,0,200\nA1,pine,1000,180\n", "" => "there are no stems"
  :stems, "diameter_mm", "diameter_cm"            => "there's no column diameter_mm"
  :stems, "180", "180.5"                          => "diameter_mm: must be a whole number, on line 3"
  :stems, "180", "-1"                             => "diameter_mm: must be 0 to 15000, on line 3"
  :stems, "1000", "15001"                         => "position_cm: must be 0 to 15000, on line 3"
  :stems, "180", "180,5"                          => "a row has a different number of cells than the header, on line 3"
  :stems, "A1,pine,0", ",pine,0"                  => "line 2: a reading needs a stem and a species"
  :stems, "pine,1000", "birch,1000"               => "line 3: stem A1 was pine, and now it's birch"
  :stems, "pine,0", "pine,10"                     => "stem A1 has no reading at 0 cm, its butt"
  :stems, "A1,pine,1000,180\n", ""                => "stem A1 has only one reading"
  :stems, "1000", "0"                             => "stem A1 has two readings at 0 cm"
  :stems, "\nA1,pine,1000", "\n ,\n\nA1,pine,x"   => "position_cm: must be a whole number, on line 5"
  :stems, "species", "species,STEM"               => "two columns have the same name, on line 1"
  :stems, stems, ",,\n"                           => "there's no column stem"
  :defects, "A1,rot,0,30", `"","","",""`          => "accepted"
  :defects, "A1,rot,0,30\n", ""                   => "accepted"
  :defects, "A1", "A2"                            => "line 2: there are no readings for stem A2"
  :defects, "rot", ""                             => "line 2: the defect needs a name"
  :defects, "0,30", "30,30"                       => "line 2: from_cm must be less than to_cm"
  :defects, "30", "1000"                          => "accepted"
  :defects, "30", "1001"                          => "line 2: the zone ends at 1001 cm, but stem A1 is 1000 cm long"
  :cuts, "A1,500", "A2,500"                       => "line 3: there are no readings for stem A2"
  :cuts, "sawlog", "veneer"                       => "line 3: the price list has no pine veneer"
  :cuts, "sawlog", ""                             => "line 3: the piece needs a grade, or the word waste"
  :cuts, "500", "0"                               => "length_cm: must be at least 1, on line 3"
  :cuts, "500", "969"                             => "accepted"
  :cuts, "500", "970"                             => "line 3: with saw cuts of 1 cm, this piece ends at 1001 cm, but stem A1 is 1000 cm long"
}

// With so few names, the rows of different stems are often mixed together.
table Name | species: Str {
  a        | "pine"
  b        | "spruce"
  c        | "pine"
}

table Product | heading: Str | length: Int {
  offcut      | "waste"      | 30
  long        | "sawlog"     | 500
  short       | "pulp"       | 300
}

pub type Few = Int where 0 <= it <= 3
type Cuts = List<(Name, Product, Few)> where it.size <= 10
type Zones = List<(Name, Few)> where it.size <= 4

test "each row of a mixed-up day goes to its own stem" (
  pieces: Cuts,
  zones: Zones,
  kerf: Few,
  seed: u64,
) {
  // Every log is valid, and each species lists its grades in another order.
  grades = [
    sawlog(),
    Grade { ..pulp(), species: "spruce" },
    pulp(),
    Grade { ..sawlog(), species: "spruce" },
  ]
  var rng = random.new(seed), readings = List<(Name, Reading)>()
  for name in Name.all {
    for at in [0, 700, 1500] {
      readings.push((name, Reading { at, diameter: 390 - Int(name) - at / 10 }))
    }
  }

  var shuffled = copy readings
  rng.shuffle(edit shuffled)
  stems_text = "stem,species,position_cm,diameter_mm\n"
    + shuffled
      .map(((name, reading)) => "{name.name},{name.species},{reading.at},{reading.diameter}\n")
      .join("")
  defects_text = "stem,defect,from_cm,to_cm\n"
    + zones.map(((name, n)) => "{name.name},crook,{400 * n},{400 * n + 5}\n").join("")
  cuts_text = "stem,length_cm,grade\n"
    + pieces
      .map(((name, product, over)) => "{name.name},{product.length + over},{product.heading}\n")
      .join("")

  var used = [0; 3], logs = List<(Name, Int, Int, Text)>()
  for row, (name, product, over) in pieces {
    start = used[Int(name)]
    end = start + product.length + over
    if end > 1500 {
      expect parse(stems_text, defects_text, cuts_text, grades, kerf) fails Mistake {
        table: :cuts,
        message: "line {row + 2}: with saw cuts of {kerf} cm, this piece ends at {end} cm, but stem {name.name} is 1500 cm long",
      }

      return
    }

    if product != :offcut { logs.push((name, start, end, product.heading)) }
    used[Int(name)] = end + kerf
  }

  trees = parse(stems_text, defects_text, cuts_text, grades, kerf).trees
  names = Set.of(shuffled.map(row => row.0)).keys()
  expect trees.map(felled => felled.name) == names.map(name => "{name.name}")
  for i, name in names {
    felled = trees[i]
    expect felled.species == name.species and felled.kerf == kerf and felled.rejects == []
    expect felled.stem.readings == readings.filter(row => row.0 == name).map(row => row.1)
    expect felled.stem.zones == zones
      .filter(row => row.0 == name)
      .map(((_, n)) => Zone { kind: "crook", from: 400 * n, to: 400 * n + 5 })
    expect felled.logs.map(
      log => (name, Int(log.start), Int(log.end), felled.grades[log.grade].name)
    ) == logs.filter(log => log.0 == name)
  }
}
