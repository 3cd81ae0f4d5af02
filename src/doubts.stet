// Finds input that's valid but probably wrong, and that would quietly change a tree's value.
import ./grade { Grade }
import ./profile { Reading }
import ./stem { Stem }
import ./tree { Tree }

// A branch bump is no longer or higher than this.
const longest_bump_cm = 100
const highest_bump_mm = 50

// Readings this close to the smoothed line are ordinary noise.
const noise_mm = 10

fn bump_mm(stem: Stem, reading: Reading) -> Int { reading.diameter - stem.diameters[reading.at] }

// One reading that's too thin makes all the true ones above it look like a long bump, or like a
// high one if there are few of them.
fn about_readings(stem: Stem) -> List<Text> {
  claim every doubt in result { doubt.starts_with("The bump ") }
  claim every reading in stem.readings {
    if bump_mm(stem, reading) > highest_bump_mm { not result.is_empty() }
  }

  too_long = about_long_bumps(stem)
  if not too_long.is_empty() { return too_long }

  high =
    stem.readings.first_where(reading => bump_mm(stem, reading) > highest_bump_mm) else return []
  [
    "The bump at {high.at} cm is {bump_mm(stem, high)} mm high, too much for a branch. Is it mistyped, or a reading below it too thin?",
  ]
}

fn about_long_bumps(stem: Stem) -> List<Text> {
  stem.readings
    .split_where(reading => bump_mm(stem, reading) <= noise_mm)
    .filter(run => run.size > 0 and run[run.size - 1].at - run[0].at > longest_bump_cm)
    .map(
      run => "The bump from {run[0].at} to {run[run.size - 1].at} cm is too long for a branch. Is a reading below it too thin?"
    )
}

// A misspelled species would look like a stem on which nothing was lost.
fn about_species(tree: Tree, price_list: [Grade]) -> List<Text> {
  claim every doubt in result { doubt.contains(tree.species) }

  if price_list.any(grade => grade.species == tree.species) { return [] }
  ["The price list has no grades for {tree.species}, so this stem is worth nothing."]
}

spec fn is_listed(kind: Text, price_list: [Grade]) -> Bool {
  any grade in price_list { grade.max_defect_cm.has(kind) }
}

spec fn has_zone(kind: Text, trees: [Tree]) -> Bool {
  any tree in trees {
    any zone in tree.stem.zones { zone.kind == kind }
  }
}

spec fn has_zones(trees: [Tree]) -> Bool {
  any tree in trees { not tree.stem.zones.is_empty() }
}

spec fn is_named(name: Str, doubts: [Text]) -> Bool {
  any doubt in doubts { doubt.contains(name) }
}

// A misspelled defect would be allowed in no log at all.
fn about_defects(tree: Tree, price_list: [Grade]) -> List<Text> {
  claim every zone in tree.stem.zones {
    is_listed(zone.kind, price_list) or is_named(zone.kind, result)
  }

  Set.of(tree.stem.zones.map(zone => zone.kind))
    .keys()
    .filter(kind => not price_list.any(grade => grade.max_defect_cm.has(kind)))
    .map(kind => never_mentioned(kind))
}

fn never_mentioned(kind: Text) -> Text {
  claim result.contains(kind)

  "The price list never mentions {kind}, so no log may have any."
}

pub fn about(tree: Tree, price_list: [Grade]) -> List<Text> {
  // Smoothing never takes more than 50 mm off a reading without a warning.
  claim every reading in tree.stem.readings {
    if reading.diameter > tree.stem.diameters[reading.at] + 50 {
      any doubt in result { doubt.starts_with("The bump ") }
    }
  }

  // A name that the price list doesn't know never changes a tree's value without a warning.
  claim if every grade in price_list { grade.species != tree.species } {
    any doubt in result { doubt.contains(tree.species) }
  }

  claim every zone in tree.stem.zones {
    is_listed(zone.kind, price_list) or is_named(zone.kind, result)
  }

  about_readings(tree.stem) + about_species(tree, price_list) + about_defects(tree, price_list)
}

fn species_without_stems(price_list: [Grade], trees: [Tree]) -> List<Text> {
  claim every species: Text {
    result.has(species)
      == (price_list.any(grade => grade.species == species)
        and not trees.any(tree => tree.species == species))
  }

  felled = Set.of(trees.map(tree => tree.species))
  Set.of(price_list.map(grade => grade.species)).difference(felled).keys()
}

fn listed_defects(price_list: [Grade]) -> Set<Text> {
  claim every kind: Text { result.has(kind) == is_listed(kind, price_list) }

  var kinds = Set<Text>()
  for grade in price_list { kinds.extend(grade.max_defect_cm.keys()) }
  kinds
}

fn found_defects(trees: [Tree]) -> Set<Text> {
  claim every kind: Text { result.has(kind) == has_zone(kind, trees) }

  var kinds = Set<Text>()
  for tree in trees { kinds.extend(tree.stem.zones.map(zone => zone.kind)) }
  kinds
}

// A day without zones has nothing to check the spellings against.
fn defects_without_zones(price_list: [Grade], trees: [Tree]) -> List<Text> {
  claim every kind: Text {
    result.has(kind)
      == (has_zones(trees) and is_listed(kind, price_list) and not has_zone(kind, trees))
  }

  if trees.all(tree => tree.stem.zones.is_empty()) { return [] }
  listed_defects(price_list).difference(found_defects(trees)).keys()
}

// A grade whose species is misspelled is offered to no stem, and one whose defect is misspelled
// allows none of the real one. Either way, the losses would look smaller.
pub fn about_price_list(price_list: [Grade], trees: [Tree]) -> List<Text> {
  claim every grade in price_list {
    trees.any(tree => tree.species == grade.species) or is_named(grade.species, result)
  }

  claim if has_zones(trees) {
    every kind: Text {
      if is_listed(kind, price_list) and not has_zone(kind, trees) { is_named(kind, result) }
    }
  }

  naming("These species in the price list have no stems", species_without_stems(price_list, trees))
    + naming(
      "These defects in the price list have no zones",
      defects_without_zones(price_list, trees),
    )
}

// One doubt that lists all the names, if there are any.
fn naming(opening: Str, names: [Text]) -> List<Text> {
  claim every name in names { is_named(name, result) }

  if names.is_empty() { return [] }

  doubt = "{opening}: {names.join(", ")}."
  prove every at, name in names { doubt.contains(name) } by { lists_each(names, ", ", at) }
  [doubt]
}

proof fn lists_each(names: [[u8]], separator: [u8], at: Int) {
  require 0 <= at < names.size
  claim names.join(separator).contains(names[at])

  if at < names.size - 1 { lists_each(names[..names.size - 1], separator, at) }
}
