import ./grade { PriceRow }
import ./helpers { pulp, sawlog, stem_of }
import ./profile { Cm }
import ./stem { Zone }
import ./tree { PieceLength, Tree }

// A 900 cm cylinder, so that a centimeter is a pixel. It's cut into these sawlogs.
fn pine(name: Str, lengths: [PieceLength], zones: [Zone] = []) -> Tree {
  var felled = Tree(name, "pine", stem_of([(0, 200), (900, 200)], zones), [sawlog(), pulp()], 1)
  for length in lengths { felled.cut_log(length, 0) }
  felled
}

fn chart_of(trees: [Tree], worst: Count? = none, margin: Cm = 0) -> Text {
  reviews = review.review_day(trees, margin)
  draw(reviews, tally.by_species(reviews, trees), [sawlog(), pulp()], worst)
}

// The texts of one class, in the order in which they're drawn.
fn texts(image: Str, class: Str) -> List<Text> {
  image.lines().filter(line => line.starts_with("<text class='{class}'")).map(line => {
    "{(line.cut('>').1 else panic("a tag ends")).trim_suffix("</text>")}"
  })
}

test "both plans are drawn to scale, in their grades' colors, with their sums" {
  // The rot leaves room for just one sawlog, at the top.
  image = chart_of([pine("1", [400, 400], [Zone { kind: "rot", from: 0, to: 395 }])])
  expect image.lines().filter(line => line.starts_with("<rect class='log'")) == [
    "<rect class='log' x='84' y='190' width='400' height='36' fill='#1f6fb2'/>",
    "<rect class='log' x='485' y='190' width='400' height='36' fill='#7b3f98'/>",
    "<rect class='log' x='84' y='232' width='394' height='36' fill='#1f6fb2'/>",
    "<rect class='log' x='479' y='232' width='505' height='36' fill='#7b3f98'/>",
  ]
  expect texts(image, "heading right") == ["€13.81", "€17.98"]
  expect texts(image, "heading right bad") == ["€4.17 lost"]
  expect texts(image, "small quiet right")
    == ["logs 800 + saw 2 + waste 98 cm", "logs 899 + saw 1 + waste 0 cm"]
  expect image.contains("<rect class='reject' x='84' y='190' width='400' ")
  expect texts(image, "bad").size == 1
}

test "a name can't break the picture" {
  image = chart_of([pine("<a>&\u{1}", [])])
  expect texts(image, "heading") == ["1. Stem &lt;a&gt;&amp;\u{fffd}, pine, 900 cm"]
}

test "the shortest and thinnest stem can be drawn" {
  image = chart_of([Tree("1", "pine", stem_of([(0, 0), (1, 0)]), [pulp()], 1)])
  expect texts(image, "heading right good") == ["Nothing lost"]
  expect not image.contains("NaN") and not image.contains("inf")
}

test "the largest losses are drawn first, and the totals cover the whole day" {
  trees = [pine("a", [400, 400]), pine("b", []), pine("c", [500])]
  all = chart_of(trees)
  expect texts(all, "heading")
    == ["1. Stem b, pine, 900 cm", "2. Stem c, pine, 900 cm", "3. Stem a, pine, 900 cm"]
  expect texts(all, "totals") == ["3 stems, cut for €34.23 of a possible €61.02 (56.0%)."]

  worst = chart_of(trees, worst: 2)
  expect texts(worst, "heading") == texts(all, "heading")[..2]
  expect texts(worst, "totals")
    == ["{texts(all, "totals")[0]} Showing the 2 with the largest loss."]
  expect texts(worst, "title right bad") == ["€26.79 lost"]
}

test "the totals give the margin, unless it's 0" {
  trees = [pine("a", [400, 400]), pine("b", [])]
  expect not chart_of(trees).contains("margin")
  expect texts(chart_of(trees, worst: 1, margin: 2), "totals") == [
    "2 stems, cut for €20.10 of a possible €40.48 (49.6%). Lengths are chosen with a margin of 2 cm. Showing the 1 with the largest loss.",
  ]
}

test "a panel gives its causes that aren't 0" {
  expect texts(chart_of([pine("1", [500])]), "cause right") == ["waste €3.76", "lengths €2.45"]
  expect texts(chart_of([pine("1", [400, 399])]), "cause right")
    == ["rejects €6.41", "lengths €0.12"]
}

test "the loss by cause covers the whole day, whichever stems are drawn" {
  worst: Count? = each(none, some(1))
  image = chart_of([pine("a", [400, 399]), pine("b", []), pine("c", [500])], worst)
  expect texts(image, "strong")[..4] == ["grade", "waste", "rejects", "lengths"]
  expect texts(image, "bar-label")[..4]
    == ["€0.00 (0.0%)", "€24.10 (72.8%)", "€6.41 (19.3%)", "€2.57 (7.7%)"]
}

test "each species has a pair of bars for each grade in either plan, and for its waste" {
  worst: Count? = each(none, some(1))
  aspen = Tree("2", "aspen", stem_of([(0, 200), (450, 200)]), [], 1)
  image = chart_of([aspen, pine("1", [400, 399])], worst)
  expect texts(image, "summary-title")[1..]
    == ["0.141 m³ of aspen, by grade", "0.282 m³ of pine, by grade"]
  expect texts(image, "pair right") == ["waste", "sawlog", "pulp", "waste"]

  // The reject counts as pulp. The best plan is two sawlogs of 405 cm.
  expect texts(image, "bar-label")[4..] == [
    "0.141 m³ (100.0%)",
    "0.141 m³ (100.0%)",
    "0.125 m³ (44.4%)",
    "0.254 m³ (89.9%)",
    "0.125 m³ (44.3%)",
    "0.000 m³ (0.0%)",
    "0.031 m³ (11.2%)",
    "0.028 m³ (10.0%)",
  ]
}

test "a grade that's in neither plan has no bars" {
  expect texts(chart_of([pine("1", [400, 400])]), "pair right") == ["sawlog", "waste"]
}

test "twenty grades each have their own pair of bars, in a card that's tall enough" {
  grades = List.filled_by(20, n => Grade {
    ..pulp(),
    name: "grade {n}",
    lengths_cm: [10],
    overlength_cm: 0,
    prices: [PriceRow { top_mm: 0, eur_per_m3: [30] }],
  })

  var felled = Tree("1", "pine", stem_of([(0, 200), (220, 200)]), grades, 1)
  for n in 0..20 { felled.cut_log(10, n) }
  reviews = review.review_day([felled])
  image = draw(reviews, tally.by_species(reviews, [felled]), grades)
  expect texts(image, "pair right") == grades.map(grade => grade.name) + ["waste"]
  expect texts(image, "bar-label").count(label => label == "0.003 m³ (4.5%)") == 40
  for n in 0..21 {
    expect image.contains("translate(0 {42 + 38 * n})'>\n<text class='pair right'")
  }

  expect image.contains("<rect class='summary' x='16' y='0' width='1168' height='846'/>")
}

test "the legend names each grade" {
  expect texts(chart_of([pine("1", [])]), "legend")[..3] == ["sawlog", "pulp", "waste"]
}

test "defect zones are drawn in place, and their names keep clear of each other" {
  image = chart_of([
    pine(
      "1",
      [],
      [Zone { kind: "rot", from: 110, to: 200 }, Zone { kind: "crook", from: 100, to: 130 }],
    ),
  ])
  expect image.contains("<rect class='defect' x='184' y='56' width='30' ")
  expect image.contains("x='184' y='52'>crook<") and image.contains("x='194' y='66'>rot<")
}
