// Draws the cards above the panels, which cover the whole day.
import markup
import ./causes { Cause }
import ./page { Block, text_left }
import ./palette { Palette }
import ./price_list
import ./review { Review }
import ./svg { Area }
import ./tally { Tally }
import ./words { euros, share }

const rows_top = 42
const bar_height = 13
const bars_right = 980.0  // This leaves room for the longest bar's label.

const cause_height = 22
const meanings_left = 100.0
const cause_bars_left = 420.0

pub fn draw_causes(reviews: [Review]) -> Block {
  loss = reviews.sum(review => review.loss)
  var shapes: Html = "", y = rows_top
  for cause in Cause.all {
    cents = reviews.sum(review => review.causes.cents(cause))
    shapes.add(svg.moved(0.0, y, Html.join([
      svg.text("strong", text_left, 11.0, cause.name),
      svg.text("quiet", meanings_left, 11.0, meaning(cause)),
      draw_bar("loss", cause_bars_left, cents, loss, "{euros(cents)}{share(cents, loss)}"),
    ])))
    y += cause_height
  }

  on_card("The day's loss by cause", shapes, y)
}

table meaning(cause: Cause) -> Str {
  :grade   => "valid logs that also meet a dearer grade"
  :waste   => "logs that were left in the offcuts and the tops"
  :rejects => "what the rejects' wood adds, if it's cut anew"
  :lengths => "what the whole stem adds, if it's cut anew"
}

const pair_height = 38
const widest_names = 600.0  // This leaves room for the bars.

// A grade's volume in each plan. Waste has no color.
data Pair { name: Text, color: Text?, cut_cm3: Int, best_cm3: Int }

fn pairs_of(tally: Tally, palette: Palette) -> List<Pair> {
  var pairs = List<Pair>()
  for position, grade in tally.grades {
    rows = tally.rows.filter(row => row.grade == position)
    if rows.is_empty() { continue }
    pairs.push(Pair {
      name: grade.name,
      color: palette.color(grade),
      cut_cm3: rows.sum(row => row.cut.cm3),
      best_cm3: rows.sum(row => row.best.cm3),
    })
  }

  pairs.push(Pair {
    name: price_list.waste,
    color: none,
    cut_cm3: tally.waste_cm3(:cut),
    best_cm3: tally.waste_cm3(:best),
  })

  pairs
}

// Where the names end, and the volume of the longest bar. All species share them.
data Scale { names_right: F64, full_cm3: Int }

// A card for each species.
pub fn draw_volumes(tallies: [Tally], palette: Palette) -> List<Block> {
  var scale = Scale { names_right: text_left, full_cm3: 0 }
  for pair in tallies.flat_map(tally => pairs_of(tally, palette)) {
    scale.names_right =
      max(scale.names_right, text_left + min(svg.text_width(pair.name), widest_names))
    scale.full_cm3 = max(scale.full_cm3, max(pair.cut_cm3, pair.best_cm3))
  }

  tallies.map(tally => {
    var shapes: Html = "", y = rows_top
    for pair in pairs_of(tally, palette) {
      shapes.add(svg.moved(0.0, y, draw_pair(pair, tally.cm3, scale)))
      y += pair_height
    }

    on_card("{volume(tally.cm3)} of {tally.species}, by grade", shapes, y)
  })
}

fn draw_pair(pair: Pair, species_cm3: Int, scale: Scale) -> Html {
  class = if pair.color is none { "waste" } else { "grade" }
  left = scale.names_right + 44.0
  var shapes = svg.text("pair right", scale.names_right, 18.0, pair.name)
  for line, (plan, cm3) in [("Cut", pair.cut_cm3), ("Best", pair.best_cm3)] {
    label = "{volume(cm3)}{share(cm3, species_cm3)}"
    shapes.add(svg.moved(0.0, line * (bar_height + 2), Html.join([
      svg.text("small quiet", left - 28.0, 10.5, plan),
      draw_bar(class, left, cm3, scale.full_cm3, label, pair.color),
    ])))
  }

  shapes
}

fn volume(cm3: Int) -> Text { "{words.cubic_meters(cm3).with_commas()} m³" }

fn on_card(title: Str, rows: Html, rows_bottom: Int) -> Block {
  height = rows_bottom + 6
  shapes = Html.join([
    svg.rectangle("summary", page.card_area(height)),
    svg.text("summary-title", text_left, 27.0, title),
    rows,
  ])
  Block { shapes, height }
}

// A bar of `full` would reach all the way to the right. The label follows the bar, so that it can
// be read however short that is.
fn draw_bar(class: Str, left: F64, amount: Int, full: Int, label: Str, fill: Str? = none) -> Html {
  width = if full == 0 { 0.0 } else { (bars_right - left) * F64(amount) / F64(full) }
  Html.join([
    svg.rectangle("bar {class}", Area { left, top: 0.0, width, height: F64(bar_height) }, fill),
    svg.text("bar-label", left + width + 6.0, 11.0, label),
  ])
}
