// Draws one tree: its diameter along its length.
import markup
import ./review { Review }
import ./stem { Stem }
import ./svg { Area, Point }

pub const page_width = 1200
pub const height = 200

const card_left = 16.0
const plot_left = 84.0
const plot_width = 900.0
const plot_top = 56.0
const plot_bottom = 166.0

// What every panel of a chart shares, so that they can be compared.
pub data Layout { longest_cm: Int }

fn Layout.x(self, cm: Int) -> F64 { plot_left + plot_width * F64(cm) / F64(@longest_cm) }

pub fn draw(review: Review, place: Int, layout: Layout) -> Html {
  tree = review.tree
  card = Area {
    left: card_left,
    top: 0.0,
    width: F64(page_width) - 2.0 * card_left,
    height: F64(height),
  }

  Html.join([
    svg.rectangle("card", card),
    svg.text("heading", 32.0, 27.0, "{place}. Stem {tree.name}, {tree.species}"),
    draw_profile(tree.stem, layout),
    draw_length_axis(layout),
  ])
}

fn draw_profile(stem: Stem, layout: Layout) -> Html {
  thickest =
    stem.readings.map(reading => Int(reading.diameter)).max() else panic("a stem has readings")
  step = tick_step(thickest, most_ticks: 5)
  highest = max(thickest, 1).round_up(step)

  // The smoothed profile is straight between readings, so it needs no other points.
  smoothed = stem.readings.map(reading => {
    Point { x: layout.x(reading.at), y: y_of(stem.diameters[reading.at], highest) }
  })

  measured = stem.readings.map(reading => {
    Point { x: layout.x(reading.at), y: y_of(reading.diameter, highest) }
  })

  base = [
    Point { x: layout.x(stem.length), y: plot_bottom },
    Point { x: plot_left, y: plot_bottom },
  ]

  var shapes = svg.line("wood", smoothed + base)
  for mm in 0..=highest by step {
    y = y_of(mm, highest)
    shapes.add(svg.line("grid", [
      Point { x: plot_left, y },
      Point { x: plot_left + plot_width, y },
    ]))
    shapes.add(svg.text("tick right", plot_left - 6.0, y + 3.5, "{mm} mm"))
  }

  shapes.add(svg.line("measured", measured))
  shapes.add(svg.line("smoothed", smoothed))
  shapes
}

fn y_of(mm: Int, highest: Int) -> F64 {
  plot_bottom - (plot_bottom - plot_top) * F64(mm) / F64(highest)
}

fn draw_length_axis(layout: Layout) -> Html {
  var shapes: Html = ""
  for meter in 0..=layout.longest_cm / 100 by tick_step(layout.longest_cm / 100, most_ticks: 16) {
    x = layout.x(meter * 100)
    shapes.add(svg.line("grid", [Point { x, y: plot_top }, Point { x, y: plot_bottom + 4.0 }]))
    shapes.add(svg.text("tick middle", x, plot_bottom + 15.0, "{meter} m"))
  }

  shapes
}

// The smallest of 1, 2, 5, 10, 20, … that covers `span` in so many ticks.
fn tick_step(span: Int, most_ticks: Int) -> Int {
  var power = 1
  loop {
    for digit in [1, 2, 5] {
      if digit * power * most_ticks >= span { return digit * power }
    }

    power *= 10
  }
}

test tick_step {
  0, 5      => 1
  250, 5    => 50
  251, 5    => 100
  15_000, 5 => 5000
}
