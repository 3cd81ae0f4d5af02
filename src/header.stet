// Draws the top of the chart: the day's totals, and a legend.
import markup
import ./page { Block, text_left, text_right }
import ./palette { Palette }
import ./plan
import ./review { Review }
import ./svg { Area, Point }
import ./words { euros, share }

const legend_top = 84
const legend_line_height = 20

// The totals are for all the reviews, even if the chart shows only the first few.
pub fn draw(reviews: [Review], shown: Int, palette: Palette) -> Block {
  actual = reviews.sum(review => plan.value(review.tree.logs))
  loss = reviews.sum(review => review.loss)
  stems = reviews.size.with_noun("stem", "stems")
  part = if shown < reviews.size { " Showing the {shown} with the largest loss." } else { "" }
  margin = reviews[0].margin  // The whole day has the same one.
  aim = if margin > 0 { " Lengths are chosen with a margin of {margin} cm." } else { "" }
  totals = "{stems}, cut for {euros(actual)} of a possible {euros(actual + loss)}{share(actual, actual + loss)}.{aim}{part}"
  legend = draw_legend(palette)
  shapes = Html.join([
    svg.text("title", text_left, 38.0, "Stem profiles and cuts"),
    svg.text(
      "title right {if loss == 0 { "good" } else { "bad" }}",
      text_right,
      38.0,
      words.loss(loss),
    ),
    svg.text("totals", text_left, 62.0, totals),
    legend.shapes,
  ])
  Block { shapes, height: legend.height }
}

data Entry { name: Text, swatch: Html }

fn draw_legend(palette: Palette) -> Block {
  box = Area { left: 0.0, top: 0.0, width: 16.0, height: 12.0 }
  stroke = [Point { x: 0.0, y: 6.0 }, Point { x: 16.0, y: 6.0 }]
  entries = palette.colors.map((name, color) => Entry {
    name,
    swatch: svg.rectangle("swatch", box, color),
  })
    + [
      Entry { name: "waste", swatch: svg.rectangle("waste", box) },
      Entry { name: "misses its grade", swatch: svg.rectangle("reject", box) },
      Entry { name: "defect", swatch: svg.rectangle("defect", box) },
      Entry { name: "measured", swatch: svg.line("measured", stroke) },
      Entry { name: "smoothed", swatch: svg.line("smoothed", stroke) },
    ]

  var shapes: Html = "", x = text_left, y = legend_top
  for entry in entries {
    width = 22.0 + svg.text_width(entry.name)
    if x > text_left and x + width > text_right {
      x = text_left
      y += legend_line_height
    }

    shapes.add(svg.moved(x, y, Html.join([
      entry.swatch,
      svg.text("legend", 22.0, 10.5, entry.name),
    ])))
    x += width + 16.0
  }

  Block { shapes, height: y + 14 }
}
