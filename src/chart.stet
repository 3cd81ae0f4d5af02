// Draws the day's chart, with a panel for each tree.
import markup
import ./grade { Grade }
import ./palette { Palette }
import ./panel { Layout }
import ./review { Review }
import ./svg

const gap = 12

pub fn draw(reviews: [Review], price_list: [Grade]) -> Text {
  longest_cm =
    reviews.map(review => Int(review.tree.stem.length)).max() else panic("a day has trees")
  layout = Layout { longest_cm, palette: Palette(price_list) }

  var body: Html = "", y = gap
  for index, review in reviews {
    drawn = panel.draw(review, index + 1, layout)
    body.add(svg.moved_down(y, drawn.shapes))
    y += drawn.height + gap
  }

  svg.document("Stem profiles and cuts", panel.page_width, y, body)
}
