// Draws the day's chart, with a panel for each tree.
import markup
import ./panel { Layout }
import ./review { Review }
import ./svg

const gap = 12

pub fn draw(reviews: [Review]) -> Text {
  longest_cm =
    reviews.map(review => Int(review.tree.stem.length)).max() else panic("a day has trees")
  layout = Layout { longest_cm }

  var body: Html = "", y = gap
  for index, review in reviews {
    body.add(svg.moved_down(y, panel.draw(review, index + 1, layout)))
    y += panel.height + gap
  }

  svg.document("Stem profiles and cuts", panel.page_width, y, body)
}
