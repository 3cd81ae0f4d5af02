// Draws the day's chart, with a panel for each tree.
import ./doubts
import ./grade { Grade }
import ./header
import ./palette { Palette }
import ./panel { Layout }
import ./review { Review }
import ./svg

pub type Count = Int where it >= 1

const gap = 12

// `reviews` are in the order of their losses. With `worst`, only so many of them get a panel.
pub fn draw(reviews: [Review], price_list: [Grade], worst: Count? = none) -> Text {
  shown = reviews.first_items(worst else reviews.size)
  longest_cm = shown.map(review => Int(review.tree.stem.length)).max() else panic("a day has trees")
  layout = Layout { longest_cm, palette: Palette(price_list) }

  top = header.draw(reviews, shown.size, layout.palette)
  var body = top.shapes, y = top.height + gap
  for index, review in shown {
    drawn = panel.draw(review, index + 1, doubts.about(review.tree, price_list), layout)
    body.add(svg.moved(0.0, y, drawn.shapes))
    y += drawn.height + gap
  }

  svg.document("Stem profiles and cuts", panel.page_width, y, body)
}
