// Draws the day's chart, with a panel for each tree.
import ./doubts
import ./grade { Grade }
import ./header
import ./page
import ./palette { Palette }
import ./panel { Layout }
import ./review { Count, Review, is_largest_first }
import ./summary
import ./svg
import ./tally { Tally }

const gap = 12

// With `worst`, only so many of the reviews get a panel.
pub fn draw(
  reviews: [Review],
  tallies: [Tally],
  price_list: [Grade],
  worst: Count? = none,
) -> Text {
  proved require is_largest_first(reviews) and tally.agree(tallies, reviews)

  // The panels are drawn in the reviews' order and numbered from 1, and none is left out unasked.
  claim before panel.draw(drawn, place, _, _) {
    place == panel.draw.calls.size + 1
      and place <= reviews.size
      and identical(drawn, reviews[place - 1])
  }

  claim panel.draw.calls.size == min(worst else reviews.size, reviews.size)

  // The totals are those of the whole day.
  claim before header.draw(totaled, _, _) { identical(totaled, reviews) }
  claim before summary.draw_causes(totaled) { identical(totaled, reviews) }
  claim before summary.draw_volumes(totaled, _) { identical(totaled, tallies) }

  shown = reviews.first_items(worst else reviews.size)
  longest_cm = shown.map(review => Int(review.tree.stem.length)).max() else panic("a day has trees")
  layout = Layout { longest_cm, palette: Palette(price_list) }

  top = header.draw(reviews, shown.size, layout.palette)
  var body = top.shapes, y = top.height + gap
  for card in [summary.draw_causes(reviews)] + summary.draw_volumes(tallies, layout.palette) {
    body.add(svg.moved(0.0, y, card.shapes))
    y += card.height + gap
  }

  for index, review in shown {
    drawn = panel.draw(review, index + 1, doubts.about(review.tree, price_list), layout)
    body.add(svg.moved(0.0, y, drawn.shapes))
    y += drawn.height + gap
  }

  svg.document("Stem profiles and cuts", page.width, y, body)
}
