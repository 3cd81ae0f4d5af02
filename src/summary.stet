// Draws the cards above the panels, which cover the whole day.
import markup
import ./causes { Cause }
import ./panel { Panel, text_left }
import ./review { Review }
import ./svg { Area }
import ./words { euros, share }

const rows_top = 42
const bar_height = 13
const bars_right = 980.0  // This leaves room for the longest bar's label.

const cause_height = 22
const meanings_left = 100.0
const cause_bars_left = 420.0

pub fn draw_causes(reviews: [Review]) -> Panel {
  loss = reviews.sum(review => review.loss)
  var shapes: Html = "", y = rows_top
  for cause in Cause.all {
    cents = reviews.sum(review => review.causes.cents(cause))
    shapes.add(svg.moved(0.0, y, Html.join([
      svg.text("strong", text_left, 11.0, cause.name),
      svg.text("quiet", meanings_left, 11.0, meaning(cause)),
      draw_bar("loss", cause_bars_left, cents, loss, "{euros(cents)}{share(cents, loss)}"),
    ])))
    y += cause_height
  }

  on_card("The day's loss by cause", shapes, y)
}

table meaning(cause: Cause) -> Str {
  :grade   => "valid logs that also meet a dearer grade"
  :waste   => "logs that could be cut from the wood outside them all"
  :rejects => "what the rejects' wood adds, if it's cut anew"
  :lengths => "what the whole stem adds, if it's cut anew"
}

fn on_card(title: Str, rows: Html, rows_bottom: Int) -> Panel {
  height = rows_bottom + 6
  shapes = Html.join([
    svg.rectangle("summary", panel.card_area(height)),
    svg.text("summary-title", text_left, 27.0, title),
    rows,
  ])
  Panel { shapes, height }
}

// A bar of `full` would reach all the way to the right. The label follows the bar, so that it can
// be read however short that is.
fn draw_bar(class: Str, left: F64, amount: Int, full: Int, label: Str, fill: Str? = none) -> Html {
  width = if full == 0 { 0.0 } else { (bars_right - left) * F64(amount) / F64(full) }
  Html.join([
    svg.rectangle("bar {class}", Area { left, top: 0.0, width, height: F64(bar_height) }, fill),
    svg.text("bar-label", left + width + 6.0, 11.0, label),
  ])
}
