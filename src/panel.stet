// Draws one tree: its diameter along its length, and under that a band for each plan.
import markup
import ./causes { Cause, Causes }
import ./page { Block, text_left, text_right }
import ./palette { Palette }
import ./plan { Log }
import ./review { Review }
import ./stem { Stem }
import ./svg { Area, Point }
import ./tree { Tree }
import ./words { euros }

const plot_left = 84.0
const plot_width = 900.0
const plot_top = 56.0
const plot_bottom = 166.0
const band_height = 36.0
const actual_top = 190.0
const suggested_top = 232.0
const height_without_remarks = 282
const remark_height = 18
const small_font = 10.5

// What every panel of a chart shares, so that they can be compared.
pub data Layout { longest_cm: Int, palette: Palette }

fn Layout.x(self, cm: Int) -> F64 { plot_left + plot_width * F64(cm) / F64(@longest_cm) }

fn Layout.area(self, start: Int, end: Int, top: F64, height: F64) -> Area {
  Area { left: @x(start), top, width: @x(end) - @x(start), height }
}

pub fn draw(review: Review, place: Int, doubts: [Text], layout: Layout) -> Block {
  tree = review.tree
  remarks = tree.rejects.map(reject => words.reject_remark(tree, reject)) + doubts
  height = height_without_remarks + remark_height * remarks.size
  var shapes = Html.join([
    svg.rectangle("card", page.card_area(height)),
    svg.text(
      "heading",
      text_left,
      27.0,
      "{place}. Stem {tree.name}, {tree.species}, {tree.stem.length} cm",
    ),
    draw_loss(review.loss),
    draw_causes(review.causes),
    draw_profile(tree.stem, layout),
    draw_length_axis(layout),
    draw_defects(tree.stem, layout),
    draw_band("Cut", tree.logs, tree, actual_top, layout),
    draw_band("Best", review.suggested, tree, suggested_top, layout),
  ])

  for reject in tree.rejects {
    log = tree.logs[reject.log]
    shapes.add(svg.rectangle("reject", layout.area(log.start, log.end, actual_top, band_height)))
  }

  for index, remark in remarks {
    baseline = height_without_remarks + remark_height * index + 6
    shapes.add(svg.text("bad", plot_left, F64(baseline), remark))
  }

  Block { shapes, height }
}

fn draw_loss(cents: Int) -> Html {
  tone = if cents == 0 { "good" } else { "bad" }
  svg.text("heading right {tone}", text_right, 27.0, words.loss(cents))
}

// They go under the loss, beside the profile.
fn draw_causes(causes: Causes) -> Html {
  var shapes: Html = ""
  for line, cause in Cause.all.filter(cause => causes.cents(cause) != 0) {
    wording = "{cause.name} {euros(causes.cents(cause))}"
    shapes.add(svg.text("cause right", text_right, F64(48 + remark_height * line), wording))
  }

  shapes
}

// The logs lie on a gray strip as long as the stem, which shows through where there's waste.
fn draw_band(name: Str, logs: [Log], tree: Tree, top: F64, layout: Layout) -> Html {
  proved require plan.fits(logs, tree.stem.length, tree.kerf)

  var shapes = svg.text("strong", text_left, top + 22.0, name)
  shapes.add(svg.rectangle("waste", layout.area(0, tree.stem.length, top, band_height)))
  for log in logs { shapes.add(draw_log(log, tree, top, layout)) }

  used = plan.lengths(logs, tree.stem.length, tree.kerf)
  shapes.add(svg.text("heading right", text_right, top + 16.0, euros(plan.value(logs))))
  shapes.add(
    svg.text(
      "small quiet right",
      text_right,
      top + 30.0,
      "logs {used.logs} + saw {used.saw_cuts} + waste {used.waste} cm",
    )
  )
  shapes
}

fn draw_log(log: Log, tree: Tree, top: F64, layout: Layout) -> Html {
  grade = tree.grades[log.grade]
  area = layout.area(log.start, log.end, top, band_height)
  var shapes = if log.cents == 0 {
    svg.rectangle("log worthless", area)
  } else {
    svg.rectangle("log", area, layout.palette.color(grade))
  }

  length = log.end - log.start
  top_mm = tree.stem.diameters[log.end]
  price = euros(log.cents)
  shapes.add(label_if_room("strong", area, 15.0, ["{grade.name} {price}", grade.name, price]))
  shapes.add(label_if_room("small", area, 29.0, [
    "{length} cm, top {top_mm} mm",
    "{length} cm",
    "{length}",
  ]))
  svg.with_tooltip("{grade.name}, {log.start}–{log.end} cm, top {top_mm} mm, {price}", shapes)
}

// Writes the first of these wordings that fits on a log.
fn label_if_room(class: Str, log: Area, baseline: F64, wordings: [Text]) -> Html {
  font_size = if class == "small" { small_font } else { 12.0 }
  wording =
    wordings.first_where(each => svg.text_width(each, font_size) + 4.0 <= log.width) else return ""
  svg.text("on-log middle {class}", log.left + log.width / 2.0, log.top + baseline, wording)
}

fn draw_profile(stem: Stem, layout: Layout) -> Html {
  thickest =
    stem.readings.map(reading => Int(reading.diameter)).max() else panic("a stem has readings")
  step = tick_step(thickest, most_ticks: 5)
  highest = max(thickest, 1).round_up(step)

  // The smoothed profile is straight between readings, so it needs no other points.
  smoothed = stem.readings.map(reading => {
    Point { x: layout.x(reading.at), y: y_of(stem.diameters[reading.at], highest) }
  })

  measured = stem.readings.map(reading => {
    Point { x: layout.x(reading.at), y: y_of(reading.diameter, highest) }
  })

  base = [
    Point { x: layout.x(stem.length), y: plot_bottom },
    Point { x: plot_left, y: plot_bottom },
  ]

  var shapes = svg.line("wood", smoothed + base)
  for mm in 0..=highest by step {
    y = y_of(mm, highest)
    shapes.add(svg.line("grid", [
      Point { x: plot_left, y },
      Point { x: plot_left + plot_width, y },
    ]))
    shapes.add(svg.text("tick right", plot_left - 6.0, y + 3.5, "{mm} mm"))
  }

  shapes.add(svg.line("measured", measured))
  shapes.add(svg.line("smoothed", smoothed))
  shapes
}

fn y_of(mm: Int, highest: Int) -> F64 {
  plot_bottom - (plot_bottom - plot_top) * F64(mm) / F64(highest)
}

// Each zone's name goes on the highest line that has room for it.
fn draw_defects(stem: Stem, layout: Layout) -> Html {
  var shapes: Html = "", line_ends = List<F64>()
  for zone in stem.zones.sorted_by(zone => zone.from) {
    area = layout.area(zone.from, zone.to, plot_top, plot_bottom - plot_top)
    shapes.add(
      svg.with_tooltip("{zone.kind}, {zone.from}–{zone.to} cm", svg.rectangle("defect", area))
    )

    line = line_ends.find_where(end => end <= area.left) else line_ends.size
    baseline = plot_top - 4.0 + 14.0 * F64(line)
    if baseline > plot_bottom { continue }  // The tooltip still names it.

    if line == line_ends.size { line_ends.push(0.0) }
    line_ends[line] = area.left + svg.text_width(zone.kind, small_font) + 6.0
    shapes.add(svg.text("small bad", area.left, baseline, zone.kind))
  }

  shapes
}

fn draw_length_axis(layout: Layout) -> Html {
  var shapes: Html = ""
  for meter in 0..=layout.longest_cm / 100 by tick_step(layout.longest_cm / 100, most_ticks: 16) {
    x = layout.x(meter * 100)
    shapes.add(svg.line("grid", [Point { x, y: plot_top }, Point { x, y: plot_bottom + 4.0 }]))
    shapes.add(svg.text("tick middle", x, plot_bottom + 15.0, "{meter} m"))
  }

  shapes
}

// The smallest of 1, 2, 5, 10, 20, … that covers `span` in so many ticks.
fn tick_step(span: Int, most_ticks: Int) -> Int {
  var power = 1
  loop {
    for digit in [1, 2, 5] {
      if digit * power * most_ticks >= span { return digit * power }
    }

    power *= 10
  }
}

test tick_step {
  0, 5      => 1
  250, 5    => 50
  251, 5    => 100
  15_000, 5 => 5000
}
