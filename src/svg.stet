// The few SVG shapes that the chart is made of. Their looks are in chart_style.html.
import markup
import unicode

pub data Point { x: F64, y: F64 }
pub data Area { left: F64, top: F64, width: F64, height: F64 }

const style: Html = embed "chart_style.html"

pub fn document(title: Str, width: Int, height: Int, body: Html) -> Text {
  image: Html = """
    <svg xmlns="http://www.w3.org/2000/svg" width="{width}" height="{height}" viewBox="0 0 {width} {height}">
    <title>{title}</title>
    {style}<rect class="page" width="{width}" height="{height}"/>
    {body}</svg>

    """
  image.xml()
}

pub fn moved(right: F64, down: Int, body: Html) -> Html {
  "<g transform='translate({pixels(right)} {down})'>\n{body}</g>\n"
}

pub fn with_tooltip(words: Str, body: Html) -> Html { "<g><title>{words}</title>\n{body}</g>\n" }

// A generous guess at how wide some words are in the usual font. Only a viewer can tell.
pub fn text_width(words: Str, font_size: F64 = 12.0) -> F64 {
  0.53 * font_size * F64(unicode.display_width(words))
}

pub fn text(class: Str, x: F64, y: F64, words: Str) -> Html {
  "<text class='{class}' x='{pixels(x)}' y='{pixels(y)}'>{words}</text>\n"
}

pub fn rectangle(class: Str, area: Area, fill: Str? = none) -> Html {
  "<rect class='{class}' x='{pixels(area.left)}' y='{pixels(area.top)}' width='{pixels(area.width)}' height='{pixels(area.height)}' fill='{fill}'/>\n"
}

pub fn line(class: Str, points: [Point]) -> Html {
  listed = points.map(point => "{pixels(point.x)},{pixels(point.y)}").join(" ")
  "<polyline class='{class}' points='{listed}'/>\n"
}

fn pixels(length: F64) -> Text { length.to_fixed(1).trim_suffix(".0") }
