// A color for each grade. Grades of the same name share one, whatever their species.
import ./grade { Grade }

// These are dark enough for white labels, and the first few differ to color-blind eyes too.
const chosen: List<Text> = [
  "#7b3f98", "#1f6fb2", "#0f7f72", "#a8660a", "#5b6470", "#a8386b", "#5c7a1e", "#3b3f8f",
]

pub data Palette { colors: Map<Text, Text> }

pub fn Palette.new(price_list: [Grade]) -> Palette {
  var colors = Map<Text, Text>()
  for grade in price_list {
    if not colors.has(grade.name) { colors[grade.name] = nth_color(colors.size) }
  }

  Palette { colors }
}

// Steps of the golden angle keep any number of later hues apart.
fn nth_color(n: Int) -> Text {
  if n < chosen.size { chosen[n] } else { "hsl({n * 137 % 360}, 50%, 34%)" }
}

pub fn Palette.color(self, grade: Grade) -> Str {
  @colors.get(grade.name) else panic("the palette was made from the whole price list")
}

test "a long price list has no color twice" {
  expect Set.of(List.filled_by(100, n => nth_color(n))).size == 100
}
