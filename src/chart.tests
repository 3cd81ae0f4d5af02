import ./helpers { pulp, sawlog, stem_of }
import ./stem { Zone }
import ./tree { PieceLength, Tree }

// A 900 cm cylinder, so that a centimeter is a pixel. It's cut into these sawlogs.
fn pine(name: Str, lengths: [PieceLength], zones: [Zone] = []) -> Tree {
  var felled = Tree(name, "pine", stem_of([(0, 200), (900, 200)], zones), [sawlog(), pulp()], 1)
  for length in lengths { felled.cut_log(length, 0) }
  felled
}

fn chart_of(trees: [Tree]) -> Text { draw(review.review_day(trees), [sawlog(), pulp()]) }

// The texts of one class, in the order in which they're drawn.
fn texts(image: Str, class: Str) -> List<Text> {
  image.lines().filter(line => line.starts_with("<text class='{class}'")).map(line => {
    "{(line.cut('>').1 else panic("a tag ends")).trim_suffix("</text>")}"
  })
}

test "both plans are drawn to scale, in their grades' colors, with their sums" {
  // The rot leaves room for just one sawlog, at the top.
  image = chart_of([pine("1", [400, 400], [Zone { kind: "rot", from: 0, to: 395 }])])
  expect image.lines().filter(line => line.starts_with("<rect class='log'")) == [
    "<rect class='log' x='84' y='190' width='400' height='36' fill='#1f6fb2'/>",
    "<rect class='log' x='485' y='190' width='400' height='36' fill='#7b3f98'/>",
    "<rect class='log' x='84' y='232' width='394' height='36' fill='#1f6fb2'/>",
    "<rect class='log' x='479' y='232' width='505' height='36' fill='#7b3f98'/>",
  ]
  expect texts(image, "heading right") == ["€13.81", "€17.98"]
  expect texts(image, "heading right bad") == ["€4.17 lost"]
  expect texts(image, "small quiet right")
    == ["logs 800 + saw 2 + waste 98 cm", "logs 899 + saw 1 + waste 0 cm"]
  expect image.contains("<rect class='reject' x='84' y='190' width='400' ")
  expect texts(image, "bad").size == 1
}

test "a name can't break the picture" {
  image = chart_of([pine("<a>&\u{1}", [])])
  expect texts(image, "heading") == ["1. Stem &lt;a&gt;&amp;\u{fffd}, pine, 900 cm"]
}

test "the shortest and thinnest stem can be drawn" {
  image = chart_of([Tree("1", "pine", stem_of([(0, 0), (1, 0)]), [pulp()], 1)])
  expect texts(image, "heading right good") == ["Nothing lost"]
  expect not image.contains("NaN") and not image.contains("inf")
}
