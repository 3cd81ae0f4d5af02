import ./helpers { pulp, stem_of }
import ./tree { Tree }

test Style.cell {
  :commas, "a,b"       => `"a,b"`
  :commas, "a;b"       => "a;b"
  :semicolons, "a,b"   => "a,b"
  :semicolons, "a;b"   => `"a;b"`
  :commas, `6" log`    => `"6"" log"`
  :commas, "a\nb"      => "\"a\nb\""
  :commas, "a\rb"      => "\"a\rb\""
  :commas, "\u{feff}a" => "\u{feff}a"
  :commas, "=1 'a'"    => "=1 'a'"
}

test Style.euros {
  :commas, 5               => "0.05"
  :commas, 123_456_700     => "1234567.00"
  :semicolons, 123_456_789 => "1234567,89"
}

test "any name is read back as it was written" (name: Text, style: Style) {
  reviews = review.review_day([Tree(name, "pine", stem_of([(0, 200), (1, 200)]), [pulp()], 1)])
  rows = csv.rows(stems(reviews, none, style), if style == :commas { ',' } else { ';' })
  expect rows.map(row => row.size) == [9, 9] and rows[1][0] == name
}
