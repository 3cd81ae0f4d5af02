// What a mill buys, and what it pays for a log.
import json { Json }
import ./profile { Cm, Mm }
import ./stem { Stem, defect_length, volume_mm3 }

pub type Euros = Decimal(2)
pub type Price = Euros where 0 <= it <= 100_000

pub type ListedLengths = List<Cm>
  where it.size > 0 and it[0] > 0 and every i in 1..it.size { it[i - 1] < it[i] },
    "must list at least one length above 0, in rising order"

// A row of a price matrix. It's for tops from `top_mm` up to the next row's, and has a price for
// each of the grade's lengths. A price of 0 means that the mill doesn't buy that size.
pub data PriceRow { top_mm: Mm, eur_per_m3: List<Price> }

pub type PriceRows = List<PriceRow>
  where it.size > 0 and every i in 1..it.size { it[i - 1].top_mm < it[i].top_mm },
    "must have at least one row, in rising order of top_mm"

pub data Grade {
  species: Text,
  name: Text,
  lengths_cm: ListedLengths,
  overlength_cm: Cm = 0,                 // how much longer than a listed length a log may be
  max_diameter_mm: Mm? = none,           // anywhere along the log
  max_defect_cm: Map<Text, Cm> = Map(),  // a kind that isn't listed isn't allowed
  prices: PriceRows,
}
  where prices.all(row => row.eur_per_m3.size == lengths_cm.size),
    "needs one price for each length, in every row of prices"

pub Grade is Json

// The grade's limits, in the words of the spec, for a log that covers start..end.
pub spec fn Grade.accepts(self, stem: Stem, start: Int, end: Int) -> Bool {
  0 <= start < end <= stem.length
    and (any length in @lengths_cm { length <= end - start <= length + @overlength_cm })
    and (every cm in start..=end { stem.diameters[cm] >= @prices[0].top_mm })
    and (every cm in start..=end {
      stem.diameters[cm] <= (@max_diameter_mm else stem.diameters[cm])
    })
    and every zone in stem.zones {
      defect_length(stem.zones, zone.kind, start, end) <= (@max_defect_cm.get(zone.kind) else 0)
    }
}

// The listed price in cents per cubic meter: that of the last length and top that the log reaches.
pub spec fn Grade.listed_price(self, length: Int, top: Int) -> Int {
  column = @lengths_cm.find_last_where(listed => listed <= length) else return 0
  row = @prices.find_last_where(each_row => each_row.top_mm <= top) else return 0
  @prices[row].eur_per_m3[column].units
}

// The cents that the log start..end brings as this grade, or none if the mill wouldn't buy it.
pub spec fn Grade.offer(self, stem: Stem, start: Int, end: Int) -> Int? {
  opaque

  claim if result is not none { @accepts(stem, start, end) }

  if not @accepts(stem, start, end) { return none }
  price = @listed_price(end - start, stem.diameters[end])
  if price == 0 { return none }
  volume_mm3(stem.diameters, start, end) / 1000 * price / 1_000_000
}

// The length is far enough from both ends of some listed length's window. That's `margin`, or half
// the overlength if that's less.
pub spec fn Grade.has_margin(self, length: Int, margin: Int) -> Bool {
  clear = min(margin, @overlength_cm / 2)
  any listed in @lengths_cm {
    length - listed >= clear and listed + @overlength_cm - length >= clear
  }
}

// The shortest log that has the margin in the window of the length at `column`.
pub fn Grade.shortest_in(self, column: Size, margin: Cm) -> Int {
  require column < @lengths_cm.size

  @lengths_cm[column] + @capped_margin(margin)
}

// The longest such log. Those that have the margin in the next window too are left to that one.
pub fn Grade.longest_in(self, column: Size, margin: Cm) -> Int {
  require column < @lengths_cm.size

  longest = @lengths_cm[column] + @overlength_cm - @capped_margin(margin)
  if column + 1 == @lengths_cm.size { return longest }
  min(longest, @shortest_in(column + 1, margin) - 1)
}

// Whether a log of this length has the margin, so that the program may choose it.
pub fn Grade.leaves_margin(self, length: Int, margin: Cm) -> Bool {
  claim result == @has_margin(length, margin)

  clear = @capped_margin(margin)
  @lengths_cm.any(listed => listed + clear <= length <= listed + @overlength_cm - clear)
}

// A narrow window has less room for a margin than was asked for.
fn Grade.capped_margin(self, margin: Cm) -> Int { min(margin, @overlength_cm / 2) }

// The thinnest top that has a price at this length, or none if no top has.
pub fn Grade.thinnest_top(self, length: Int) -> Mm? {
  column = try @lengths_cm.find_last_where(listed => listed <= length)
  @prices.first_where(row => row.eur_per_m3[column] > 0)?.top_mm
}

pub type Miss = wrong_length | too_thin | too_thick | defective | size_not_bought
pub type Appraisal = worth(cents: Int) | misses(Miss)

// Values the log start..end of this stem, rounding down to a cent, or says why it isn't of this
// grade.
pub fn Grade.appraise(self, stem: Stem, start: Cm, end: Cm) -> Appraisal {
  require start <= end <= stem.length
  claim @offer(stem, start, end) == if result is :worth(cents) { some(cents) } else { none }

  length = end - start
  column =
    @lengths_cm.find_last_where(listed => listed <= length) else return :misses(:wrong_length)
  if length - @lengths_cm[column] > @overlength_cm { return :misses(:wrong_length) }

  // A smoothed stem only tapers, so a log is thinnest at its end and thickest at its start.
  top = stem.diameters[end]
  row = @prices.find_last_where(each_row => each_row.top_mm <= top) else return :misses(:too_thin)
  if @max_diameter_mm is some(limit) and stem.diameters[start] > limit {
    return :misses(:too_thick)
  }

  if stem.excess_defect(start, end, @max_defect_cm) is not none { return :misses(:defective) }

  cents_per_m3 = @prices[row].eur_per_m3[column].units
  if cents_per_m3 == 0 { return :misses(:size_not_bought) }
  :worth(stem.volume_cm3(start, end) * cents_per_m3 / 1_000_000)
}
