// A stem's diameter along its length, with the branch bumps smoothed out.

// These bounds are beyond any tree on Earth. They keep the arithmetic exact and the tables small.
pub type Cm = Int where 0 <= it <= 15_000
pub type Mm = Int where 0 <= it <= 15_000

// A diameter that was measured `at` centimeters from the butt.
pub data Reading { at: Cm, diameter: Mm }

// The readings run from the butt to the top, and the last one gives the stem's length.
pub type Readings = List<Reading>
  where it.size >= 2 and it[0].at == 0 and every i in 1..it.size { it[i - 1].at < it[i].at }

// A stem only tapers, so a reading that's thicker than one below it is a branch bump.
spec fn is_bump(readings: [Reading], i: Int) -> Bool {
  0 <= i < readings.size and any below in 0..i { readings[below].diameter < readings[i].diameter }
}

// The readings at `low` and `high` are true ones, with nothing but bumps between them.
spec fn are_neighbors(readings: [Reading], low: Int, high: Int) -> Bool {
  0 <= low < high < readings.size
    and not is_bump(readings, low)
    and not is_bump(readings, high)
    and every i in low + 1..high { is_bump(readings, i) }
}

// The reading at `last` is a true one, with nothing but bumps above it.
spec fn is_last_true(readings: [Reading], last: Int) -> Bool {
  0 <= last < readings.size
    and not is_bump(readings, last)
    and every i in last + 1..readings.size { is_bump(readings, i) }
}

// The diameter at `cm` on the straight line between two readings, rounded down.
spec fn on_line(low: Reading, high: Reading, cm: Int) -> Int {
  opaque

  if low.at >= high.at { return low.diameter }
  (low.diameter * (high.at - cm) + high.diameter * (cm - low.at)) / (high.at - low.at)
}

spec fn follows_line(diameters: [Mm], low: Reading, high: Reading) -> Bool {
  high.at < diameters.size
    and every cm in low.at + 1..=high.at { diameters[cm] == on_line(low, high, cm) }
}

// Returns the diameter at each centimeter, from the butt to the top. The bumps are left out, and
// straight lines join the other readings.
pub fn smooth(readings: Readings) -> List<Mm> {
  claim result.size == readings[readings.size - 1].at + 1

  // The stem never widens toward its top, and is never thicker than it was measured to be.
  claim every cm in 1..result.size { result[cm] <= result[cm - 1] }
  claim every reading in readings { result[reading.at] <= reading.diameter }

  // Only the bumps are changed.
  claim every i, reading in readings {
    is_bump(readings, i) or result[reading.at] == reading.diameter
  }

  // A straight line joins each true reading to the next, and the last one goes on to the top.
  claim every high in 0..readings.size {
    every low in 0..high {
      if are_neighbors(readings, low, high) { follows_line(result, readings[low], readings[high]) }
    }
  }

  claim every last, reading in readings {
    if is_last_true(readings, last) {
      every cm in reading.at..result.size { result[cm] == reading.diameter }
    }
  }

  // Smoothing never costs more wood than the thinnest reading does.
  claim any reading in readings {
    every diameter in result { diameter >= reading.diameter }
  }

  var diameters: List<Mm> = [readings[0].diameter]
  spec var kept = 0  // the highest true reading so far
  for next in 1..readings.size {
    invariant 0 <= kept < next and not is_bump(readings, kept)
    invariant every i in kept + 1..next { is_bump(readings, i) }
    invariant diameters.size == readings[kept].at + 1
      and diameters[diameters.size - 1] == readings[kept].diameter
    invariant every high in 0..next {
      every low in 0..high {
        if are_neighbors(readings, low, high) {
          follows_line(diameters, readings[low], readings[high])
        }
      }
    }

    invariant 1 <= diameters.size <= readings[next - 1].at + 1
    invariant every i in 0..next { diameters[diameters.size - 1] <= readings[i].diameter }
    invariant any i in 0..next { diameters[diameters.size - 1] == readings[i].diameter }
    invariant every i in 0..next {
      if readings[i].at < diameters.size { diameters[readings[i].at] <= readings[i].diameter }
    }

    invariant every i in 0..next {
      if not is_bump(readings, i) {
        readings[i].at < diameters.size and diameters[readings[i].at] == readings[i].diameter
      }
    }

    prove every i in 0..next { readings[i].at < readings[next].at }
    reading = readings[next]
    if reading.diameter <= diameters[diameters.size - 1] {
      taper_to(edit diameters, reading)
      prove follows_line(diameters, readings[kept], reading)
      prove every low in 0..next {
        if are_neighbors(readings, low, next) { low == kept }
      }

      spec kept = next
    }
  }

  // If the top is a bump, there's no line to follow, so the last true diameter goes on to the end.
  diameters.grow_to(readings[readings.size - 1].at + 1, diameters[diameters.size - 1])
  diameters
}

// Extends the diameters in a straight line to this reading, rounding down.
fn taper_to(edit diameters: List<Mm>, reading: Reading) {
  require 1 <= diameters.size <= reading.at
  require reading.diameter <= diameters[diameters.size - 1]
  spec from = Reading {
    at: (old diameters).size - 1,
    diameter: (old diameters)[(old diameters).size - 1],
  }

  claim follows_line(diameters, from, reading)
  claim diameters.size == reading.at + 1 and diameters[reading.at] == reading.diameter
  claim every cm in 0..(old diameters).size { diameters[cm] == (old diameters)[cm] }
  claim every cm in (old diameters).size..diameters.size {
    diameters[cm] <= diameters[cm - 1]
      and diameters[cm] <= (old diameters)[(old diameters).size - 1]
  }

  span = reading.at - (diameters.size - 1)
  drop = diameters[diameters.size - 1] - reading.diameter
  for left in reverse 0..span { diameters.push(reading.diameter + drop * left / span) }
}
