// A felled tree, and what can be measured on any stretch of it.
import ./profile { Cm, Mm, Readings }

// A stretch that has some kind of defect, such as rot. It covers the centimeters in from..to.
pub data Zone { kind: Text, from: Cm, to: Cm }

// How many centimeters of start..end have this kind of defect. Overlapping zones count once.
pub spec fn defect_length(zones: [Zone], kind: Str, start: Int, end: Int) -> Int {
  range_list(start, end)
    .count(cm => zones.any(zone => zone.kind == kind and zone.from <= cm < zone.to))
}

// One kind of defect, with a running count of the centimeters that have it.
type Defect { kind: Text, running_cm: List<Int> }

spec fn Defect.is_count_of(self, zones: [Zone], length: Int) -> Bool {
  @running_cm.size == length + 1
    and every cm in 0..=length { @running_cm[cm] == defect_length(zones, @kind, 0, cm) }
}

fn count_defect(zones: [Zone], kind: Str, length: Cm) -> Defect {
  claim result.kind == kind and result.is_count_of(zones, length)

  var running_cm: List<Int> = [0]
  for cm in 0..length {
    is_affected = zones.any(zone => zone.kind == kind and zone.from <= cm < zone.to)
    running_cm.push(running_cm[cm] + Int(is_affected))
  }

  Defect { kind, running_cm }
}

// The cubic millimeters in the centimeter above `cm`, which is a cut cone. 355/113 stands for π.
pub spec fn slice_mm3(diameters: [Mm], cm: Int) -> Int {
  a = diameters.get(cm) else return 0
  b = diameters.get(cm + 1) else return 0
  (a * a + a * b + b * b) * 10 * 355 / (113 * 12)
}

pub spec fn volume_mm3(diameters: [Mm], start: Int, end: Int) -> Int {
  range_list(start, end).sum(cm => slice_mm3(diameters, cm))
}

fn running_volumes(diameters: [Mm]) -> List<Int> {
  require diameters.size > 0
  claim result.size == diameters.size
  claim every end, volume in result { volume == volume_mm3(diameters, 0, end) }

  var volumes: List<Int> = [0]
  for cm in 0..diameters.size - 1 {
    a = diameters[cm]
    b = diameters[cm + 1]
    volumes.push(volumes[cm] + (a * a + a * b + b * b) * 10 * 355 / (113 * 12))
  }

  volumes
}

// The running totals let the search measure any log in a few steps.
pub type Stem {
  pub readonly length: Cm,
  pub readonly readings: Readings,
  pub readonly zones: List<Zone>,
  pub readonly diameters: List<Mm>,  // smoothed, at each of 0..=length
  running_mm3: List<Int>,
  defects: List<Defect>,
}
  claim @length == @readings[@readings.size - 1].at
  claim every reading in @readings { reading.at <= @length }
  claim @diameters.size == @length + 1 and @diameters == profile.smooth(@readings)
  claim every cm in 1..@diameters.size { @diameters[cm] <= @diameters[cm - 1] }
  claim @running_mm3.size == @length + 1
  claim every end, volume in @running_mm3 { volume == volume_mm3(@diameters, 0, end) }
  claim every defect in @defects { defect.is_count_of(@zones, @length) }
  claim every zone in @zones {
    any defect in @defects { defect.kind == zone.kind }
  }

pub fn Stem.new(readings: Readings, zones: [Zone] = []) -> Stem {
  claim result.readings == readings and result.zones == zones

  length = readings[readings.size - 1].at
  diameters = profile.smooth(readings)
  var defects = List<Defect>()
  for zone in zones {
    if not defects.any(defect => defect.kind == zone.kind) {
      defects.push(count_defect(zones, zone.kind, length))
    }
  }

  Stem { length, readings, zones, running_mm3: running_volumes(diameters), diameters, defects }
}

// The solid volume of start..end, rounded down to a cubic centimeter.
pub fn Stem.volume_cm3(self, start: Cm, end: Cm) -> Int {
  require start <= end <= @length
  claim result == volume_mm3(@diameters, start, end) / 1000

  (@running_mm3[end] - @running_mm3[start]) / 1000
}

// Returns a kind of defect of which start..end has more centimeters than `limits` allows. A kind
// that isn't listed there isn't allowed at all. It's inline, since the search asks it of every log.
pub inline fn Stem.excess_defect(self, start: Cm, end: Cm, limits: Map<Text, Cm>) -> Str? {
  require start <= end <= @length
  claim (result is none) == every zone in @zones {
    defect_length(@zones, zone.kind, start, end) <= (limits.get(zone.kind) else 0)
  }

  for defect in @defects {
    affected = defect.running_cm[end] - defect.running_cm[start]
    prove affected == defect_length(@zones, defect.kind, start, end)
    prove if affected > 0 {
      any zone in @zones { zone.kind == defect.kind }
    }

    if affected > 0 and affected > (limits.get(defect.kind) else 0) { return defect.kind }
  }

  none
}
