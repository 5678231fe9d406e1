// Recognizes a change of units, by trying to undo each common one.
import math { pi }
import ./baseline { Baseline }
import ./records { Figures }

// A reading of x in the first unit is `x * factor + offset` in the second.
table Pair   | from: Str    | to: Str       | factor: F64 | offset: F64 {
  fahrenheit | "Celsius"    | "Fahrenheit"  | 1.8         | 32.0
  kelvin     | "Celsius"    | "kelvins"     | 1.0         | 273.15
  absolute   | "kelvins"    | "Fahrenheit"  | 1.8         | -459.67
  feet       | "meters"     | "feet"        | 3.28084     | 0.0
  miles      | "miles"      | "kilometers"  | 1.609344    | 0.0
  inches     | "inches"     | "centimeters" | 2.54        | 0.0
  rainfall   | "inches"     | "millimeters" | 25.4        | 0.0
  pounds     | "kilograms"  | "pounds"      | 2.204623    | 0.0
  gallons    | "US gallons" | "liters"      | 3.785412    | 0.0
  speed      | "m/s"        | "km/h"        | 3.6         | 0.0
  knots      | "m/s"        | "knots"       | 1.943844    | 0.0
  psi        | "psi"        | "kPa"         | 6.894757    | 0.0
  mercury    | "inHg"       | "hPa"         | 33.86389    | 0.0
  degrees    | "radians"    | "degrees"     | 180.0 / pi  | 0.0
}

// Changes that many units share: metric prefixes, percentages, and minutes and hours.
const plain_factors = [10, 60, 100, 1000, 3600, 1_000_000, 1_000_000_000]

// What a change is called, and how it maps a reading.
pub data Change { wording: Text, factor: F64, offset: F64 = 0.0 }

fn all_changes() -> List<Change> {
  var all = List<Change>()
  for n in plain_factors {
    all.push(Change { wording: "{n.with_commas()} times the usual values", factor: F64(n) })
    all.push(Change {
      wording: "the usual values divided by {n.with_commas()}",
      factor: 1.0 / F64(n),
    })
  }

  for pair in Pair.all {
    all.push(Change {
      wording: "{pair.to} in place of {pair.from}",
      factor: pair.factor,
      offset: pair.offset,
    })

    all.push(Change {
      wording: "{pair.from} in place of {pair.to}",
      factor: 1.0 / pair.factor,
      offset: -pair.offset / pair.factor,
    })
  }

  all
}

const changes = all_changes()

fn Change.undo(self, today: Figures) -> Figures {
  Figures {
    ..today,
    low: (today.low - @offset) / @factor,
    high: (today.high - @offset) / @factor,
    mean: (today.mean - @offset) / @factor,
    spread: today.spread / @factor,
  }
}

// The change that best explains why the mean or the spread has drifted, if any does.
pub fn explanation(today: Figures, normal: Baseline) -> Change? {
  if normal.allows_mean(today) and normal.allows_spread(today) { return none }

  fitting = changes.filter(change => fits(change.undo(today), today, normal))
  fitting.min_by(change => {
    undone = change.undo(today)
    relative_gap(undone.mean, normal.mean.center, normal.spread.center) + spread_gap(undone, normal)
  })
}

fn fits(undone: Figures, today: Figures, normal: Baseline) -> Bool {
  // A mere shift can look like a factor, until you see that the spread didn't change with it.
  if spread_gap(undone, normal) > spread_gap(today, normal) { return false }

  // One wild row can move the mean and the spread as a factor would, but not the range.
  (least, most) = normal.limits(undone)
  normal.allows_mean(undone)
    and normal.allows_spread(undone)
    and least <= undone.low
    and undone.high <= most
}

fn spread_gap(day: Figures, normal: Baseline) -> F64 {
  relative_gap(day.spread, normal.spread.center)
}

// From 0 to 1, and the same for half as for double. `noise` damps it for numbers that are near 0.
fn relative_gap(a: F64, b: F64, noise: F64 = 0.0) -> F64 {
  if a == b { 0.0 } else { (a - b).abs() / (a.abs() + b.abs() + noise) }
}
