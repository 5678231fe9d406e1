import random
import ./cell
import ./judge
import ./lookup
import ./samples { Source, field_of, file_of }

// Judges a day from the source, after `spoil` has had each cell and its place.
fn kinds(source: Source, days: Int, spoil: fn(Int, F64) -> F64) -> List<Kind> {
  var rng = random.new(days)
  earlier = source.history(edit rng, days, 1000)
  healthy = source.day(edit rng, 1000)
  values = List.filled_by(healthy.size, at => spoil(at, healthy[at]))
  found = judge.complaints(file_of(values), earlier)
  for each in found {
    expect each.evidence is :cells(wanted)
      and List.filled_by(values.size, at => wanted.matches(values[at], at + 2)).has(true)
  }

  found.map(each => each.kind)
}

test "a month of healthy files is accepted" {
  (source, rows) = (each(Source.all), each(300, 2000))
  var rng = random.new(rows), earlier = source.history(edit rng, 0, rows)
  for _ in 0..35 {
    today = file_of(source.day(edit rng, rows))
    expect judge.complaints(today, earlier) == []
    earlier.add(today.into_record())
  }
}

test "a slow seasonal change is followed" {
  var rng = random.new(1), earlier = samples.history_of([])
  for day in 0..120 {
    today = file_of(Source.temperature.day(edit rng, 300).map(x => x + 0.2 * F64(day)))
    expect judge.complaints(today, earlier) == []
    earlier.add(today.into_record())
  }
}

test "a mean that shifts is a complaint" {
  shift = each(-6.0, 6.0, 1000.0)
  expect kinds(:temperature, 20, (_, x) => x + shift) == [:mean]
  expect kinds(:constant, 1, (_, _) => 0.11) == [:mean]
}

test "a short history allows a mean to drift further" {
  expect kinds(:temperature, 1, (_, x) => x + 6.0) == []
  expect kinds(:temperature, 1, (_, x) => x + 12.0) == [:mean]
}

test "a wider or narrower spread is a complaint" {
  factor = each(0.5, 1.7)
  expect kinds(:temperature, 20, (_, x) => 12.0 + factor * (x - 12.0)) == [:spread]
}

test "a mirrored skew is a complaint" { expect kinds(:wind, 20, (_, x) => 6.2 - x) == [:skew] }

test "one wild row is an outlier, however far it drags the mean" {
  wild = each(200.0, -200.0, 1e9, F64.max_value())
  expect kinds(:temperature, each(1, 20), (at, x) => if at == 500 { wild } else { x })
    == [:outliers]
}

test "-9999 is a placeholder among readings from 0 to 50,000" {
  readings = List.filled_by(1000, at => 50.0 * F64(at))
  found = judge.complaints(file_of(readings + [-9999.0]), samples.history_of([file_of(readings)]))
  expect found.map(about => about.kind) == [:placeholder]
}

test "a value that sticks for a while is caught, even at the usual mean" {
  (source, days) = (each(Source.temperature, :wind, :gappy), each(1, 20))
  usual_value = match source {
    :temperature => 12.0
    :wind => 3.0
    else => 50.0
  }

  end = each(460, 1000)
  expect kinds(source, days, (at, x) => if 400 <= at < end and not x.is_nan() {
    usual_value
  } else {
    x
  }) == [:stuck]
}

test "a run of nine isn't stuck" {
  expect kinds(:wind, 20, (at, x) => if at < 9 { 3.0 } else { x }) == []
  expect kinds(:wind, 20, (at, x) => if at < 10 { 3.0 } else { x }) == [:stuck]
}

test "a constant field isn't stuck in a larger file" {
  earlier = samples.history_of([file_of(List.filled(100, 5.0))])
  expect judge.complaints(file_of(List.filled(1000, 5.0)), earlier) == []
}

test "changed units are one complaint, though every figure moves" {
  expect kinds(:temperature, each(1, 20), (_, x) => 1.8 * x + 32.0) == [:units]
  expect kinds(each(Source.all), each(1, 20), (_, x) => 1000.0 * x) == [:units]
}

test "latencies in seconds in place of milliseconds are changed units" {
  expect kinds(:latency, 30, (_, x) => x / 1000.0) == [:units]
}

test "a metric prefix is caught either way, in any kind of field, size of file and length of history" {
  (source, rows, days) = (each(Source.all), each(24, 96, 1000), each(1, 5, 30))
  var rng = random.new(rows + days)
  earlier = source.history(edit rng, days, rows)
  healthy = source.day(edit rng, rows)
  expect judge.complaints(file_of(healthy), earlier) == []

  // Zeros are the same in every unit, and so give nothing to go by.
  if healthy.all(x => x == 0.0)
      or lookup.field_past(earlier.accepted, "x").all(day => day.ordinary?.high == 0.0) {
    return
  }

  for factor in [1e-6, 1e-3, 1e3, 1e6] {
    expect judge.complaints(file_of(healthy.map(x => x * factor)), earlier) != []
  }
}

// A file so large that sampling adds nothing to a limit.
const steady = Figures {
  count: 1_000_000_000_000,
  low: 60.0,
  high: 140.0,
  mean: 100.0,
  spread: 10.0,
  skew: 0.0,
}

// `moved` makes a file that has gone this fraction of the way to a limit.
fn expect_limit(kind: Kind, past: [Figures], moved: fn(F64) -> Figures) {
  expect complaint_about("x", moved(0.99), past) is none
  expect complaint_about("x", moved(1.01), past)?.kind == kind
}

test "each limit for drift is where NOTES.md puts it, on both sides" {
  (days, widening) = each((1, 3.0), (2, 2.0), (20, 1.1))
  (past, step) = (List.filled(days, steady), each(-1.0, 1.0) * widening)
  expect_limit(:mean, past, part => Figures { ..steady, mean: 100.0 + 5.0 * step * part })
  expect_limit(:spread, past, part => Figures {
    ..steady,
    spread: 10.0 * F64(1.25).pow(step * part),
  })

  expect_limit(:skew, past, part => Figures { ..steady, skew: 0.5 * step * part })
  expect_limit(:outliers, past, part => Figures { ..steady, low: 60.0 - 80.0 * widening * part })
  expect_limit(:outliers, past, part => Figures { ..steady, high: 140.0 + 80.0 * widening * part })

  skewed = List.filled(days, Figures { ..steady, skew: 4.0 })
  expect_limit(:skew, skewed, part => Figures { ..steady, skew: 4.0 + 2.0 * step * part })
}

test "a mean may move by four of its own standard deviations" {
  past =
    List.filled_by(20, day => Figures { ..steady, mean: if day % 2 == 0 { 98.0 } else { 102.0 } })
  expect_limit(:mean, past, part => Figures { ..steady, mean: 100.0 + 8.0 * part })
}

test "however much a spread varies, it can't fall far below the narrowest, except to 0" {
  past = List.filled_by(20, day => Figures { ..steady, spread: 10.0 * F64(day % 3) })
  expect_limit(:spread, past, part => Figures {
    ..steady,
    spread: 10.0 / F64(1.25).pow(2.2 * part),
  })

  expect complaint_about("x", Figures { ..steady, spread: 0.0 }, past) is none
}

// Which of these cells the complaint about such a file would show.
fn shown(today: Figures, cells: [F64]) -> List<F64> {
  some(:cells(wanted)) =
    complaint_about("x", today, List.filled(20, steady))?.evidence else panic("it has drifted")
  cells.filter(value => wanted.matches(value, 2))
}

test "the rows that are shown are those on the side that has drifted" {
  cells = [60.0, 75.0, 85.0, 100.0, 115.0, 125.0, 140.0, cell.missing, cell.text]
  expect shown(Figures { ..steady, mean: 110.0 }, cells) == [125.0, 140.0]
  expect shown(Figures { ..steady, mean: 90.0 }, cells) == [60.0, 75.0]
  expect shown(Figures { ..steady, spread: 15.0 }, cells) == [140.0]
  expect shown(Figures { ..steady, spread: 15.0, skew: -0.1 }, cells) == [60.0]
  expect shown(Figures { ..steady, skew: 1.0 }, cells) == [125.0, 140.0]
  expect shown(Figures { ..steady, skew: -1.0 }, cells) == [60.0, 75.0]
}

test "only outliers are shown as outliers, and no placeholder is" {
  cells = [-500.0, 0.0, 100.0, 200.0, 500.0, 9999.0, cell.missing, cell.text]
  expect shown(Figures { ..steady, low: -500.0, high: 500.0 }, cells) == [-500.0, 500.0]
}

test "a complaint of changed units shows just the readings that the change has moved" (seed: u32) {
  var rng = random.new(seed)
  (factor, offset) =
    each((1000.0, 0.0), (0.001, 0.0), (25.4, 0.0), (1.0 / 25.4, 0.0), (1.0, 273.15))
  (share_of_zeros, level) = (0.1 + 0.7 * rng.float(), [-20.0, 0.0, 20.0][rng.below(3)])
  usual =
    List.filled_by(500, _ => if rng.chance(share_of_zeros) { 0.0 } else { level + rng.normal() })
  others = [cell.missing, cell.text, 9999.0]

  // Either one may be in the history, so a 0 can also be what a reading has become.
  for (was, now) in [
    (usual, usual.map(x => x * factor + offset)),
    (usual.map(x => x * factor + offset), usual),
  ] {
    (some(today), some(past)) =
      (field_of(now).kept.ordinary, field_of(was).kept.ordinary) else panic("there are numbers")
    some(Complaint { kind: :units, evidence: :cells(wanted), .. }) =
      complaint_about("x", today, [past]) else panic("it's the units")
    for at, value in now { expect wanted.matches(value, at + 2) == (value != was[at]) }
    expect not others.any(value => wanted.matches(value, 2))
  }
}
