// Each limit that NOTES.md gives for odd cells, from both sides.
import math { tau }
import random
import system { FakeDisk }
import ./cell
import ./delivery { DeliveredField }
import ./export
import ./groups { Groups }
import ./profile { Profile }
import ./records { Figures }
import ./runs { Longest, Run }
import ./samples { field_of }

// In a file of this many cells, sampling adds nothing to a limit.
const huge = 1_000_000_000_000

// A field of air pressures, among which 999 is a real value.
fn pressures(cells: Size, missing: Size = 0, nines: Size = 0, run: Size = 1) -> DeliveredField {
  numbers = cells - missing
  longest = Run { value: 1000.0, length: run, row: 50 }
  kept = Field {
    numbers,
    missing,
    text: 0,
    runs: Longest { overall: longest, ordinary: longest, nonzero: longest },
    placeholders: if nines > 0 { [Sighting { value: 999.0, count: nines }] } else { [] },
    ordinary: Figures {
      count: numbers - nines,
      low: 980.0,
      high: 1020.0,
      mean: 1000.0,
      spread: 8.0,
      skew: 0.0,
    },
  }

  DeliveredField { kept, neighbors: Neighbors.empty() }
}

fn drawn(today: DeliveredField, past: [DeliveredField]) -> List<Complaint> {
  complaints("x", today.kept, today.neighbors, past.map(day => day.kept), fewest_odd_cells: 1)
}

fn kinds(today: DeliveredField, earlier: DeliveredField) -> List<Kind> {
  drawn(today, [earlier]).map(about => about.kind)
}

test "a share may double and gain a point, or go halfway to all" {
  (usual_share, limit) = each((0, 10), (100, 210), (800, 900))  // In thousandths.
  thousandth = huge / 1000
  earlier = pressures(huge, missing: usual_share * thousandth)
  expect kinds(pressures(huge, missing: (limit - 1) * thousandth), earlier) == []
  expect kinds(pressures(huge, missing: (limit + 1) * thousandth), earlier) == [:missing]
}

test "a placeholder among real values needs five rows, and five times its usual share" {
  expect kinds(pressures(100, nines: 4), pressures(huge)) == []
  expect kinds(pressures(100, nines: 5), pressures(huge)) == [:placeholder]

  earlier = pressures(1_000_000, nines: 20_000)
  expect kinds(pressures(1_000_000, nines: 99_000), earlier) == []
  expect kinds(pressures(1_000_000, nines: 101_000), earlier) == [:placeholder]
}

// Readings that start this far from `value`, and go on away from it for `width`.
fn readings_beyond(value: F64, gap: F64, width: F64) -> List<F64> {
  List.filled_by(100, at => value + gap + width * F64(at) / 101.0)
}

test "one placeholder that's well outside a field's range is caught, however wide that range is" {
  value = each(-99.0, 999.0, -999.9, 9999.0, -9999.0, -32_768.0, 65_535.0, 2_147_483_647.0)
  size = value.abs() * each(-1.0, 1.0)
  readings = readings_beyond(value, size * each(0.11, 1.0, 7.0), size * each(0.01, 1.0, 1000.0))
  past = List.filled(each(0, 30), field_of(readings))
  expect drawn(field_of(readings + [value]), past).map(about => about.evidence)
    == [:cells(:equal(value))]
}

test "a placeholder that's just outside a wide range may be a real reading" {
  side = each(-1.0, 1.0)
  readings = readings_beyond(999.0, 90.0 * side, 900.0 * side)
  expect kinds(field_of(readings + [999.0]), field_of(readings)) == []
}

test "a stuck run is four times as long as any before" {
  expect kinds(pressures(1000, run: 19), pressures(1000, run: 5)) == []
  expect kinds(pressures(1000, run: 20), pressures(1000, run: 5)) == [:stuck]
}

test "a field that once kept a value for a quarter of a file is never stuck" {
  expect kinds(pressures(1000, run: 1000), pressures(1000, run: 249)) == [:stuck]
  expect kinds(pressures(1000, run: 1000), pressures(1000, run: 250)) == []
}

test "a field that always has few readings, and keeps its value through them, isn't stuck" {
  expect kinds(pressures(1000, missing: 985, run: 15), pressures(1000, missing: 997, run: 3)) == []
}

test "a sensor that gave three readings on its first day can still stick" {
  past = [pressures(1000, missing: 997)] + List.filled(20, pressures(1000))
  expect drawn(pressures(1000, run: 300), past).map(about => about.kind) == [:stuck]
}

test "no day with a handful of readings hides a stuck value, wherever it is in the history" {
  (readings, cells) = (each(0..10), each(10, 1000))
  run = each(1..=max(readings, 1))
  values =
    List.filled_by(cells, at => if at < readings { F64(max(at, run - 1)) } else { cell.missing })
  today = pressures(1000, run: 300)
  if run == 1 and readings > 0 { expect kinds(today, field_of(values)) == [:stuck] }

  var past = List.filled(each(1, 29), pressures(1000))
  past.insert(each(0, past.size), field_of(values))
  expect drawn(today, past).map(about => about.kind) == [:stuck]
}

test "a stuck value is shown from where its run starts" {
  :cells(wanted) =
    drawn(pressures(1000, run: 20), [pressures(1000)])[0].evidence else panic("it's about cells")
  expect wanted.matches(1000.0, 50)
  expect not wanted.matches(1000.0, 49) and not wanted.matches(1001.0, 50)
}

// A hundred readings that all differ, but for a run of 15.2, with an outage before or after them.
fn day_with(run: Size, outage: [F64] = [], is_outage_first: Bool = false) -> DeliveredField {
  readings = List.filled_by(100, at => if at < run { 15.2 } else { F64(at) })
  field_of(if is_outage_first { outage + readings } else { readings + outage })
}

fn stuck_details(today: DeliveredField, past: [DeliveredField]) -> List<Text> {
  drawn(today, past).filter(about => about.kind is :stuck).map(about => about.detail)
}

test "no run of placeholders, today or in the history, hides a stuck reading" {
  placeholder = each(-9999.0, 999.9, 65_535.0)
  (record, run) = each((1, 10), (5, 20))
  var past = List.filled(each(0, 10), day_with(1))
  earlier = day_with(record, List.filled(each(0, 6, 40, 500), placeholder), each(false, true))
  past.insert(each(0, past.size), earlier)

  (outage, is_first) = (List.filled(each(0, run, 30, 5000), placeholder), each(false, true))
  row = 2 + if is_first { outage.size } else { 0 }
  expect stuck_details(day_with(run, outage, is_first), past) == [
    "15.2 comes {run} times running from row {row}, and no accepted file had a run above {record}",
  ]
  expect not stuck_details(day_with(run - 1, outage, is_first), past)
    .any(detail => detail.starts_with("15.2"))
}

// 999 is among the real values, and is common, so only a run of it can be a complaint.
fn with_runs(longest: Longest) -> DeliveredField {
  var field = pressures(1000, nines: 300)
  field.kept.runs = longest
  field
}

fn run_of_nines(length: Size, hidden: Size? = none) -> DeliveredField {
  ordinary = hidden.map(run => Run { value: 1000.0, length: run, row: 500 })
  with_runs(Longest { overall: Run { value: 999.0, length, row: 2 }, ordinary, nonzero: ordinary })
}

test "a placeholder's run is measured against both ordinary runs and placeholders'" {
  earlier = each(pressures(1000, nines: 300, run: 5), run_of_nines(5, hidden: 1), run_of_nines(5))
  expect kinds(run_of_nines(19, hidden: 1), earlier) == []
  expect kinds(run_of_nines(20, hidden: 1), earlier) == [:stuck]
}

test "if an ordinary value and a placeholder are both stuck, the ordinary one is named" {
  past = [run_of_nines(2, hidden: 1)]
  expect stuck_details(run_of_nines(50, hidden: 9), past)
    == ["999 comes 50 times running from row 2, and no accepted file had a run above 2"]
  expect stuck_details(run_of_nines(50, hidden: 10), past)
    == ["1000 comes 10 times running from row 500, and no accepted file had a run above 1"]
}

test "the check for stuck values passes over a file saved with only a placeholder's run" {
  (saved, today) = (run_of_nines(each(2, 120, 300)), pressures(1000, run: 12))
  expect stuck_details(today, [saved]) == []
  expect stuck_details(today, [saved, pressures(1000, run: 4)]) == []
  expect stuck_details(today, [saved, pressures(1000, run: 3)])
    == ["1000 comes 12 times running from row 50, and no accepted file had a run above 3"]
}

// Readings that never come over `record` times running, with stretches of zeros, outages and gaps
// between them. The first reading comes just that often.
fn resting_day(edit rng: random.Rng, record: Int) -> List<F64> {
  var values = List<F64>()
  rests = [0.0, 0.0, -0.0, -9999.0, cell.missing]
  for at in 0..30 {
    if rng.chance(0.2) {
      values.append(List.filled(1 + rng.below(1 << rng.below(9)), rests[rng.below(rests.size)]))
    }

    values.append(List.filled(if at == 0 { record } else { 1 + rng.below(record) }, F64(at + 1)))
  }

  values
}

test "no run of zeros, today or in the history, hides another stuck reading" (seed: u32) {
  var rng = random.new(seed)
  record = 1 + rng.below(5)
  var past = List.filled_by(1 + rng.below(4), _ => field_of(resting_day(edit rng, record)))
  if rng.chance(0.3) { past.push(field_of(List.filled(1 + rng.below(500), 0.0))) }
  night = List.filled(rng.below(300), 0.0)
  (before, after) = (resting_day(edit rng, record), night + resting_day(edit rng, record))
  (value, length) = ([312.4, -0.5, 5e-324][rng.below(3)], max(10, 4 * record))

  // Today's zeros may be stuck themselves, and are then the ones that are named.
  today = field_of(before + List.filled(length, value) + after)
  expect stuck_details(today, past) is [detail]
    and (detail.starts_with("{value} comes {length} times running from row {before.size + 2},")
      or detail.trim_prefix("-").starts_with("0 comes"))

  // A 0 ends a run, so two shorter ones don't add up.
  shorter = List.filled(length - 1, value)
  expect not stuck_details(field_of(before + shorter + [0.0] + shorter + after), past)
    .any(each => each.starts_with("{value} comes"))
}

fn night(length: Size) -> List<F64> { List.filled(length, 0.0) }

test "a complaint only says that zeros were left out if that's what it took" {
  expect stuck_details(day_with(12, night(5)), [day_with(2, night(3))])
    == ["15.2 comes 12 times running from row 2, and no accepted file had a run above 3"]
  expect stuck_details(day_with(11, night(5)), [day_with(2, night(3))]) == [
    "15.2 comes 11 times running from row 2, and no accepted file had a run above 2, except of 0",
  ]
  expect stuck_details(day_with(11, night(12)), [day_with(2, night(3))])
    == ["0 comes 12 times running from row 102, and no accepted file had a run above 3"]
}

test "a reading that's stuck beside zeros is named ahead of a placeholder's run" {
  (zeros, reading) =
    (Run { value: 0.0, length: 5, row: 2 }, Run { value: 1000.0, length: 1, row: 9 })
  past = [with_runs(Longest { overall: zeros, ordinary: zeros, nonzero: reading })]
  expect stuck_details(run_of_nines(50, hidden: 9), past)
    == ["999 comes 50 times running from row 2, and no accepted file had a run above 5"]
  expect stuck_details(run_of_nines(50, hidden: 10), past) == [
    "1000 comes 10 times running from row 500, and no accepted file had a run above 1, except of 0",
  ]
}

test "the check for stuck values passes over a file saved with only a run of zeros" {
  (saved, today) = (samples.with_one_run(day_with(1, night(100))), day_with(12))
  expect stuck_details(today, [saved]) == []
  expect stuck_details(today, [saved, day_with(4)]) == []
  expect stuck_details(today, [saved, day_with(3)]) == [
    "15.2 comes 12 times running from row 2, and no accepted file had a run above 3, except of 0",
  ]
}

test "a field that rests at a value other than 0 is never stuck" {
  rest = List.filled(100, each(1.0, -1.0, 5e-324))
  expect stuck_details(day_with(50, rest), [day_with(1, rest + night(each(0, 200)))]) == []
}

// A smooth day, written to this many places.
fn wave(level: F64, swing: F64, places: Int) -> List<F64> {
  List.filled_by(288, at => (level + swing * (tau * F64(at) / 288.0).sin()).round_to(places))
}

test "readings that pass smoothly through a placeholder's value draw no complaint of one" (
  seed: u32,
) {
  var rng = random.new(seed)
  (value, places) = ([999.0, -99.0, 9999.0, 32_767.0][rng.below(4)], rng.below(2))
  past = List.filled_by(
    1 + rng.below(6),
    _ => field_of(wave(value + 10.0 + 9.0 * rng.float(), 7.0, places)),
  )
  today = field_of(wave(value + 10.0 * (rng.float() - 0.5), 7.0, places))
  expect drawn(today, past).all(about => about.kind is not :placeholder)
}

test "a spike of a placeholder is only let off by as many ordinary numbers within 2 of it" (
  seed: u32,
) with Fs, Disk, FileInfo, FileControl = FakeDisk.new() {
  var rng = random.new(seed)
  (value, near, others) = [
    (999.0, [997.0, 999.5, 1001.0], [996.9999999999999, 1001.0000000000001, 999.9]),
    (999.9, [997.9, 1000.0, 1001.9], [997.89, 1001.91, 999.99]),
    (-99.99, [-101.99, -100.0, -97.99], [-102.0, -97.98, -99.0]),
    (-32_768.0, [-32_770.0, -32_769.0, -32_766.0], [-32_771.0, -32_765.0, -32_767.0]),
  ][rng.below(4)]

  (count, more) = (20 + rng.below(30), each(-1, 0, 1))
  far = List.filled_by(200, at => value + F64(at - 100) * 5.0 + 2.5)
  var values = far
    + List.filled(count, value)
    + List.filled_by(count + more, _ => near[rng.below(3)])
    + List.filled_by(rng.below(99), _ => others[rng.below(3)])

  // In order, the numbers near it come in other pieces than it does.
  if rng.chance(0.5) { values.sort_by(each => each) } else { rng.shuffle(edit values) }
  rows = values.map(each => "a,{each}\n").join("")
  Fs.files["day.csv"] = concat(["id,x\n", rows])
  whole = Profile.of(export.open("day.csv", 256 << rng.below(5)))

  // Another group's readings are no excuse.
  Fs.files["day.csv"] = concat(["id,x\n", rows, "b,{near[1]}\n".repeat(count)])
  groups_found = Groups.of(export.open("day.csv", 256 << rng.below(5)), "id")
  group = groups_found.by_name.get("a") else panic("it has rows")
  for found in [whole, group] {
    expect drawn(DeliveredField.of(found.columns[1]), [field_of(far)])
        .any(about => about.evidence == :cells(:equal(value)))
      == (more < 0)
  }
}

test "a placeholder that stands apart isn't let off by the numbers near it" {
  readings = List.filled_by(100, at => -97.5 + F64(at % 5) / 10.0)
  expect kinds(field_of(readings + [-99.0]), field_of(readings)) == [:placeholder]
}

test "a placeholder that's let off by the numbers near it can still be stuck" {
  readings = List.filled_by(100, at => 996.5 + F64(at % 6))
  expect kinds(field_of(readings + List.filled(30, 999.0)), field_of(readings)) == [:stuck]
}
