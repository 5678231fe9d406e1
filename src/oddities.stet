// Complaints about cells that hold no measurement: missing ones, text, placeholders and stuck
// values.
import ./complaint { Complaint, Kind, Wanted }
import ./records { Field }
import ./placeholders { Neighbors, Sighting }
import ./runs { Run }
import ./usual { Usual, sigmas }
import ./wording { percent }

// How many of a field's cells are of some sort.
data Rate { count: Int, cells: Int }

fn Rate.share(self) -> F64 { F64(@count) / F64(@cells) }

// How many of a field's cells are of some sort, today and in each accepted file.
data Rates { today: Rate, past: List<Rate> }

fn Rates.of(today: Field, past: [Field], count: fn(Field) -> Int) -> Rates {
  Rates {
    today: Rate { count: count(today), cells: today.cells() },
    past: past.map(field => Rate { count: count(field), cells: field.cells() }),
  }
}

fn Rates.usual(self) -> Usual { Usual.of(@past.map(rate => rate.share())) }

fn Rates.is_new(self) -> Bool { @today.count > 0 and @past.all(rate => rate.count == 0) }

// The share may double and gain a point, or go halfway to all of the cells if that's less. On top
// of that comes the error of sampling, which matters in a small file.
fn Rates.has_jumped(self) -> Bool {
  if @past.is_empty() { return false }
  if @today.count == @today.cells { return @past.all(rate => rate.count < rate.cells) }

  normal = @usual()
  floor = min(normal.center + 0.01, (1.0 - normal.center) / 2.0)
  past_cells = @past.sum(rate => F64(rate.cells))
  chance = (@past.sum(rate => F64(rate.count)) + 1.0) / (past_cells + 2.0)
  error = (chance * (1.0 - chance) * (1.0 / F64(@today.cells) + 1.0 / past_cells)).sqrt()
  @today.share() > normal.center + normal.leeway(floor) + sigmas * error
}

// A value among the real measurements is more common on some days, so it takes more than a jump.
fn Rates.has_spiked(self) -> Bool {
  @has_jumped() and @today.count >= 5 and @today.share() > 5.0 * @usual().center
}

fn Rates.complaint(self, name: Str, kind: Kind, what: Str, wanted: Wanted) -> Complaint {
  var detail = "{@today.count.with_commas()} of {@today.cells.with_noun("row", "rows")} ({percent(@today.share())}) {what}"
  if not @past.is_empty() { detail.add(", usually {percent(@usual().center)}") }
  Complaint { kind, detail, evidence: :cells(wanted), field: name }
}

// The run is far longer than the earlier ones of its kind, and each of those was under a quarter of
// its day's numbers. The limit on a count is so that it's exact as a float.
spec fn is_unexcused(run: Run, past: [Field], run_of: fn(Field) -> Run?) -> Bool {
  run.length >= 10 and (any day in past { run_of(day) is not none }) and every day in past {
    run_of(day) is not some(earlier)
      or (run.length >= 4 * earlier.length and 4 * earlier.length < day.numbers <= 1 << 53)
  }
}

spec fn calls_stuck(about: Complaint, run: Run) -> Bool {
  about.kind is :stuck and identical(about.evidence, :cells(:run(run.value, run.row)))
}

spec fn calls_either_stuck(about: Complaint, run: Run, today: Field) -> Bool {
  calls_stuck(about, run) or (today.runs?.ordinary is some(longest) and calls_stuck(about, longest))
}

pub fn complaints(
  name: Str,
  today: Field,
  neighbors: Neighbors,
  past: [Field],
  fewest_odd_cells: Int,
) -> List<Complaint> {
  // No run of placeholders, today or in the history, hides a stuck reading.
  claim if today.runs?.ordinary is some(run)
      and is_unexcused(run, past, day => day.runs?.ordinary) {
    any about in result { calls_stuck(about, run) }
  }

  // Nor does a run of zeros, though one that's stuck itself is named in its place.
  claim if today.runs?.nonzero is some(run) and is_unexcused(run, past, day => day.runs?.nonzero) {
    any about in result { calls_either_stuck(about, run, today) }
  }

  var found = List<Complaint>()
  missing = Rates.of(today, past, field => field.missing)
  if today.missing >= fewest_odd_cells and missing.has_jumped() {
    found.push(missing.complaint(name, :missing, "with no value", :missing))
  }

  text = Rates.of(today, past, field => field.text)
  if today.text >= fewest_odd_cells and (text.is_new() or text.has_jumped()) {
    found.push(text.complaint(name, :text, "with text", :text))
  }

  var reported = List<F64>()
  for Sighting { value, count } in today.placeholders {
    if count < fewest_odd_cells { continue }
    rates = Rates.of(today, past, field => field.count_of(value))
    is_suspect = if stands_apart(value, today, past) {
      rates.is_new() or rates.has_jumped()
    } else {
      rates.has_spiked() and neighbors.count_of(value) < count
    }

    if is_suspect {
      found.push(rates.complaint(name, :placeholder, "with {value}", :equal(value)))
      reported.push(value)
    }
  }

  if stuck(name, today, past, reported) is some(about) { found.push(about) }
  found
}

// Ordinary values are measured only against each other, so that no outage can hide a stuck reading.
// They're measured again without the zeros, so that no night can either. `reported` has the
// placeholders that have already drawn a complaint.
fn stuck(name: Str, today: Field, past: [Field], reported: [F64]) -> Complaint? {
  claim if today.runs?.ordinary is some(run)
      and is_unexcused(run, past, day => day.runs?.ordinary) {
    result is some(about) and calls_stuck(about, run)
  }

  claim if today.runs?.nonzero is some(run) and is_unexcused(run, past, day => day.runs?.nonzero) {
    result is some(about) and calls_either_stuck(about, run, today)
  }

  if stuck_run(name, today, past, day => day.runs?.ordinary) is some(about) { return about }
  if stuck_run(name, today, past, day => day.runs?.nonzero, ", except of 0") is some(about) {
    return about
  }

  // That leaves a placeholder's run. If its share was a complaint, one outage would draw two.
  run = try today.runs?.overall
  if run.is_ordinary() or reported.has(run.value) { return none }
  stuck_run(name, today, past, day => day.runs?.overall)
}

const shortest_stuck_run = 10

// Chance doesn't make a run four times as long as any before. `exception` tells the reader which of
// the history's runs `run_of` leaves out.
fn stuck_run(
  name: Str,
  today: Field,
  past: [Field],
  run_of: fn(Field) -> Run?,
  exception: Str = "",
) -> Complaint? {
  claim if run_of(today) is some(run) and is_unexcused(run, past, run_of) {
    result is some(about) and calls_stuck(about, run)
  }

  claim if result is some(about) { run_of(today) is some(run) and calls_stuck(about, run) }

  run = try run_of(today)
  record = try past.filter_map(day => run_of(day)?.length).max()
  if run.length < shortest_stuck_run or run.length < 4 * record { return none }
  if keeps_values(past, run_of) { return none }

  detail = "{run.value} comes {run.length.with_commas()} times running from row {run.row}, "
    + "and no accepted file had a run above {record.with_commas()}{exception}"
  Complaint { kind: :stuck, detail, evidence: :cells(:run(run.value, run.row)), field: name }
}

// A field that has kept one value for a quarter of a day's readings, as rainfall can, may do so for
// any length. A day with few readings doesn't show that, so it's measured as one of the usual size.
fn keeps_values(past: [Field], run_of: fn(Field) -> Run?) -> Bool {
  claim if result {
    any day in past {
      run_of(day) is some(run) and not (4 * run.length < day.numbers <= 1 << 53)
    }
  }

  usual_numbers = past.sum(day => F64(day.numbers)) / F64(past.size)
  past.any(day => {
    run_of(day) is some(run)
      and run.length > 1
      and F64(4 * run.length) >= max(F64(day.numbers), usual_numbers)
  })
}

// Whether the value is clear of every ordinary number that the field has had. 999 is a placeholder
// among temperatures, but not among air pressures.
fn stands_apart(value: F64, today: Field, past: [Field]) -> Bool {
  is_clear_of(value, today) and past.all(field => is_clear_of(value, field))
}

fn is_clear_of(value: F64, field: Field) -> Bool {
  figures = field.ordinary else return true

  // Without the cap, -9999 would be among readings from 0 to 50,000.
  margin = figures.spread.clamp(value.abs() / 100.0, value.abs() / 10.0)
  value < figures.low - margin or value > figures.high + margin
}
