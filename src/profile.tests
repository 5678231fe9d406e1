import io
import random
import system { FakeDisk }
import ./columns { awkward_column, rows_for }
import ./cutting { Cutting }
import ./numbers
import ./plain
import ./shape { Shape }
import ./tally { Tally }

test "placeholders are counted, and set apart from the ordinary numbers" (
  seed: u32,
  size: u8,
  cut: u8,
) {
  values = awkward_column(seed, size)
  rows = rows_for(values)
  at = Int(cut) % (values.size + 1)
  var column = Column {}
  column.add(Column.of(values[..at], rows[..at]))
  column.add(Column.of(values[at..], rows[at..]))

  counted = [-999.0, 9999.0].map(value => Sighting { value, count: values.count(x => x == value) })
  expect column.sightings == counted.filter(sighting => sighting.count > 0)
  expect column.summary.tally.numbers == values.count(x => x.is_finite())

  ordinary = values.filter(x => x.abs() < 999.0)
  expect column.ordinary.tally.numbers == ordinary.size
  expect column.ordinary.tally.highest.map(high => high.value) == ordinary.max_by(x => x)
  expect column.runs == Runs.of(values, rows)
}

// Joins pieces of the whole rows that fit in `piece_bytes`, or in double that if none does, and so
// on. Where they're cut decides the last bits of the sums, and those are saved in the history.
fn plain_profile(body: Str, columns: Int, piece_bytes: Int) -> Profile {
  lines = plain.lines(if body.is_empty() or body.ends_with("\n") { body } else { "{body}\n" })
  var whole = Profile.of_header(columns), first = 0
  while first < lines.size {
    start = if first == 0 { 0 } else { lines[first - 1].end }
    var size = piece_bytes
    while lines[first].end > start + size { size *= 2 }
    piece = lines[first..].filter(line => min(line.end, body.size) <= start + size)

    good = List.filled_by(piece.size, at => at).filter(at => piece[at].is_good(columns))
    whole.rows += good.size
    whole.bad_rows += piece.count(line => line.is_bad(columns))
    for at, edit column in whole.columns {
      values = good.map(line => numbers.read_cell(piece[line].cells[at]))
      column.add(Column.of(values, good.map(line => 2 + first + line)))
    }

    first += piece.size
  }

  whole
}

// All of a column but the cells that only proofs keep, which have no `==`.
data Stored {
  summary: (Tally, Shape?),
  runs: Runs?,
  sightings: List<Sighting>,
  neighbors: Neighbors,
  ordinary: (Tally, Shape?),
}

fn Profile.stored_columns(self) -> List<Stored> {
  @columns.map(column => Stored {
    summary: (column.summary.tally, column.summary.shape),
    runs: column.runs,
    sightings: column.sightings,
    neighbors: column.neighbors,
    ordinary: (column.ordinary.tally, column.ordinary.shape),
  })
}

fn expect_plain_profile(contents: Str, piece_bytes: Size) {
  Fs.files["day.csv"] = copy contents.bytes
  source = export.open("day.csv", piece_bytes)
  found = Profile.of(source)
  wanted = plain_profile(contents.cut('\n').1 else "", source.names.size, piece_bytes)
  expect (found.rows, found.bad_rows) == (wanted.rows, wanted.bad_rows)
  expect found.stored_columns() == wanted.stored_columns()
}

with Fs, Disk, FileInfo, FileControl = FakeDisk.new()

test "a made-up export has the plain reader's figures, to the last bit" (seed: u32, rows: u8) {
  var rng = random.new(seed)
  columns = 1 + rng.below(5)
  header = List.filled_by(columns, at => "c{at}").join(",")
  contents = "{header}\n{plain.any_rows(edit rng, columns, rows)}"
  expect_plain_profile(
    if rng.chance(0.2) { contents.trim_end() } else { contents },
    (16 + rng.below(16)) << rng.below(10),
  )
}

// This doesn't use the plain reader, which could share a mistake.
test "a damaged row takes no other with it, however the file is cut" (seed: u32, rows: u8) {
  var rng = random.new(seed), damaged = "a,b\n", blanked = "a,b\n", faults = 0
  sound = ["x", `""`, `"x,y"`, `"5"" pipe"`, "\"two\nlines\""]
  broken = [`5"`, `5" pipe`, `5""`, `5"""`, `2" by 4"`, `"5" pipe"`, `"a"b`, ` "a`, "x,y"]
  for _ in 0..Int(rows) {
    if rng.chance(0.2) {
      more_quotes = `"`.repeat(if rng.chance(0.2) { rng.below(200) } else { 0 })
      damaged.add("{rng.below(1000)},{broken[rng.below(broken.size)]}{more_quotes}\n")
      blanked.add("\n")
      faults += 1
    } else {
      row = "{rng.below(1000)},{sound[rng.below(sound.size)]}\n"
      damaged.add(row)
      blanked.add(row)
    }
  }

  Fs.files["damaged.csv"] = damaged.into_bytes()
  Fs.files["blanked.csv"] = blanked.into_bytes()
  found = Profile.of(export.open("damaged.csv", (16 + rng.below(16)) << rng.below(10)))
  wanted = Profile.of(export.open("blanked.csv"))
  expect (found.rows, found.bad_rows) == (Int(rows) - faults, faults)
  expect found.columns[0].summary.tally == wanted.columns[0].summary.tally
}

const sample_files = embed "../samples/"

test "the sample files have the plain reader's figures, to the last bit" {
  for (_, contents) in sample_files {
    expect_plain_profile(contents.utf8_lossy(), each(100, 1000, 10_000))
  }
}

fn cuttings(contents: Str) -> List<Cutting> {
  expect_plain_profile(contents, 32)
  Profile.of(export.open("day.csv", 32)).stretches.map(stretch => stretch.cutting)
}

test "the cuts are guessed, until a newline in quotes makes a guess wrong" {
  rows = "a,b\n" + "1,\"x, y\"\n".repeat(70)
  expect cuttings(rows) == [:guessed, :guessed, :guessed]
  expect cuttings("{rows}2,\"{"z\n".repeat(40)}\"\n3,x\n").all(how => how is :counted)
}

test "however the cores take turns with the spare pieces, the figures are the same" {
  var rng = random.new(1)
  Fs.files["day.csv"] = concat(["a,b\n", plain.any_rows(edit rng, 2, 60)])
  source = export.open("day.csv", 24)
  wanted = Profile.of(source)
  simulate(() => {
    found = Profile.of(source) catch io.Error(_) { return }  // The simulated disk can fail.
    expect (found.rows, found.bad_rows) == (wanted.rows, wanted.bad_rows)
    expect found.stored_columns() == wanted.stored_columns() and found.stretches == wanted.stretches
  })
}
