import random
import system { FakeDisk }
import ./numbers
import ./plain
import ./profile { Column }

with Fs, Disk, FileInfo, FileControl = FakeDisk.new()

fn groups_of(contents: Str, field: Str, piece_bytes: Size? = none) -> Groups {
  Fs.files["day.csv"] = copy contents.bytes
  Groups.of(export.open("day.csv", piece_bytes), field)
}

// Ways to write a cell, and the group that each names.
const spellings: List<(Text, Text)> = [
  ("7", "7"),
  (" 7 ", "7"),
  (`"7"`, "7"),
  (`" 7"`, "7"),
  ("07", "07"),
  ("7.0", "7.0"),
  ("NA", "NA"),
  ("na", "na"),
  ("é", "é"),
  (`"a,b"`, "a,b"),
  ("a b", "a b"),
  (`"5"" pipe"`, `5" pipe`),
  (`""""`, `"`),
  ("\"two\nlines\"", "two\nlines"),
  ("", ""),
  ("  ", ""),
  (`""`, ""),
  (`" "`, ""),
]

// It's folded in one go, from the group's cells alone.
fn expect_plain_column(found: Column, values: [F64], rows: [Int]) {
  wanted = Column.of(values, rows)
  expect found.runs == wanted.runs
  expect found.sightings == wanted.sightings.sorted_by(each => each.value)
  for (ours, theirs) in [(found.summary, wanted.summary), (found.ordinary, wanted.ordinary)] {
    expect ours.tally == theirs.tally
    if ours.shape is some(a) and theirs.shape is some(b) {
      rounding = 1e-9 * (b.mean.abs() + b.spread)
      expect (a.mean - b.mean).abs() <= rounding and (a.spread - b.spread).abs() <= rounding
    }
  }
}

test "a group has the figures of its own rows, however the file is cut" (seed: u32, rows: u8) {
  var rng = random.new(seed), body = ""
  (column, style) = (rng.below(3), plain.Style.all[rng.below(plain.Style.all.size)])
  ending = if rng.chance(0.3) { "\r\n" } else { "\n" }
  var members = Map<Text, List<(Int, List<Text>)>>(), spelling = spellings[0]
  for row in 2..Int(rows) + 2 {
    if rng.chance(0.6) { spelling = spellings[rng.below(spellings.size)] }
    var cells: List<Text> = [style.cell(edit rng), plain.Style.repeating.cell(edit rng)]
    cells.insert(column, spelling.0)
    if rng.chance(0.1) {
      body.add(if rng.chance(0.5) { ending } else { "{cells.join(",")},extra{ending}" })
    } else {
      body.add(cells.join(",") + ending)
      if spelling.1 != "" { members.get_or_insert(spelling.1, []).push((row, cells)) }
    }
  }

  found = groups_of("c0,c1,c2\n{body}", "c{column}", (16 + rng.below(16)) << rng.below(10))
  expect found.by_name.keys().sorted() == members.keys().sorted()
  for name, own in members {
    group = found.by_name.get(name) else panic("it has every name")
    expect group.rows == own.size
    for at, figures in group.columns {
      values = own.map(((_, cells)) => numbers.read_cell(cells[at]))
      expect_plain_column(figures, values, own.map(((row, _)) => row))
    }
  }
}

test "there may be 1,000 groups, besides blank names and malformed rows" {
  piece_bytes = each(none, some(2000))
  contents = "id,x\n,1\nbad\n" + List.filled_by(1000, at => "{at},1\n").join("")
  expect groups_of("{contents}0,2\n", "id", piece_bytes).by_name.size == 1000
  expect groups_of("{contents}1000,1\n0,2\n", "id", piece_bytes) fails CannotGroup.too_many("id")
}

test "lines inside quotes make no groups, though a guessed cut falls among them" {
  quoted = List.filled_by(3000, at => "{at},1\n").join("")
  expect groups_of("id,x\na,\"{quoted}\"\nb,1\n", "id", 10_000).by_name.keys() == ["a", "b"]
}

test "the field that names the groups has to be in the header" {
  expect groups_of("id,x\na,1\n", "ID") fails CannotGroup.no_field("ID")
}
