import io
import random
import system { FakeDisk }
import ./complaint { Evidence, GroupName }
import ./numbers
import ./plain { Line }
import ./profile { Profile }

// The examples that a look at every line finds. A group is a column and a name in it.
fn plain_examples(
  lines: [Line],
  columns: Int,
  evidence: Evidence,
  column: Int,
  group: (Int, Text)? = none,
) -> List<Example> {
  var found = List<Example>()
  for at, line in lines {
    if group is some((by, name))
        and not (line.is_good(columns) and numbers.read_name(line.cells[by]) == name) {
      continue
    }

    example = Example { row: at + 2, text: shortened(line.text) }
    match evidence {
      :header => {}
      :last_row => if line.is_good(columns) { found = [example] }
      :bad_rows => if line.is_bad(columns) { found.push(example) }
      :cells(wanted) => {
        if line.is_good(columns) and wanted.matches(numbers.read_cell(line.cells[column]), at + 2) {
          found.push(Example { ..example, cell: shortened(line.cells[column]) })
        }
      }
    }
  }

  copy found.first_items(3)
}

test "the examples are those that a plain reader finds, wherever they are" (seed: u32, rows: u8)
    with Fs, Disk, FileInfo, FileControl = FakeDisk.new() {
  var rng = random.new(seed)
  columns = 1 + rng.below(3)
  body = plain.any_rows(edit rng, columns, rows)
  header = List.filled_by(columns, at => "c{at}").join(",")
  Fs.files["day.csv"] = concat(["{header}\n", body])
  source = export.open("day.csv", 16 << rng.below(8))

  all: List<Evidence> = [
    :last_row,
    :bad_rows,
    :cells(:missing),
    :cells(:text),
    :cells(:equal(9999.0)),
    :cells(:run(1.5, rng.below(260))),
    :cells(:nonzero),
    :cells(:between(0.0, 5.0)),
    :cells(:outside(-1.0, 900.0)),
  ]

  asked = all.filter(_ => rng.chance(0.4)).map(evidence => (evidence, rng.below(columns)))
  complaints = asked.map(((evidence, column)) => Complaint {
    kind: :mean,
    detail: "",
    evidence,
    field: "c{column}",
  })

  lines = plain.lines(body)
  expect find(source, Profile.of(source).stretches, complaints)
    == asked.map(((evidence, column)) => plain_examples(lines, columns, evidence, column))
}

test "a group's examples are its own rows" (seed: u32, rows: u8)
    with Fs, Disk, FileInfo, FileControl = FakeDisk.new() {
  var rng = random.new(seed), body = ""
  ids = ["a", " a", `"a"`, "b", "ab", "", "\n", "a,"]
  for _ in 0..3 * Int(rows) {
    body.add("{plain.Style.repeating.cell(edit rng)},{ids[rng.below(ids.size)]}\n")
  }

  Fs.files["day.csv"] = concat(["x,id\n", body])
  source = export.open("day.csv", 16 << rng.below(12))
  all: List<Evidence> = [:last_row, :cells(:missing), :cells(:run(1.5, rng.below(800)))]
  names: List<Text?> = [none, "a", "b", "absent"]
  asked = names.flat_map(name => all.map(evidence => (evidence, name))).filter(_ => rng.chance(0.5))
  complaints = asked.map(((evidence, whose)) => Complaint {
    kind: :mean,
    detail: "",
    evidence,
    field: "x",
    group: whose.map(name => GroupName { field: "id", name }),
  })

  lines = plain.lines(body)
  expect find(source, Profile.of(source).stretches, complaints) == asked.map(
    ((evidence, whose)) => plain_examples(lines, 2, evidence, 0, whose.map(name => (1, name)))
  )
}

test "a file that's overwritten after it was judged is trouble"
    with Fs, Disk, FileInfo, FileControl = FakeDisk.new() {
  io.save("day.csv", "x\n1\n9999\n")
  source = export.open("day.csv")
  stretches = Profile.of(source).stretches
  io.open_to_write("day.csv").write_at(0, "x\n1\n2\n3\n4\n5\n")
  about = Complaint { kind: :placeholder, detail: "", evidence: :cells(:equal(9999.0)), field: "x" }
  expect find(source, stretches, [about]) fails io.Error { reason: :changed, .. }
}
