import ./cell
import ./columns
import ./delivery { Delivery }
import ./fixtures/old_history { File, Readings }
import ./judge
import ./lookup
import ./samples { field_of, file_of, history_of, records_of }

test "the newest 30 files are kept" {
  files = List.filled_by(35, day => file_of([F64(day)]))
  expect history_of(files).accepted == records_of(files[5..])
}

test "a file that's checked twice counts once" {
  (first, second) = (file_of([1.0]), file_of([2.0]))
  again = Delivery { ..first, name: "copy.csv" }
  expect history_of([first, second, again]).accepted == records_of([second, again])
}

test "a history of extreme figures can still judge" (a: List<F64>, b: List<F64>, c: List<F64>) {
  earlier = history_of([file_of(a + [1.0]), file_of(b + [F64.max_value(), F64.min_value()])])
  for each in judge.complaints(file_of(c), earlier) {
    if each.evidence is :cells(wanted) {
      expect List.filled_by(c.size, at => wanted.matches(c[at], at + 2)).has(true)
    }
  }
}

test "a field is kept from the first file in which it's numeric" {
  (words, blank) = (file_of([cell.text, 1.0]), file_of([cell.missing]))
  expect lookup.field_names(history_of([words, blank]).accepted) == []
  expect lookup.field_past(history_of([words, file_of([1.0]), blank]).accepted, "x")
    == [field_of([1.0]).kept, field_of([cell.missing]).kept]
}

test "any file's figures read back as they were saved" (values: List<F64>) {
  file = file_of(values + [9999.0, 10_000.0, F64.max_value(), F64.min_value()])
  first = history_of([file])
  var kept = json.decode_saved<History>(json.pretty(json.encode(first)))
  expect kept == first
  kept.add(file.into_record())
  expect kept == first
}

test "a field's runs read back as they were, whichever of them were saved" (seed: u32, size: u8) {
  whole = field_of(columns.awkward_column(seed, size))
  field = each(whole, samples.with_one_run(whole)).kept
  expect records.Field.from_stand_in(field.stand_in()) == field
}

test "a file that was saved with only a placeholder's run still counts once" {
  whole = Readings {
    ..Readings(3, (9999.0, 2, 2), (4.0, 4.0, 4.0, 0.0, 0.0)),
    placeholder: (9999.0, 2),
  }

  var kept = json.decode_saved<History>(old_history.of("x", [File { name: "day.csv", whole }]))
  file = file_of([9999.0, 9999.0, 4.0])
  kept.add(file.into_record())
  expect kept.accepted == records_of([file])
}

test "files that differ only in the runs behind a placeholder's both count" {
  outage = List.filled(3, 9999.0)
  files = [file_of(outage + [1.0, 1.0, 3.0, 3.0]), file_of(outage + [1.0, 3.0, 1.0, 3.0])]
  expect history_of(files).accepted == records_of(files)
}

test "files that differ only in the runs beside their zeros both count, if those were saved" {
  night = List.filled(3, 0.0)
  files = [file_of(night + [1.0, 1.0, 3.0, 3.0]), file_of(night + [1.0, 3.0, 1.0, 3.0])]
  expect history_of(files).accepted == records_of(files)

  var saved = files[0]
  saved.fields["x"] = samples.with_one_run(field_of(night + [1.0, 1.0, 3.0, 3.0]))
  expect saved != files[0] and history_of([saved, files[0]]).accepted == records_of(files[..1])
}

test "only the latest file of a name is withdrawn" {
  names: List<Text> = ["a.csv", "b.csv", "a.csv", "c.csv"]
  files = List.filled_by(4, day => Delivery { ..file_of([F64(day)]), name: names[day] })
  var kept = history_of(files)
  kept.withdraw("a.csv")
  expect kept.accepted == records_of([files[0], files[1], files[3]])
  kept.withdraw("a.csv")
  expect kept.accepted == records_of([files[1], files[3]])

  name = each("a.csv", "./b.csv", "B.csv", "b", "")
  expect kept.withdraw(name) fails UnknownFile { .. }
  expect kept.accepted == records_of([files[1], files[3]])
}
