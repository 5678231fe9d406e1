import random
import ./cell
import ./delivery { Delivery }
import ./judge { Waivers }
import ./samples { Source, file_of, grouped_file, history_of }

fn labels(today: Delivery, earlier: [Delivery], waived: Waivers = Waivers {}) -> List<Text> {
  judge.complaints(today, history_of(earlier), waived)
    .map(about => "{about.group?.name else "file"}: {about.kind.label}")
}

fn around(level: Int, rows: Int = 40) -> List<F64> {
  List.filled_by(rows, at => F64(level + at % 10))
}

test "a group is judged by its own past, and a new one just joins" {
  earlier = [grouped_file(1, [("a", around(100)), ("b", around(200))])]
  wild = List.filled(10, 9999.0) + List.filled(10, cell.text) + around(5000)
  expect labels(grouped_file(2, [("b", around(200)), ("a", around(100)), ("c", wild)]), earlier)
    == []
  expect labels(grouped_file(2, [("b", around(100)), ("a", around(120))]), earlier)
    == ["a: mean drifted", "b: mean drifted"]
}

test "a group needs 20 rows to be judged" {
  earlier = [grouped_file(1, [("a", around(100, rows: 20))])]
  expect labels(grouped_file(2, [("a", around(120, rows: 19))]), earlier) == []
  expect labels(grouped_file(2, [("a", around(120, rows: 20))]), earlier) == ["a: mean drifted"]
}

test "files that are by another field, or by none, aren't a group's past" {
  other = grouped_file(1, [("a", around(100))], by: "site")
  expect labels(grouped_file(2, [("a", around(120))]), [each(other, other.ungrouped())]) == []
}

test "in a group, missing values, text and a placeholder each need five cells" {
  (odd, label) =
    each((cell.missing, "missing values"), (cell.text, "not a number"), (9999.0, "placeholder"))
  earlier = [grouped_file(1, [("a", around(100, rows: 10_000))]), grouped_file(2, [])]
  others = List.filled(4, -9999.0) + around(100)
  expect labels(grouped_file(3, [("a", List.filled(4, odd) + others)]), earlier) == []
  expect labels(grouped_file(3, [("a", List.filled(5, odd) + others)]), earlier) == ["a: {label}"]
}

test "a field's history in a group starts once it's numeric there, and goes on though it isn't" {
  blank = List.filled(40, cell.missing)
  var days = [(1, blank), (2, around(100)), (3, blank)].map(((day, values)) => grouped_file(day, [
    ("a", values),
  ]))
  expect labels(grouped_file(4, [("a", List.filled(40, cell.text))]), days[..1]) == []
  expect labels(days[2], days[..2]) == ["a: missing values"]
  expect lookup.group_past(history_of(days).accepted, "id", "a")
      .of_field("x")
      .map(day => day.numbers)
    == [40, 0]

  var relearned = history_of(days[..2])
  relearned.add(days[2].into_record(), ["x"])
  expect lookup.group_past(relearned.accepted, "id", "a").of_field("x") == []
}

test "a group's zeros don't hide its stuck reading" {
  night = List.filled(40, 0.0)
  earlier = [grouped_file(1, [("a", night + around(100)), ("b", List.filled(80, 104.0))])]
  stuck = night + List.filled(10, 104.0) + around(100, rows: 30)
  expect labels(grouped_file(2, [("a", stuck), ("b", List.filled(80, 104.0))]), earlier)
    == ["a: stuck value"]
}

test "a group's changed units aren't shown by its zeros" {
  watts = List.filled(40, 0.0) + around(100)
  today = grouped_file(2, [("a", watts.map(value => value / 1000.0))])
  expect judge.complaints(today, history_of([grouped_file(1, [("a", watts)])]))
      .map(about => (about.kind, about.evidence))
    == [(:units, :cells(:nonzero))]
}

test "a field that's ignored or relearned draws no complaint in any group" {
  earlier = [grouped_file(1, [("a", around(100))])]
  today = grouped_file(2, [("a", around(120))])
  expect labels(today, earlier, each(Waivers { ignored: ["x"] }, Waivers { relearned: ["x"] }))
    == []
  expect labels(today, earlier, Waivers { ignored: ["id", "a"], relearned: ["id", "a"] })
    == ["a: mean drifted"]
}

test "a group draws the complaints that a file of its rows would, whatever the others do" (
  seed: u32,
  own: Source,
  today: Source,
  other: Source,
) {
  var rng = random.new(seed), alone = List<Delivery>(), mixed = List<Delivery>()
  for day in 0..2 + rng.below(4) {
    values = own.day(edit rng, 200 + day)
    alone.push(file_of(values))
    mixed.push(grouped_file(day, [("a", other.day(edit rng, 200)), ("b", values)]))
  }

  values = today.day(edit rng, 199)
  file = grouped_file(9, [("a", own.day(edit rng, 20)), ("b", values)])
  group = GroupName { field: "id", name: "b" }
  expect judge.complaints(file, history_of(mixed)).filter(about => about.group == group)
    == judge.complaints(file_of(values), history_of(alone))
      .map(about => Complaint { ..about, group })
}

// A file for each size of group a. One that has under 20 rows isn't saved.
fn days_with(sizes: [Int]) -> List<Delivery> {
  List.filled_by(sizes.size, day => grouped_file(day, [("a", around(100, sizes[day]))]))
}

fn size_details(rows: Int, earlier: [Delivery]) -> List<Text> {
  today = grouped_file(99, if rows == 0 { [] } else { [("a", around(100, rows))] })
  judge.complaints(today, history_of(earlier)).map(about => about.detail)
}

test "a regular group needs half of its fewest rows in the last seven files" {
  earlier = days_with([20, 2400, 2001, 2400, 2400, 2400, 2400, 2400])
  expect size_details(each(1001, 10_000), earlier) == []
  expect size_details(1000, earlier) == ["1,000, where recent files had at least 2,001"]
  expect size_details(1000, earlier[..7]) == []
  expect size_details(10, earlier[..1]) == []
  expect size_details(9, earlier[..1]) == ["9, where recent files had at least 20"]
}

test "a group is only regular if each of the last seven files saved it" {
  expect size_details(0, []) == []
  (files, gap) = (each(2, 7, 8, 30), each(1, 2, 7, 8))
  earlier = days_with(List.filled_by(files, day => if day == files - gap { 19 } else { 40 }))
  expect size_details(0, earlier).is_empty() == (gap <= min(files, 7))
}

test "files that are by another field, or by none, aren't among a group's last seven" {
  others = List.filled_by(7, day => grouped_file(10 + day, [("b", around(100))], by: "site"))
  earlier = days_with([40])
    + if each(true, false) { others } else { others.map(file => file.ungrouped()) }
  expect size_details(0, earlier) == ["0, where recent files had at least 40"]
}

test "groups come last, in byte order and with size first, and --allow-size waives only that" {
  names: List<Text> = ["é", "a", "B", "9", "10"]
  earlier = [grouped_file(1, names.map(name => (name, around(100, rows: 100))))]
  today = Delivery {
    ..grouped_file(2, [("a", around(120)), ("9", around(120, rows: 100))]),
    bad_rows: 1,
  }

  expect labels(today, earlier) == [
    "file: malformed rows",
    "10: too few rows",
    "9: mean drifted",
    "B: too few rows",
    "a: too few rows",
    "a: mean drifted",
    "é: too few rows",
  ]
  expect labels(today, earlier, Waivers { allow_size: true })
    == ["file: malformed rows", "9: mean drifted", "a: mean drifted"]
  expect labels(today.ungrouped(), earlier) == ["file: malformed rows"]
}

test "a file with no rows lacks its regular groups too" {
  expect labels(Delivery { ..grouped_file(2, []), rows: 0 }, days_with([40]))
    == ["file: no rows", "a: too few rows"]
}

test "a group that's relearned draws no complaint, and the others still do" {
  names: List<Text> = ["a", "b", "c", "x"]
  earlier = [grouped_file(1, names.map(name => (name, around(100))))]
  today = Delivery { ..grouped_file(2, [("a", around(120)), ("c", around(120))]), bad_rows: 1 }
  expect labels(today, earlier, Waivers { relearned_groups: ["a", "b", "unknown"] })
    == ["file: malformed rows", "c: mean drifted", "x: too few rows"]
}
