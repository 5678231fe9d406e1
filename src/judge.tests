import ./cell
import ./complaint { Kind }
import ./samples { file_of, history_of, records_of }

fn kinds(today: Delivery, earlier: [Delivery]) -> List<Kind> {
  complaints(today, history_of(earlier)).map(each => each.kind)
}

fn counting(rows: Int) -> Delivery { file_of(List.filled_by(rows, at => F64(at % 10))) }

test "a first file is accepted if it's whole and has numbers" {
  expect kinds(counting(100), []) == []
  expect kinds(counting(0), []) == [:no_rows]
  expect kinds(Delivery { ..counting(100), bad_rows: 1 }, []) == [:bad_rows]
  expect kinds(file_of([cell.text]), []) == [:no_numbers]
}

test "a file needs half as many rows as the smallest accepted one" {
  expect kinds(counting(50), [counting(300), counting(100)]) == []
  expect kinds(counting(49), [counting(300), counting(100)]) == [:few_rows]
}

test "with under seven files, a file's only limit on size is half of the smallest" {
  earlier = List.filled_by(6, day => counting(100 + day))
  expect kinds(counting(each(50, 1000)), earlier) == []
  expect kinds(counting(49), earlier) == [:few_rows]
}

test "from seven files on, a file needs from 3/4 of the fewest rows to 1.5 times the most" {
  (smallest, largest, least, most) = each((100, 200, 75, 300), (101, 201, 76, 301))
  var earlier = List.filled_by(each(5, 28), day => counting(150 + day))
  earlier.insert(each(0, earlier.size), counting(smallest))
  earlier.insert(each(0, earlier.size), counting(largest))
  expect kinds(counting(least - 1), earlier) == [:few_rows]
  expect kinds(counting(least), earlier) == []
  expect kinds(counting(most), earlier) == []
  expect kinds(counting(most + 1), earlier) == [:many_rows]
}

test "a field may be added, but may not go" {
  var wider = counting(100)
  wider.fields["y"] = samples.field_of(List.filled(100, 1.0))
  expect kinds(wider, [counting(100)]) == []
  expect kinds(counting(100), [wider]) == [:field_gone]
}

// A thousand cells, of which the first few are `odd`.
fn with_some(odd: F64, count: Int) -> Delivery {
  file_of(List.filled_by(1000, at => if at < count { odd } else { F64(at % 10) }))
}

test "missing cells are a complaint once their share jumps" {
  earlier = [with_some(cell.missing, 50), with_some(cell.missing, 60)]
  expect kinds(with_some(cell.missing, each(0, 100)), earlier) == []
  expect kinds(with_some(cell.missing, each(200, 1000)), earlier) == [:missing]
  expect kinds(with_some(cell.missing, 900), []) == []
}

test "a field that's mostly missing can still get worse" {
  expect kinds(with_some(cell.missing, 950), [with_some(cell.missing, 700)]) == [:missing]
  expect kinds(with_some(cell.missing, 1000), [with_some(cell.missing, 990)]) == [:missing]
}

test "any text is a complaint in a field that never had it" {
  expect kinds(with_some(cell.text, 1), []) == [:text]
  expect kinds(with_some(cell.text, each(1, 1000)), [counting(1000)]) == [:text]
  expect kinds(with_some(cell.text, 8), [with_some(cell.text, 5)]) == []
  expect kinds(with_some(cell.text, 80), [with_some(cell.text, 5)]) == [:text]
}

test "one placeholder is enough, with or without a history" {
  today = with_some(each(9999.0, -9999.0, -999.0, 999.9, -99.0, 65_535.0, -32_768.0), each(1, 1000))
  expect kinds(today, []) == [:placeholder]
  expect kinds(today, [counting(1000)]) == [:placeholder]
}

test "a placeholder that accepted files had passes at its usual rate" {
  expect kinds(with_some(9999.0, 25), [with_some(9999.0, 20)]) == []
  expect kinds(with_some(9999.0, 200), [with_some(9999.0, 20)]) == [:placeholder]
}

// Air pressures from 980 to 1029, with some more of 999 that are `step` rows apart.
fn pressures(extra: Int, step: Int = 3) -> Delivery {
  file_of(List.filled_by(1000, at => if at % step == 0 and at / step < extra {
    999.0
  } else {
    F64(980 + at % 50)
  }))
}

test "a sensor that sticks at 999 among real values is caught" {
  expect kinds(pressures(40, step: 1), [pressures(0)]) == [:stuck]
}

test "999 among the real values is only a placeholder when it spikes" {
  expect kinds(pressures(0), []) == []
  expect kinds(pressures(40), [pressures(0)]) == []
  expect kinds(pressures(150), [pressures(0)]) == [:placeholder]
}

// Judges a file by a full history, in which one file is like it and the rest are not. The first
// of the 31 ages out, but it starts the field's history, which a file with no numbers can't.
fn expect_excused_by_one_file(kind: Kind, today: Delivery, place: Int) {
  var earlier = List.filled_by(31, day => counting(1000 + day))
  expect kinds(today, earlier) == [kind]
  earlier[1 + place] = today
  expect kinds(today, earlier) == []
}

test "every accepted file counts, however old it is" {
  place = each(0, 15, 29)
  expect_excused_by_one_file(:few_rows, counting(400), place)
  expect_excused_by_one_file(:many_rows, counting(2000), place)
  expect_excused_by_one_file(:text, with_some(cell.text, 1), place)
  expect_excused_by_one_file(:missing, with_some(cell.missing, 1000), place)
  expect_excused_by_one_file(:placeholder, with_some(9999.0, 1), place)
  expect_excused_by_one_file(:stuck, with_some(4.0, 20), place)
  expect_excused_by_one_file(:outliers, with_some(each(-20.0, 30.0), 1), place)
}

test "999 is a real value if it's in the range of even one accepted file" {
  var earlier = List.filled_by(30, day => counting(1000 + day))
  expect kinds(with_some(999.0, 1), earlier) == [:placeholder]
  earlier[each(0, 15, 29)] = with_some(1000.0, 1)
  expect kinds(with_some(999.0, 1), earlier) == []
}

fn named(name: Str, file: Delivery) -> Delivery { Delivery { ..file, name } }

fn details(today: Delivery, accepted: [Record], waived: Waivers = Waivers {}) -> List<Text> {
  complaints(today, History { accepted }, waived).map(about => about.detail)
}

// A history comes to hold copies when the field that told them apart is relearned.
test "the latest copy is named, unless any copy has the file's own name" {
  file = counting(100)
  earlier = records_of([named("a", file), named("b", file), named("c", counting(101))])
  expect details(named(each("c", "d"), file), earlier) == ["its figures are those of b"]
  expect details(named(each("a", "b"), file), earlier) == []
}

test "a copy is only stale if a field that's saved has two different ordinary numbers" {
  var file = file_of(each([0.0, -0.0], [4.0, cell.missing, 4.0], [4.0, 9999.0], [999.0, 9999.0]))
  file.fields["note"] = samples.field_of([1.0, 2.0, cell.text, cell.text])
  earlier = history_of([named("a", file)]).accepted
  file.fields["serial"] = samples.field_of([1.0, 2.0])
  expect details(file, earlier, Waivers { ignored: ["serial"] }) == []

  file.fields["y"] = samples.field_of([1.0, 2.0])
  expect details(file, history_of([named("a", file)]).accepted) == ["its figures are those of a"]
}

test "a file isn't sent again if even one of its fields is fresh" {
  var file = counting(100)
  file.fields["y"] = samples.field_of([1.0, 2.0, 3.0])
  earlier = records_of([named("a", file)])
  file.fields["y"] = samples.field_of([1.0, 2.0, 3.001])
  expect details(file, earlier) == []
}

test "a file that was saved with only a placeholder's run can be sent again" {
  file = file_of([9999.0, 9999.0, 4.0, 5.0])
  var saved = named("a", file)
  saved.fields["x"] = samples.with_one_run(samples.field_of([9999.0, 9999.0, 4.0, 5.0]))
  expect saved.fields != file.fields and kinds(file, [saved]) == [:sent_again]
}

test "being sent again comes after malformed rows, and before any field's complaint" {
  var wider = counting(101)
  wider.fields["y"] = samples.field_of([1.0])
  earlier = history_of([named("a", counting(100)), wider])
  today = Delivery { ..counting(100), bad_rows: 1 }
  expect complaints(today, earlier).map(about => about.kind)
    == [:bad_rows, :sent_again, :field_gone]
  expect complaints(today, earlier, Waivers { allow_repeat: true }).map(about => about.kind)
    == [:bad_rows, :field_gone]
}

test "a file's size comes after malformed rows, and before any field's complaint" {
  earlier = List.filled(7, counting(1440).into_record())
  today = Delivery { ..with_some(cell.text, 1), rows: 2880, bad_rows: 1 }
  expect details(today, earlier) == [
    "1 row has the wrong number of cells or a stray quote",
    "2,880, where no accepted file had more than 1,440",
    "1 of 1,000 rows (0.1%) with text, usually 0%",
  ]
}

test "--allow-size and --allow-repeat each waive their own complaints and no others" {
  var wider = counting(101)
  wider.fields["y"] = samples.field_of([1.0])
  earlier = History {
    accepted: records_of(List.filled(each(1, 6), named("a", counting(100))) + [wider]),
  }

  file = each(counting(each(0, 10, 100, 102, 1000)), with_some(each(cell.text, 9999.0), 1))
  today = Delivery { ..file, bad_rows: each(0, 1) }
  named_fields = each(Waivers {}, Waivers { ignored: ["y"] }, Waivers { relearned: ["y"] })
  (allow_size, allow_repeat) = (each(false, true), each(false, true))
  expect complaints(today, earlier, Waivers { ..named_fields, allow_size, allow_repeat })
    == complaints(today, earlier, named_fields).filter(about => match about.kind {
      :few_rows | :many_rows => not allow_size
      :sent_again => not allow_repeat
      else => true
    })
}
