import ./cell
import ./complaint { Kind }
import ./samples { file_of, history_of }

fn kinds(today: Delivery, earlier: [Delivery]) -> List<Kind> {
  complaints(today, history_of(earlier)).map(each => each.kind)
}

fn counting(rows: Int) -> Delivery { file_of(List.filled_by(rows, at => F64(at % 10))) }

test "a first file is accepted if it's whole and has numbers" {
  expect kinds(counting(100), []) == []
  expect kinds(counting(0), []) == [:no_rows]
  expect kinds(Delivery { ..counting(100), bad_rows: 1 }, []) == [:bad_rows]
  expect kinds(file_of([cell.text]), []) == [:no_numbers]
}

test "a file needs half as many rows as the smallest accepted one" {
  expect kinds(counting(50), [counting(300), counting(100)]) == []
  expect kinds(counting(49), [counting(300), counting(100)]) == [:few_rows]
}

test "a field may be added, but may not go" {
  var wider = counting(100)
  wider.fields["y"] = samples.field_of(List.filled(100, 1.0))
  expect kinds(wider, [counting(100)]) == []
  expect kinds(counting(100), [wider]) == [:field_gone]
}

// A thousand cells, of which the first few are `odd`.
fn with_some(odd: F64, count: Int) -> Delivery {
  file_of(List.filled_by(1000, at => if at < count { odd } else { F64(at % 10) }))
}

test "missing cells are a complaint once their share jumps" {
  earlier = [with_some(cell.missing, 50), with_some(cell.missing, 60)]
  expect kinds(with_some(cell.missing, each(0, 100)), earlier) == []
  expect kinds(with_some(cell.missing, each(200, 1000)), earlier) == [:missing]
  expect kinds(with_some(cell.missing, 900), []) == []
}

test "a field that's mostly missing can still get worse" {
  expect kinds(with_some(cell.missing, 950), [with_some(cell.missing, 700)]) == [:missing]
  expect kinds(with_some(cell.missing, 1000), [with_some(cell.missing, 990)]) == [:missing]
}

test "any text is a complaint in a field that never had it" {
  expect kinds(with_some(cell.text, 1), []) == [:text]
  expect kinds(with_some(cell.text, each(1, 1000)), [counting(1000)]) == [:text]
  expect kinds(with_some(cell.text, 8), [with_some(cell.text, 5)]) == []
  expect kinds(with_some(cell.text, 80), [with_some(cell.text, 5)]) == [:text]
}
