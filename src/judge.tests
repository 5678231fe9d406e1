import ./cell
import ./complaint { Kind }
import ./samples { file_of, history_of }

fn kinds(today: Delivery, earlier: [Delivery]) -> List<Kind> {
  complaints(today, history_of(earlier)).map(each => each.kind)
}

fn counting(rows: Int) -> Delivery { file_of(List.filled_by(rows, at => F64(at % 10))) }

test "a first file is accepted if it's whole and has numbers" {
  expect kinds(counting(100), []) == []
  expect kinds(counting(0), []) == [:no_rows]
  expect kinds(Delivery { ..counting(100), bad_rows: 1 }, []) == [:bad_rows]
  expect kinds(file_of([cell.text]), []) == [:no_numbers]
}

test "a file needs half as many rows as the smallest accepted one" {
  expect kinds(counting(50), [counting(300), counting(100)]) == []
  expect kinds(counting(49), [counting(300), counting(100)]) == [:few_rows]
}

test "a field may be added, but may not go" {
  var wider = counting(100)
  wider.fields["y"] = samples.field_of(List.filled(100, 1.0))
  expect kinds(wider, [counting(100)]) == []
  expect kinds(counting(100), [wider]) == [:field_gone]
}
