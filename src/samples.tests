// Made-up fields and files, for the tests of the history and of the judging.
import ./delivery { Delivery, Field }
import ./history { History }
import ./profile { Column }

pub fn field_of(values: [F64]) -> Field {
  Field.of(Column.of(values, List.filled_by(values.size, at => at + 2)))
}

// A file with one field, named x.
pub fn file_of(values: [F64]) -> Delivery {
  Delivery {
    name: "day.csv",
    rows: values.size,
    bad_rows: 0,
    fields: Map.of_pairs([("x", field_of(values))]),
  }
}

pub fn history_of(files: [Delivery]) -> History {
  var all = History { accepted: [] }
  for file in files { all.add(file) }
  all
}
