// Made-up fields and files, for the tests of the history and of the judging.
import random
import ./cell
import ./delivery { DeliveredField, DeliveredGroup, DeliveredGrouping, Delivery }
import ./history { History }
import ./profile { Column }
import ./records { Record }

pub fn field_of(values: [F64]) -> DeliveredField {
  DeliveredField.of(Column.of(values, List.filled_by(values.size, at => at + 2)))
}

// The field as an earlier version saved it, with no run that was behind a placeholder's or a 0's.
pub fn with_one_run(take field: DeliveredField) -> DeliveredField {
  if edit field.kept.runs is some(longest) {
    if longest.ordinary != longest.overall { longest.ordinary = none }
    if longest.nonzero != longest.overall { longest.nonzero = none }
  }

  field
}

// A file with one field, named x.
pub fn file_of(values: [F64]) -> Delivery {
  Delivery {
    name: "day.csv",
    rows: values.size,
    bad_rows: 0,
    fields: Map.of_pairs([("x", field_of(values))]),
  }
}

// A file whose groups have these values of x. Its own figures are healthy, and differ each day.
pub fn grouped_file(day: Int, groups: [(Text, List<F64>)], by: Str = "id") -> Delivery {
  by_name = Map.of(
    groups,
    ((name, values)) => (
      name,
      DeliveredGroup { rows: values.size, fields: file_of(values).fields },
    ),
  )
  Delivery {
    ..file_of(List.filled_by(1000 + day, at => F64(at % 10))),
    by: DeliveredGrouping { field: by, groups: by_name },
  }
}

pub fn records_of(files: [Delivery]) -> List<Record> { files.map(file => file.into_record()) }

pub fn history_of(files: [Delivery]) -> History {
  var all = History { accepted: [] }
  for record in records_of(files) { all.add(record) }
  all
}

// Kinds of field that real exports have.
pub type Source =
  | temperature
  | humidity
  | pressure
  | wind
  | rain
  | latency
  | returns
  | rare_flag
  | gappy
  | constant

// A day's healthy readings. Those of the weather are a little higher on some days than on others.
pub fn Source.day(self, edit rng: random.Rng, rows: Int) -> List<F64> {
  weather = 0.15 * rng.normal()
  List.filled_by(rows, _ => match self {
    :temperature => (12.0 + 5.0 * (rng.normal() + weather)).round_to(1)
    :humidity => F64(rng.below(101))
    :pressure => (1013.0 + 8.0 * (rng.normal() + weather)).round()
    :wind => (1.0 + 0.5 * (rng.normal() + weather)).exp()
    :rain => if rng.chance(0.8) { 0.0 } else { (-3.0 * (1.0 - rng.float()).ln()).round_to(1) }
    :latency => (3.0 + 1.5 * rng.normal()).exp()
    :returns => rng.normal() / (List.filled_by(4, _ => rng.normal().powi(2)).sum() / 4.0).sqrt()
    :rare_flag => if rng.chance(0.02) { 1.0 } else { 0.0 }
    :gappy => if rng.chance(0.3) { cell.missing } else { 50.0 + rng.normal() }
    :constant => 0.1
  })
}

pub fn Source.history(self, edit rng: random.Rng, days: Int, rows: Int) -> History {
  history_of(List.filled_by(days, _ => file_of(@day(edit rng, rows))))
}
