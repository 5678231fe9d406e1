// What's kept of a file: the figures that it's judged on, and that later files are judged by.
import ./placeholders { Sighting }
import ./profile { Column, Profile }
import ./runs { Run }

// A field's ordinary numbers, which are those that aren't known placeholders.
pub data Figures { count: Size, low: F64, high: F64, mean: F64, spread: F64, skew: F64 }
  where count > 0, low <= mean <= high, spread >= 0.0

pub data Field {
  numbers: Size,
  missing: Size,
  text: Size,
  longest_run: Run?,
  placeholders: List<Sighting>,
  ordinary: Figures?,
} where placeholders.sum(each => i128(each.count)) <= numbers

pub data Delivery { name: Text, rows: Size, bad_rows: Size, fields: Map<Text, Field> }

pub fn Delivery.of(name: Str, column_names: [Text], found: Profile) -> Delivery {
  var fields = Map<Text, Field>()
  for at, column in found.columns { fields[column_names[at]] = Field.of(column) }
  Delivery { name, rows: found.rows, bad_rows: found.bad_rows, fields }
}

pub fn Delivery.without(take self, names: [Text]) -> Delivery {
  claim (result.name, result.rows, result.bad_rows) == (old @name, old @rows, old @bad_rows)
  claim every name: Text {
    identical(result.fields.get(name), if names.has(name) { none } else { (old @fields).get(name) })
  }

  @fields.retain((name, _) => not names.has(name))
  self
}

pub fn Field.of(column: Column) -> Field {
  tally = column.summary.tally
  Field {
    numbers: tally.numbers,
    missing: tally.missing,
    text: tally.text,
    longest_run: column.runs?.longest,
    placeholders: column.sightings,
    ordinary: ordinary_figures(column),
  }
}

fn ordinary_figures(column: Column) -> Figures? {
  tally = column.ordinary.tally
  shape = try column.ordinary.shape
  Figures {
    count: tally.numbers,
    low: (try tally.lowest).value,
    high: (try tally.highest).value,
    mean: shape.mean,
    spread: shape.spread,
    skew: shape.skew,
  }
}

pub fn Field.cells(self) -> Int { @numbers + @missing + @text }

pub fn Field.count_of(self, placeholder: F64) -> Int {
  @placeholders.filter(each => each.value == placeholder).sum(each => each.count)
}

pub fn Field.is_numeric(self) -> Bool { profile.is_numeric(@numbers, @text) }
