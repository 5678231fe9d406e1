// What can be wrong with a file.
import ./cell
import ./placeholders

pub table Kind | label: Str {
  no_rows      | "no rows"
  few_rows     | "too few rows"
  many_rows    | "too many rows"
  sent_again   | "sent again"
  bad_rows     | "malformed rows"
  no_numbers   | "no numbers"
  field_gone   | "field gone"
  missing      | "missing values"
  text         | "not a number"
  placeholder  | "placeholder"
  stuck        | "stuck value"
  units        | "changed units"
  mean         | "mean drifted"
  outliers     | "outliers"
  spread       | "spread drifted"
  skew         | "skew drifted"
}

// Which rows bear a complaint out.
pub type Evidence = header | last_row | bad_rows | cells(Wanted)

// Which cells of the complaint's field do.
pub type Wanted =
  | missing
  | text
  | equal(F64)
  | run(F64, from_row: Int)
  | nonzero
  | between(F64, F64)
  | outside(F64, F64)

pub fn Wanted.matches(self, value: F64, row: Int) -> Bool {
  match self {
    :missing => cell.is_missing(value)
    :text => cell.is_text(value)
    :equal(wanted) => value == wanted
    :run(wanted, from_row) => value == wanted and row >= from_row
    :nonzero => value != 0.0 and is_ordinary(value)
    :between(low, high) => low <= value <= high and is_ordinary(value)
    :outside(low, high) => (value < low or value > high) and is_ordinary(value)
  }
}

fn is_ordinary(value: F64) -> Bool { cell.is_number(value) and not placeholders.is_known(value) }

// The rows that have this name in this field.
pub data GroupName { field: Text, name: Text }

// `field` is none if it's about the file, or the group, as a whole.
pub data Complaint {
  kind: Kind,
  detail: Text,
  evidence: Evidence,
  field: Text? = none,
  group: GroupName? = none,
}

pub spec fn is_among(about: Complaint, found: [Complaint]) -> Bool {
  any each in found { identical(each, about) }
}
