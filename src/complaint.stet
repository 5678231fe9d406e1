// What can be wrong with a file.

pub table Kind | label: Str {
  no_rows      | "no rows"
  few_rows     | "too few rows"
  bad_rows     | "malformed rows"
  no_numbers   | "no numbers"
  field_gone   | "field gone"
}

// Which rows bear a complaint out.
pub type Evidence = header | last_row | bad_rows

// `field` is none if it's about the file as a whole.
pub data Complaint { kind: Kind, detail: Text, evidence: Evidence, field: Text? = none }
