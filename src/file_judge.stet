// Decides what's wrong with a file as a whole, leaving its groups aside.
import ./complaint { Complaint }
import ./copies
import ./delivery { DeliveredField, Delivery }
import ./field_judge
import ./history { History }
import ./lookup
import ./records { Record }

// Every complaint, before any is waived. `record` is the file as it would be saved.
pub fn file_faults(today: Delivery, record: Record, earlier: History) -> List<Complaint> {
  claim every about in result { about.group is none }

  var found = List<Complaint>()
  if today.bad_rows > 0 {
    detail = "{today.bad_rows.with_noun("row has", "rows have")} the wrong number of cells or a stray quote"
    found.push(Complaint { kind: :bad_rows, detail, evidence: :bad_rows })
  }

  if today.rows == 0 {
    found.push(Complaint {
      kind: :no_rows,
      detail: "there's nothing to read below the header",
      evidence: :header,
    })

    return found
  }

  if repeat_complaint(record, earlier) is some(about) { found.push(about) }
  if file_size_complaint(today, earlier) is some(about) { found.push(about) }
  found.append(file_field_complaints(today, earlier))
  found
}

// Some field varies, and the history has the same figures, but only under other names.
pub spec fn is_stale(record: Record, earlier: History) -> Bool {
  (any _, field in record.fields {
    field.ordinary is some(figures) and figures.low != figures.high
  })
    and (any file in earlier.accepted { copies.is_copy(file, record) })
    and every file in earlier.accepted {
      file.name != record.name or not copies.is_copy(file, record)
    }
}

fn repeat_complaint(record: Record, earlier: History) -> Complaint? {
  claim (result is not none) == is_stale(record, earlier)
  claim if result is some(about) {
    about.kind is :sent_again and about.field is none and about.group is none
  }

  // Two dry days have the same figures, though neither is a copy.
  if not record.fields.any((_, field) => field.varies()) { return none }

  names = copies.names_among(earlier.accepted, record)
  if names.has(record.name) { return none }  // It's a check that's run twice.
  latest = try names.last()
  Complaint { kind: :sent_again, detail: "its figures are those of {latest}", evidence: :last_row }
}

pub spec fn is_file_short(today: Delivery, earlier: History) -> Bool {
  not earlier.accepted.is_empty() and every file in earlier.accepted {
    if earlier.accepted.size < 7 {
      2 * today.rows < file.rows
    } else {
      4 * today.rows < 3 * file.rows
    }
  }
}

pub spec fn is_file_long(today: Delivery, earlier: History) -> Bool {
  earlier.accepted.size >= 7 and every file in earlier.accepted { 2 * today.rows > 3 * file.rows }
}

// It takes this many files to show how much an export's size varies.
const week = 7

// A transfer that was cut short or doubled can leave rows that are all healthy.
fn file_size_complaint(today: Delivery, earlier: History) -> Complaint? {
  claim (result is not none) == (is_file_short(today, earlier) or is_file_long(today, earlier))
  claim if result is some(about) {
    about.kind is :few_rows | :many_rows and about.field is none and about.group is none
  }

  sizes = earlier.accepted.map(file => file.rows)
  (rows, fewest, most) = (today.rows, try sizes.min(), try sizes.max())
  has_week = sizes.size >= week
  too_few = if has_week { 4 * rows < 3 * fewest } else { 2 * rows < fewest }
  if too_few {
    detail = "{rows.with_commas()}, where no accepted file had fewer than {fewest.with_commas()}"
    return Complaint { kind: :few_rows, detail, evidence: :last_row }
  }

  if has_week and 2 * rows > 3 * most {
    detail = "{rows.with_commas()}, where no accepted file had more than {most.with_commas()}"
    return Complaint { kind: :many_rows, detail, evidence: :last_row }
  }

  none
}

// One of them is about this field, or about the whole file.
spec fn covers(found: [Complaint], name: Str) -> Bool {
  any about in found { about.field is none or about.field == name }
}

// Whether a field is one that's judged, and draws a complaint against its own past.
pub fn is_faulty(name: Str, field: DeliveredField, earlier: History) -> Bool {
  past = lookup.field_past(earlier.accepted, name)
  (field.kept.numbers > field.kept.text or not past.is_empty())
    and not field_judge.content_complaints(name, field, past).is_empty()
}

fn file_field_complaints(today: Delivery, earlier: History) -> List<Complaint> {
  claim every about in result { about.field is not none or about.kind is :no_numbers }
  claim every about in result { about.group is none }
  claim every name, field in today.fields {
    if is_faulty(name, field, earlier) { covers(result, name) }
  }

  claim every name in lookup.field_names(earlier.accepted) {
    today.fields.has(name) or covers(result, name)
  }

  known = lookup.field_names(earlier.accepted)
  if known.is_empty() and not today.fields.any((_, field) => field.kept.is_numeric()) {
    return [
      Complaint {
        kind: :no_numbers,
        detail: "no field is numeric, so there's nothing to judge",
        evidence: :header,
      },
    ]
  }

  var found = List<Complaint>()
  for name in known {
    if not today.fields.has(name) {
      found.push(Complaint {
        kind: :field_gone,
        detail: "the header doesn't name it",
        evidence: :header,
        field: name,
      })
    }
  }

  for name, field in today.fields {
    // Each faulty field that the loop has passed has a complaint.
    invariant every each, figures in today.fields {
      if not _rest.has(each) and is_faulty(each, figures, earlier) { covers(found, each) }
    }

    past = lookup.field_past(earlier.accepted, name)
    if field.kept.is_numeric() or not past.is_empty() {
      found.append(field_judge.content_complaints(name, field, past))
    }

    // Without this step, the invariant takes a long search.
    prove if is_faulty(name, field, earlier) { covers(found, name) }
  }

  found
}
