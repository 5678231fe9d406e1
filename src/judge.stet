// Decides what's wrong with a file. One that draws no complaint is accepted.
import ./complaint { Complaint, is_among }
import ./copies
import ./delivery { DeliveredField, Delivery }
import ./field_judge
import ./group_judge
import ./history { History }
import ./keeping
import ./lookup
import ./records { Record }

// What a check has been asked to let through.
pub data Waivers {
  ignored: List<Text> = [],
  relearned: List<Text> = [],
  relearned_groups: List<Text> = [],
  allow_size: Bool = false,
  allow_repeat: Bool = false,
}

fn Waivers.exempts(self, name: Str) -> Bool {
  claim result == (@ignored + @relearned).has(name)

  @ignored.has(name) or @relearned.has(name)
}

fn Waivers.waives(self, about: Complaint) -> Bool {
  if about.group is some(group) and @relearned_groups.has(group.name) { return true }
  if about.field is some(name) { return @exempts(name) }
  match about.kind {
    :few_rows | :many_rows => @allow_size
    :sent_again => @allow_repeat
    else => false
  }
}

pub fn complaints(
  today: Delivery,
  earlier: History,
  waived: Waivers = Waivers {},
) -> List<Complaint> {
  // An empty or broken file is never accepted, whatever the history holds.
  claim if today.rows == 0 or today.bad_rows > 0 { not result.is_empty() }

  // Nor is one that's much smaller or larger than every accepted file, unless that's allowed.
  claim if (is_short(today, earlier) or is_long(today, earlier)) and not waived.allow_size {
    not result.is_empty()
  }

  // Nor is one that's sent again, unless that's allowed.
  claim if is_stale(
    keeping.kept_part(
      today.ungrouped().into_record().without(waived.ignored),
      earlier.accepted,
      waived.relearned,
    ),
    earlier,
  ) and not waived.allow_repeat {
    not result.is_empty()
  }

  // A field that's named draws no complaint, and every other has to pass for a file to be accepted.
  claim every about in result { about.field is not some(name) or not waived.exempts(name) }
  claim if result.is_empty() {
    every name, field in today.fields {
      waived.exempts(name) or not is_faulty(name, field, earlier)
    }
  }

  claim if result.is_empty() {
    every name in lookup.field_names(earlier.accepted) {
      waived.exempts(name) or today.fields.has(name)
    }
  }

  // The whole file draws the complaints that it would without its groups.
  claim every about: Complaint {
    about.group is not none
      or is_among(about, result)
        == (is_among(about, faults(today.ungrouped(), earlier, waived.ignored, waived.relearned))
          and not waived.waives(about))
  }

  // A group draws just the complaints that its own figures and past give, but for any that's
  // waived.
  claim every about: Complaint {
    about.group is not some(group)
      or is_among(about, result)
        == (today.by is some(grouping)
          and group_judge.is_drawn(about, grouping, earlier)
          and not waived.relearned_groups.has(group.name)
          and not is_allowed(about, waived)
          and (about.field is not some(name) or not waived.exempts(name)))
  }

  // A regular group can't go missing, or lose over half of its rows, unless that's allowed.
  claim if result.is_empty() and today.by is some(grouping) and not waived.allow_size {
    every name: Text {
      waived.relearned_groups.has(name) or not group_judge.is_short(name, grouping, earlier)
    }
  }

  var found = faults(today.ungrouped(), earlier, waived.ignored, waived.relearned)
  if today.by is some(grouping) { found.append(group_judge.faults(grouping, earlier)) }
  found.filter(about => not waived.waives(about))
}

// Groups only add complaints of their own, whichever of them are relearned.
pub proof fn groups_let_nothing_in(today: Delivery, earlier: History, waived: Waivers) {
  spec without = Waivers { ..waived, relearned_groups: [] }
  claim if complaints(today.ungrouped(), earlier, without) returns alone
      and complaints(today, earlier, waived) returns grouped {
    every about: Complaint {
      is_among(about, alone) == (is_among(about, grouped) and about.group is none)
    }
  }
}

// Each of the two options takes away its own complaints, and leaves the rest as they are.
pub proof fn options_waive_only_their_own(today: Delivery, earlier: History, waived: Waivers) {
  spec without = Waivers { ..waived, allow_size: false, allow_repeat: false }
  claim every about: Complaint {
    is_among(about, complaints(today, earlier, waived))
      == (is_among(about, complaints(today, earlier, without)) and not is_allowed(about, waived))
  }
}

spec fn is_allowed(about: Complaint, waived: Waivers) -> Bool {
  about.field is none
    and ((waived.allow_size and about.kind is :few_rows | :many_rows)
      or (waived.allow_repeat and about.kind is :sent_again))
}

// Every complaint about the whole file, before any is waived.
fn faults(
  today: Delivery,
  earlier: History,
  ignored: [Text],
  relearned: [Text],
) -> List<Complaint> {
  claim every about in result { about.group is none }

  var found = List<Complaint>()
  if today.bad_rows > 0 {
    detail = "{today.bad_rows.with_noun("row has", "rows have")} the wrong number of cells or a stray quote"
    found.push(Complaint { kind: :bad_rows, detail, evidence: :bad_rows })
  }

  if today.rows == 0 {
    found.push(Complaint {
      kind: :no_rows,
      detail: "there's nothing to read below the header",
      evidence: :header,
    })

    return found
  }

  record =
    keeping.kept_part((copy today).into_record().without(ignored), earlier.accepted, relearned)
  if repeat_complaint(record, earlier) is some(about) { found.push(about) }
  if size_complaint(today, earlier) is some(about) { found.push(about) }
  found.append(field_complaints(today, earlier))
  found
}

// Some field varies, and the history has the same figures, but only under other names.
spec fn is_stale(record: Record, earlier: History) -> Bool {
  (any _, field in record.fields {
    field.ordinary is some(figures) and figures.low != figures.high
  })
    and (any file in earlier.accepted { copies.is_copy(file, record) })
    and every file in earlier.accepted {
      file.name != record.name or not copies.is_copy(file, record)
    }
}

fn repeat_complaint(record: Record, earlier: History) -> Complaint? {
  claim (result is not none) == is_stale(record, earlier)
  claim if result is some(about) {
    about.kind is :sent_again and about.field is none and about.group is none
  }

  // Two dry days have the same figures, though neither is a copy.
  if not record.fields.any((_, field) => field.varies()) { return none }

  names = copies.names_among(earlier.accepted, record)
  if names.has(record.name) { return none }  // It's a check that's run twice.
  latest = try names.last()
  Complaint { kind: :sent_again, detail: "its figures are those of {latest}", evidence: :last_row }
}

spec fn is_short(today: Delivery, earlier: History) -> Bool {
  not earlier.accepted.is_empty() and every file in earlier.accepted {
    if earlier.accepted.size < 7 {
      2 * today.rows < file.rows
    } else {
      4 * today.rows < 3 * file.rows
    }
  }
}

spec fn is_long(today: Delivery, earlier: History) -> Bool {
  earlier.accepted.size >= 7 and every file in earlier.accepted { 2 * today.rows > 3 * file.rows }
}

// It takes this many files to show how much an export's size varies.
const week = 7

// A transfer that was cut short or doubled can leave rows that are all healthy.
fn size_complaint(today: Delivery, earlier: History) -> Complaint? {
  claim (result is not none) == (is_short(today, earlier) or is_long(today, earlier))
  claim if result is some(about) {
    about.kind is :few_rows | :many_rows and about.field is none and about.group is none
  }

  sizes = earlier.accepted.map(file => file.rows)
  (rows, fewest, most) = (today.rows, try sizes.min(), try sizes.max())
  has_week = sizes.size >= week
  too_few = if has_week { 4 * rows < 3 * fewest } else { 2 * rows < fewest }
  if too_few {
    detail = "{rows.with_commas()}, where no accepted file had fewer than {fewest.with_commas()}"
    return Complaint { kind: :few_rows, detail, evidence: :last_row }
  }

  if has_week and 2 * rows > 3 * most {
    detail = "{rows.with_commas()}, where no accepted file had more than {most.with_commas()}"
    return Complaint { kind: :many_rows, detail, evidence: :last_row }
  }

  none
}

// One of them is about this field, or about the whole file.
spec fn covers(found: [Complaint], name: Str) -> Bool {
  any about in found { about.field is none or about.field == name }
}

// Whether a field is one that's judged, and draws a complaint against its own past.
fn is_faulty(name: Str, field: DeliveredField, earlier: History) -> Bool {
  past = lookup.field_past(earlier.accepted, name)
  (field.kept.numbers > field.kept.text or not past.is_empty())
    and not field_judge.content_complaints(name, field, past).is_empty()
}

fn field_complaints(today: Delivery, earlier: History) -> List<Complaint> {
  claim every about in result { about.field is not none or about.kind is :no_numbers }
  claim every about in result { about.group is none }
  claim every name, field in today.fields {
    if is_faulty(name, field, earlier) { covers(result, name) }
  }

  claim every name in lookup.field_names(earlier.accepted) {
    today.fields.has(name) or covers(result, name)
  }

  known = lookup.field_names(earlier.accepted)
  if known.is_empty() and not today.fields.any((_, field) => field.kept.is_numeric()) {
    return [
      Complaint {
        kind: :no_numbers,
        detail: "no field is numeric, so there's nothing to judge",
        evidence: :header,
      },
    ]
  }

  var found = List<Complaint>()
  for name in known {
    if not today.fields.has(name) {
      found.push(Complaint {
        kind: :field_gone,
        detail: "the header doesn't name it",
        evidence: :header,
        field: name,
      })
    }
  }

  for name, field in today.fields {
    // Each faulty field that the loop has passed has a complaint.
    invariant every each, figures in today.fields {
      if not _rest.has(each) and is_faulty(each, figures, earlier) { covers(found, each) }
    }

    past = lookup.field_past(earlier.accepted, name)
    if field.kept.is_numeric() or not past.is_empty() {
      found.append(field_judge.content_complaints(name, field, past))
    }

    // Without this step, the invariant takes a long search.
    prove if is_faulty(name, field, earlier) { covers(found, name) }
  }

  found
}
