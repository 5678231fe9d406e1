// Decides which of a file's fields and groups are kept in the history.
import ./groups
import ./lookup
import ./records { Group, Grouping, Record }

// It has the file's own figures, for each field that's numeric or that the history goes on judging.
pub spec fn is_kept_part_of(
  record: Record,
  file: Record,
  accepted: [Record],
  relearned: [Text],
) -> Bool {
  (record.name, record.rows, record.bad_rows) == (file.name, file.rows, file.bad_rows)
    and (every name, _ in record.fields { file.fields.has(name) })
    and every name, field in file.fields {
      is_judged = not relearned.has(name) and any day in accepted { day.fields.has(name) }
      identical(
        record.fields.get(name),
        if field.numbers > field.text or is_judged { some(field) } else { none },
      )
    }
}

// It has each group of 20 rows or more, and no other.
pub spec fn has_groups_of(record: Grouping?, file: Grouping?) -> Bool {
  (some(kept), some(today)) = (record, file) else return record is none and file is none
  kept.field == today.field
    and (every name, _ in kept.groups {
      today.groups.get(name) is some(group) and group.rows >= 20
    })
    and every name, group in today.groups {
      group.rows < 20 or (kept.groups.get(name) is some(saved) and is_part_of_group(saved, group))
    }
}

// It has only the group's own figures, and has those of each numeric field.
spec fn is_part_of_group(saved: Group, group: Group) -> Bool {
  saved.rows == group.rows
    and (every name, field in saved.fields { identical(group.fields.get(name), some(field)) })
    and every name, field in group.fields { field.numbers <= field.text or saved.fields.has(name) }
}

// The file as it would be saved.
pub fn kept_part(take file: Record, accepted: [Record], relearned: [Text]) -> Record {
  claim is_kept_part_of(result, old file, accepted, relearned)
  claim has_groups_of(result.by, old file.by)

  file.fields.retain(
    (name, field) => field.is_numeric()
      or (lookup.has_field(accepted, name) and not relearned.has(name))
  )
  if edit file.by is some(grouping) { grouping = kept_groups(grouping, accepted, relearned) }
  file
}

// The groups that are large enough to judge, each with the fields that a file of its rows would
// save.
fn kept_groups(take today: Grouping, accepted: [Record], relearned: [Text]) -> Grouping {
  claim has_groups_of(result, old today)

  today.groups.retain((_, group) => group.rows >= groups.fewest_judged_rows)
  for name, edit group in today.groups {
    past = lookup.group_past(accepted, today.field, name)
    group.fields.retain((field_name, field) => {
      field.is_numeric()
        or (not past.of_field(field_name).is_empty() and not relearned.has(field_name))
    })
  }

  today
}
