// The files that have been accepted, and how a file joins or leaves them.
import json { Json }
import ./lookup
import ./records { Field, Group, Grouping, Record }
import ./keeping
import ./records { Field, Record }
import ./rounding

// About a month, so that what's usual can follow the seasons.
pub const max_files = 30

// The oldest file is first.
pub data History { accepted: List<Record> }
  where accepted.all(file => file.fields.all((_, field) => field.cells() > 0)),
    "a field has no cells"

pub History is Json { is_saved = true }

pub data UnknownFile { name: Text }

UnknownFile is Shown {
  fn text(self) -> Text { "the history has no accepted file named {@name}" }
}

// They have the same figures.
pub spec fn is_copy(saved: Record, file: Record) -> Bool {
  saved.rows == file.rows
    and (every name, _ in saved.fields { file.fields.has(name) })
    and every name, field in file.fields {
      saved.fields.get(name) is some(kept) and has_same_figures(kept, field, file.rows)
    }
}

// Counts, extremes and runs match exactly, but for any run that an earlier version didn't save.
spec fn has_same_figures(kept: Field, field: Field, rows: Size) -> Bool {
  (kept.numbers, kept.missing, kept.text) == (field.numbers, field.missing, field.text)
    and kept.placeholders == field.placeholders
    and kept.runs?.overall == field.runs?.overall
    and (kept.runs?.ordinary is none or kept.runs?.ordinary == field.runs?.ordinary)
    and (kept.runs?.nonzero is none or kept.runs?.nonzero == field.runs?.nonzero)
    and match (kept.ordinary, field.ordinary) {
      (some(a), some(b)) =>
        (a.count, a.low, a.high) == (b.count, b.low, b.high) and rounding.explains(a, b, rows)
      else => kept.ordinary is none and field.ordinary is none
    }
}

// The names of the accepted files that have the record's figures, oldest first.
pub fn History.names_of_copies(self, record: Record) -> List<Text> {
  claim result == @accepted.filter(file => is_copy(file, record)).map(file => file.name)

  @accepted.filter(file => not differ(file, record)).map(file => file.name)
}

// Adds a file as the newest. A file that's checked twice counts once, whatever its name. The
// earlier files lose the fields in `relearned`.
pub fn History.add(edit self, take file: Record, relearned: [Text] = []) {
  claim 1 <= @accepted.size <= 30
  claim @accepted.last() is some(newest)
    and keeping.is_kept_part_of(newest, old file, old @accepted, relearned)
  claim @accepted.last() is some(newest) and keeping.has_groups_of(newest.by, old file.by)

  // The others are the latest 29 that aren't copies of it, in their order and with their figures.
  claim @accepted.last() is some(newest)
    and identical(
      @accepted[..@accepted.size - 1],
      (old @accepted)
        .filter(earlier => not is_copy(earlier, newest))
        .map(earlier => earlier.without(relearned))
        .filter(earlier => not is_copy(earlier, newest))
        .last_items(29),
    )

  record = keeping.kept_part(file, @accepted, relearned)

  // An earlier copy of the file may look the same only with the relearned fields, or only without.
  // allow(slow-guard): it's one pass over the history in a run.
  @accepted.retain(earlier => differ(earlier, record))
  @forget(relearned)  // allow(slow-guard): likewise.
  @accepted.retain(earlier => differ(earlier, record))
  @accepted.push(record)  // allow(slow-guard): likewise.

  // allow(slow-guard): likewise.
  if @accepted.size > max_files { @accepted.remove_range(0, @accepted.size - max_files) }
}

// What `forget_groups` and then `add` make of it, for claims to name.
pub fn History.with_file(
  take self,
  file: Record,
  relearned: [Text],
  relearned_groups: [Text],
) -> History {
  if file.by is some(grouping) { @forget_groups(grouping.field, relearned_groups) }
  @add(file, relearned)
  self
}

// It lacks the latest file of that name, and has every other just as it was, in order.
pub spec fn is_rest_of(rest: History, whole: History, name: Str) -> Bool {
  any at, file in whole.accepted {
    file.name == name
      and (every later in whole.accepted[at + 1..] { later.name != name })
      and identical(rest.accepted, whole.accepted[..at] + whole.accepted[at + 1..])
  }
}

// Takes out the latest file that was checked under this name.
pub fn History.withdraw(edit self, name: Str) {
  claim fails == every file in old @accepted { file.name != name }
  claim if succeeds { is_rest_of(self, old self, name) }

  at = @accepted.find_last_where(file => file.name == name) else fail UnknownFile { name }
  _ = @accepted.remove(at)
}

fn differ(saved: Record, file: Record) -> Bool {
  claim result == not is_copy(saved, file)

  saved.rows != file.rows
    or saved.fields.any((name, _) => not file.fields.has(name))
    or file.fields.any((name, field) => {
      kept = saved.fields.get(name) else return true
      kept != as_kept(field, kept, file.rows)
    })
}

// The field, less the differences from `kept` that the same readings could have.
fn as_kept(take field: Field, kept: Field, rows: Size) -> Field {
  if edit field.runs is some(longest) {
    if kept.runs?.ordinary is none { longest.ordinary = none }
    if kept.runs?.nonzero is none { longest.nonzero = none }
  }

  if kept.ordinary is some(a)
      and field.ordinary is some(b)
      and (a.count, a.low, a.high) == (b.count, b.low, b.high)
      and rounding.explains(a, b, rows) {
    field.ordinary = a
  }

  field
}

fn History.forget(edit self, names: [Text]) {
  claim identical(@accepted, (old @accepted).map(file => file.without(names)))

  for edit file in @accepted { file = file.without(names) }
}

pub fn History.forget_groups(edit self, field: Str, names: [Text]) {
  claim identical(@accepted, (old @accepted).map(file => file.without_groups(field, names)))

  for edit file in @accepted { file = file.without_groups(field, names) }
}
