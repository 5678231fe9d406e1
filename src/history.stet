// The files that have been accepted, and how a file joins or leaves them.
import json { Json }
import ./copies
import ./keeping
import ./records { Record }

// About a month, so that what's usual can follow the seasons.
pub const max_files = 30

// The oldest file is first.
pub data History { accepted: List<Record> }
  where accepted.all(file => file.fields.all((_, field) => field.cells() > 0)),
    "a field has no cells"

pub History is Json { is_saved = true }

pub data UnknownFile { name: Text }

UnknownFile is Shown {
  fn text(self) -> Text { "the history has no accepted file named {@name}" }
}

// Adds a file as the newest. A file that's checked twice counts once, whatever its name. The
// earlier files lose the fields in `relearned`.
pub fn History.add(edit self, take file: Record, relearned: [Text] = []) {
  claim 1 <= @accepted.size <= 30
  claim @accepted.last() is some(newest)
    and keeping.is_kept_part_of(newest, old file, old @accepted, relearned)
  claim @accepted.last() is some(newest) and keeping.has_groups_of(newest.by, old file.by)

  // The others are the latest 29 that aren't copies of it, in their order and with their figures.
  claim @accepted.last() is some(newest)
    and identical(
      @accepted[..@accepted.size - 1],
      (old @accepted)
        .filter(earlier => not copies.is_copy(earlier, newest))
        .map(earlier => earlier.without(relearned))
        .filter(earlier => not copies.is_copy(earlier, newest))
        .last_items(29),
    )

  record = keeping.kept_part(file, @accepted, relearned)

  // An earlier copy of the file may look the same only with the relearned fields, or only without.
  // allow(slow-guard): it's one pass over the history in a run.
  @accepted.retain(earlier => not copies.files_match(earlier, record))
  @forget(relearned)  // allow(slow-guard): likewise.
  @accepted.retain(earlier => not copies.files_match(earlier, record))
  @accepted.push(record)  // allow(slow-guard): likewise.

  // allow(slow-guard): likewise.
  if @accepted.size > max_files { @accepted.remove_range(0, @accepted.size - max_files) }
}

// What `forget_groups` and then `add` make of it, for claims to name.
pub fn History.with_file(
  take self,
  file: Record,
  relearned: [Text],
  relearned_groups: [Text],
) -> History {
  if file.by is some(grouping) { @forget_groups(grouping.field, relearned_groups) }
  @add(file, relearned)
  self
}

// It lacks the latest file of that name, and has every other just as it was, in order.
pub spec fn is_rest_of(rest: History, whole: History, name: Str) -> Bool {
  any at, file in whole.accepted {
    file.name == name
      and (every later in whole.accepted[at + 1..] { later.name != name })
      and identical(rest.accepted, whole.accepted[..at] + whole.accepted[at + 1..])
  }
}

// Takes out the latest file that was checked under this name.
pub fn History.withdraw(edit self, name: Str) {
  claim fails == every file in old @accepted { file.name != name }
  claim if succeeds { is_rest_of(self, old self, name) }

  at = @accepted.find_last_where(file => file.name == name) else fail UnknownFile { name }
  _ = @accepted.remove(at)
}

fn History.forget(edit self, names: [Text]) {
  claim identical(@accepted, (old @accepted).map(file => file.without(names)))

  for edit file in @accepted { file = file.without(names) }
}

pub fn History.forget_groups(edit self, field: Str, names: [Text]) {
  claim identical(@accepted, (old @accepted).map(file => file.without_groups(field, names)))

  for edit file in @accepted { file = file.without_groups(field, names) }
}
