// What's kept of a file: the figures that later files are judged by.
part saved_field

import ./placeholders { Sighting }
import ./profile
import ./runs { Longest, Run }

// A field's ordinary numbers, which are those that aren't known placeholders.
pub data Figures { count: Size, low: F64, high: F64, mean: F64, spread: F64, skew: F64 }
  where count > 0, low <= mean <= high, spread >= 0.0

pub data Field {
  numbers: Size,
  missing: Size,
  text: Size,

  // It's none if there are no numbers. A file that an earlier version saved may have no ordinary or
  // nonzero run on record, though it had one. The history doesn't tell that from having had none.
  runs: Longest?,
  placeholders: List<Sighting>,
  ordinary: Figures?,
} where placeholders.sum(each => i128(each.count)) <= numbers

// It doesn't have the field that names it.
pub data Group { rows: Size, fields: Map<Text, Field> }
  where fields.all((_, field) => field.cells() > 0), "a group's field has no cells"

// The groups that a file's rows fall into by this field.
pub data Grouping { field: Text, groups: Map<Text, Group> }

pub data Record {
  name: Text,
  rows: Size,
  bad_rows: Size,
  fields: Map<Text, Field>,
  by: Grouping? = none,
}

pub fn Record.ungrouped(self) -> Record { Record { ..self, by: none } }

// It has none if it's by another field.
pub fn Record.group_names(self, field: Str) -> List<Text> {
  if @by is some(grouping) and grouping.field == field { grouping.groups.keys() } else { [] }
}

// Its groups lose those fields too.
pub fn Record.without(take self, names: [Text]) -> Record {
  claim (result.name, result.rows, result.bad_rows) == (old @name, old @rows, old @bad_rows)
  claim every name: Text {
    identical(result.fields.get(name), if names.has(name) { none } else { (old @fields).get(name) })
  }

  claim result.by?.field == (old @by)?.field
  claim every name: Text {
    identical(
      result.by?.groups.get(name),
      (old @by)?.groups.get(name).map(group => group.without(names)),
    )
  }

  @fields.retain((name, _) => not names.has(name))
  if edit @by is some(grouping) {
    for _, edit group in grouping.groups { group = group.without(names) }
  }

  self
}

// Groups by another field stay, whatever their names.
pub fn Record.without_groups(take self, field: Str, names: [Text]) -> Record {
  claim identical(result.ungrouped(), (old self).ungrouped())
    and result.by?.field == (old @by)?.field
  claim every name: Text {
    is_dropped = result.by?.field == field and names.has(name)
    identical(
      result.by?.groups.get(name),
      if is_dropped { none } else { (old @by)?.groups.get(name) },
    )
  }

  if edit @by is some(grouping) and grouping.field == field {
    grouping.groups.retain((name, _) => not names.has(name))
  }

  self
}

fn Group.without(take self, names: [Text]) -> Group {
  claim result.rows == old @rows
  claim every name: Text {
    identical(result.fields.get(name), if names.has(name) { none } else { (old @fields).get(name) })
  }

  // allow(slow-guard): it's one pass over the group's fields.
  @fields.retain((name, _) => not names.has(name))
  self
}

pub fn Field.cells(self) -> Int { @numbers + @missing + @text }

// Whether it has two different ordinary numbers.
pub fn Field.varies(self) -> Bool { @ordinary is some(figures) and figures.low < figures.high }

pub fn Field.count_of(self, placeholder: F64) -> Int {
  @placeholders.filter(each => each.value == placeholder).sum(each => each.count)
}

pub fn Field.is_numeric(self) -> Bool { profile.is_numeric(@numbers, @text) }
