// What's kept of a file: the figures that it's judged on, and that later files are judged by.
part saved_field

import ./groups { Groups }
import ./placeholders { Sighting }
import ./profile { Column, Profile }
import ./runs { Longest, Run }

// A field's ordinary numbers, which are those that aren't known placeholders.
pub data Figures { count: Size, low: F64, high: F64, mean: F64, spread: F64, skew: F64 }
  where count > 0, low <= mean <= high, spread >= 0.0

pub data Field {
  numbers: Size,
  missing: Size,
  text: Size,

  // It's none if there are no numbers. A file that an earlier version saved may have no ordinary or
  // nonzero run on record, though it had one. The history doesn't tell that from having had none.
  runs: Longest?,
  placeholders: List<Sighting>,
  ordinary: Figures?,

  // The numbers within reach of each known placeholder. Only today's matter, so they aren't saved.
  nearby: List<Sighting> = [],
} where placeholders.sum(each => i128(each.count)) <= numbers

// It doesn't have the field that names it.
pub data Group { rows: Size, fields: Map<Text, Field> }
  where fields.all((_, field) => field.cells() > 0), "a group's field has no cells"

// The groups that a file's rows fall into by this field.
pub data Grouping { field: Text, groups: Map<Text, Group> }

pub data Delivery {
  name: Text,
  rows: Size,
  bad_rows: Size,
  fields: Map<Text, Field>,
  by: Grouping? = none,
}

spec fn are_distinct(names: [Text]) -> Bool {
  every j, name in names {
    every i in 0..j { names[i] != name }
  }
}

// Each column's figures are under its own name.
spec fn has_columns(fields: Map<Text, Field>, names: [Text], columns: [Column]) -> Bool {
  columns.size <= names.size and every at, column in columns {
    fields.get(names[at]) is some(field) and field.has_figures_of(column)
  }
}

spec fn Field.has_figures_of(self, column: Column) -> Bool {
  (all, rest) = (column.summary.tally, column.ordinary.tally)
  @numbers == all.numbers
    and @missing == all.missing
    and @text == all.text
    and identical(@runs, column.runs?.longest)
    and identical(@placeholders, column.sightings)
    and identical(@nearby, column.nearby)
    and match (@ordinary, column.ordinary.shape, rest.lowest, rest.highest) {
      (some(kept), some(shape), some(low), some(high)) => kept.count == rest.numbers
        and identical((kept.low, kept.high), (low.value, high.value))
        and identical((kept.mean, kept.spread, kept.skew), (shape.mean, shape.spread, shape.skew))
      else => @ordinary is none and rest.numbers == 0
    }
}

pub fn Delivery.of(name: Str, column_names: [Text], found: Profile, grouped: Groups?) -> Delivery {
  claim result.name == name and result.rows == found.rows and result.bad_rows == found.bad_rows
  claim if are_distinct(column_names) { has_columns(result.fields, column_names, found.columns) }
  claim identical(result.by, grouped.map(all => Grouping.of(column_names, all)))

  Delivery {
    name,
    rows: found.rows,
    bad_rows: found.bad_rows,
    fields: fields_of(column_names, found),
    by: grouped.map(all => Grouping.of(column_names, all)),
  }
}

// It has each column's figures under that column's name, but for the one that names the groups.
spec fn Group.has_figures_of(self, found: Profile, names: [Text], by: Str) -> Bool {
  @rows == found.rows and not @fields.has(by) and every at, column in found.columns {
    names.get(at) is some(name)
      and (name == by or (@fields.get(name) is some(field) and field.has_figures_of(column)))
  }
}

fn Grouping.of(column_names: [Text], all: Groups) -> Grouping {
  claim result.field == all.field and every name, _ in result.groups { all.by_name.has(name) }
  claim if are_distinct(column_names) {
    every name, found in all.by_name {
      result.groups.get(name) is some(group)
        and group.has_figures_of(found, column_names, all.field)
    }
  }

  var by_name = Map<Text, Group>()
  names = all.by_name.keys().sorted()
  for at, name in names {
    invariant if are_distinct(column_names) {
      every each in names[..at] {
        all.by_name.get(each) is some(own)
          and by_name.get(each) is some(group)
          and group.has_figures_of(own, column_names, all.field)
      }
    }

    found = all.by_name.get(name) else panic("it's one of the keys")
    by_name[name] = Group.of(column_names, found, all.field)
  }

  Grouping { field: all.field, groups: by_name }
}

fn Group.of(column_names: [Text], found: Profile, by: Str) -> Group {
  claim if are_distinct(column_names) { result.has_figures_of(found, column_names, by) }

  Group { rows: found.rows, fields: fields_of(column_names, found) }.without([by])
}

fn fields_of(column_names: [Text], found: Profile) -> Map<Text, Field> {
  claim if are_distinct(column_names) { has_columns(result, column_names, found.columns) }

  var fields = Map<Text, Field>()
  for at, column in found.columns {
    invariant if are_distinct(column_names) {
      has_columns(fields, column_names, found.columns[..at])
    }

    fields[column_names[at]] = Field.of(column)
  }

  fields
}

pub fn Delivery.ungrouped(self) -> Delivery { Delivery { ..self, by: none } }

// It has none if it's by another field.
pub fn Delivery.group_names(self, field: Str) -> List<Text> {
  if @by is some(grouping) and grouping.field == field { grouping.groups.keys() } else { [] }
}

// Its groups lose those fields too.
pub fn Delivery.without(take self, names: [Text]) -> Delivery {
  claim (result.name, result.rows, result.bad_rows) == (old @name, old @rows, old @bad_rows)
  claim every name: Text {
    identical(result.fields.get(name), if names.has(name) { none } else { (old @fields).get(name) })
  }

  claim result.by?.field == (old @by)?.field
  claim every name: Text {
    identical(
      result.by?.groups.get(name),
      (old @by)?.groups.get(name).map(group => group.without(names)),
    )
  }

  @fields.retain((name, _) => not names.has(name))
  if edit @by is some(grouping) {
    for _, edit group in grouping.groups { group = group.without(names) }
  }

  self
}

// Groups by another field stay, whatever their names.
pub fn Delivery.without_groups(take self, field: Str, names: [Text]) -> Delivery {
  claim identical(result.ungrouped(), (old self).ungrouped())
    and result.by?.field == (old @by)?.field
  claim every name: Text {
    is_dropped = result.by?.field == field and names.has(name)
    identical(
      result.by?.groups.get(name),
      if is_dropped { none } else { (old @by)?.groups.get(name) },
    )
  }

  if edit @by is some(grouping) and grouping.field == field {
    grouping.groups.retain((name, _) => not names.has(name))
  }

  self
}

fn Group.without(take self, names: [Text]) -> Group {
  claim result.rows == old @rows
  claim every name: Text {
    identical(result.fields.get(name), if names.has(name) { none } else { (old @fields).get(name) })
  }

  // allow(slow-guard): it's one pass over the group's fields.
  @fields.retain((name, _) => not names.has(name))
  self
}

pub fn Field.of(column: Column) -> Field {
  tally = column.summary.tally
  Field {
    numbers: tally.numbers,
    missing: tally.missing,
    text: tally.text,
    runs: column.runs?.longest,
    placeholders: column.sightings,
    ordinary: ordinary_figures(column),
    nearby: column.nearby,
  }
}

fn ordinary_figures(column: Column) -> Figures? {
  tally = column.ordinary.tally
  shape = try column.ordinary.shape
  Figures {
    count: tally.numbers,
    low: (try tally.lowest).value,
    high: (try tally.highest).value,
    mean: shape.mean,
    spread: shape.spread,
    skew: shape.skew,
  }
}

pub fn Field.cells(self) -> Int { @numbers + @missing + @text }

// Whether it has two different ordinary numbers.
pub fn Field.varies(self) -> Bool { @ordinary is some(figures) and figures.low < figures.high }

pub fn Field.count_of(self, placeholder: F64) -> Int {
  @placeholders.filter(each => each.value == placeholder).sum(each => each.count)
}

pub fn Field.neighbors_of(self, placeholder: F64) -> Int {
  placeholders.count_neighbors(placeholder, @placeholders, @nearby)
}

pub fn Field.is_numeric(self) -> Bool { profile.is_numeric(@numbers, @text) }
